"""Serves the built site, and drives a tab of Chromium on it."""
import contextlib
import functools
import http.server
import json
import os
import shutil
import signal
import subprocess
import sys
import tempfile
import threading
import time


class Tab:
    """One tab of a headless Chromium, which is driven through its DevTools pipe."""

    def __init__(self, profile, origin):
        names = [os.environ.get("CHROME"), os.environ.get("CHROME_PATH")]
        names += ["chromium", "chromium-browser", "google-chrome"]
        program = next(filter(None, map(shutil.which, filter(None, names))), None)
        if program is None:
            sys.exit("Chromium wasn't found. Put it on PATH, or set CHROME_PATH.")

        flags = ["--headless", "--mute-audio", "--remote-debugging-pipe"]
        flags.append(f"--user-data-dir={profile}")
        if os.geteuid() == 0:
            flags.append("--no-sandbox")  # Chromium won't start as root without this.

        # Chromium takes its commands on descriptor 3, and replies on 4.
        self.process = subprocess.Popen(
            ["sh", "-c", 'exec "$@" 3<&0 4>&1 </dev/null >/dev/null 2>&1', "sh", program, *flags],
            stdin=subprocess.PIPE, stdout=subprocess.PIPE, start_new_session=True)
        self.session, self.sent, self.unread = {}, 0, b""
        self.origin = origin

    def call(self, method, **params):
        self.sent += 1
        command = {"id": self.sent, "method": method, "params": params, **self.session}
        self.process.stdin.write(json.dumps(command).encode() + b"\0")
        self.process.stdin.flush()
        while True:
            while b"\0" not in self.unread:
                self.unread += self.process.stdout.read1() or sys.exit("Chromium has stopped.")
            text, self.unread = self.unread.split(b"\0", 1)
            reply = json.loads(text)
            if reply.get("id") == self.sent:
                assert "result" in reply and "exceptionDetails" not in reply["result"], reply
                return reply["result"]

    def run(self, code):
        reply = self.call(
            "Runtime.evaluate", expression=code, awaitPromise=True, returnByValue=True)
        return reply["result"].get("value")

    def wait_for(self, condition, complaint):
        deadline = time.monotonic() + 40
        while not self.run(condition):
            assert time.monotonic() < deadline, complaint
            time.sleep(0.05)

    def attach(self):
        target = self.call("Target.createTarget", url="about:blank")
        self.session = self.call("Target.attachToTarget", flatten=True, **target)
        self.call("Page.enable")

    def run_in_each_page(self, code):
        """Runs the code first in every page that's loaded from now on."""
        self.call("Page.addScriptToEvaluateOnNewDocument", source=code)

    def hold_clock(self, moment):
        """Sets the clock of every page that's loaded from now on."""
        self.call("Emulation.setTimezoneOverride", timezoneId="UTC")
        self.run_in_each_page(f"Date.now = () => Date.parse('{moment}')")

    def visit(self, address, referrer=""):
        self.run("window.isOld = true")
        self.call("Page.navigate", url=self.origin + address, referrer=referrer)
        self.wait_for("!window.isOld && !!document.querySelector('main')", "nothing is drawn")

    def click(self, label):
        self.run(f"""[...document.querySelectorAll('a, button')]
          .find(it => (it.ariaLabel ?? it.textContent.trim()) === {json.dumps(label)}).click()""")

    def press(self, *keys):
        for key in keys:
            for event in ["keyDown", "keyUp"]:
                self.call("Input.dispatchKeyEvent", type=event, key=key)

    def close(self):
        os.killpg(self.process.pid, signal.SIGKILL)
        self.process.wait()


class QuietFiles(http.server.SimpleHTTPRequestHandler):
    def log_message(self, *_):
        pass


@contextlib.contextmanager
def open_tab():
    """Gives a blank tab in a new browser, whose `visit` goes to the built site."""
    signal.signal(signal.SIGALRM, lambda *_: sys.exit("This has taken too long."))
    signal.alarm(180)
    files = functools.partial(QuietFiles, directory=os.environ["SITE"])
    server = http.server.ThreadingHTTPServer(("127.0.0.1", 0), files)
    threading.Thread(target=server.serve_forever, daemon=True).start()
    with tempfile.TemporaryDirectory(ignore_cleanup_errors=True) as profile:
        tab = Tab(profile, f"http://127.0.0.1:{server.server_port}")
        try:
            tab.attach()
            yield tab
        finally:
            tab.close()
