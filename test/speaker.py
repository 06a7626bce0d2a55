#!/usr/bin/env python3
"""Plays the built site in Chromium, and listens to the samples that reach the speaker.

The page's own tests stop at the Speaker port, so only this covers what speaker.stet does.
"""
import cmath
import functools
import http.server
import json
import os
import shutil
import signal
import subprocess
import sys
import tempfile
import threading
import time

TONIC_HERTZ = 349.23
SILENT = 0.001
AUDIBLE = 0.1

# Gives the page a real AudioContext whose output is also recorded. It's made ahead of time, so
# that the recorder is ready for the first note, and starts only if a browser's own would.
MICROPHONE = """
window.heard = { left: [], right: [] };
window.audio = new AudioContext();
window.isListening = (async () => {
  const recorder = `registerProcessor("recorder", class extends AudioWorkletProcessor {
    process([input]) { this.port.postMessage([currentFrame, ...input]); return true; }
  })`;
  await audio.suspend();
  await audio.audioWorklet.addModule(
    URL.createObjectURL(new Blob([recorder], { type: "text/javascript" })));
  const node = new AudioWorkletNode(
    audio, "recorder", { channelCount: 2, channelCountMode: "explicit" });
  node.port.onmessage = ({ data: [frame, left = new Float32Array(128), right = left] }) => {
    heard.firstFrame ??= frame;
    heard.left.push(...left);
    heard.right.push(...right);
  };
  node.connect(audio.destination);
  Object.defineProperty(audio, "destination", { value: node });
})();
window.AudioContext = function () {
  if (navigator.userActivation.hasBeenActive) {
    audio.resume();
  }
  return audio;
};
"""


class Tab:
    """One tab of a headless Chromium, which is driven through its DevTools pipe."""

    def __init__(self, profile):
        names = [os.environ.get("CHROME"), os.environ.get("CHROME_PATH")]
        names += ["chromium", "chromium-browser", "google-chrome"]
        program = next(filter(None, map(shutil.which, filter(None, names))), None)
        if program is None:
            sys.exit("Chromium wasn't found. Put it on PATH, or set CHROME_PATH.")

        flags = ["--headless", "--mute-audio", "--remote-debugging-pipe"]
        flags.append(f"--user-data-dir={profile}")
        if os.geteuid() == 0:
            flags.append("--no-sandbox")  # Chromium won't start as root without this.

        # Chromium takes its commands on descriptor 3, and replies on 4.
        self.process = subprocess.Popen(
            ["sh", "-c", 'exec "$@" 3<&0 4>&1 </dev/null >/dev/null 2>&1', "sh", program, *flags],
            stdin=subprocess.PIPE, stdout=subprocess.PIPE, start_new_session=True)
        self.session, self.sent, self.unread = {}, 0, b""

    def call(self, method, **params):
        self.sent += 1
        command = {"id": self.sent, "method": method, "params": params, **self.session}
        self.process.stdin.write(json.dumps(command).encode() + b"\0")
        self.process.stdin.flush()
        while True:
            while b"\0" not in self.unread:
                self.unread += self.process.stdout.read1() or sys.exit("Chromium has stopped.")
            text, self.unread = self.unread.split(b"\0", 1)
            reply = json.loads(text)
            if reply.get("id") == self.sent:
                assert "result" in reply and "exceptionDetails" not in reply["result"], reply
                return reply["result"]

    def run(self, code):
        reply = self.call(
            "Runtime.evaluate", expression=code, awaitPromise=True, returnByValue=True)
        return reply["result"].get("value")

    def wait_for(self, condition, complaint):
        deadline = time.monotonic() + 40
        while not self.run(condition):
            assert time.monotonic() < deadline, complaint
            time.sleep(0.05)

    def open(self, address):
        target = self.call("Target.createTarget", url="about:blank")
        self.session = self.call("Target.attachToTarget", flatten=True, **target)
        self.call("Page.enable")
        self.call("Page.setBypassCSP", enabled=True)  # The recorder is loaded from a blob.
        self.call("Page.addScriptToEvaluateOnNewDocument", source=MICROPHONE)
        self.call("Page.navigate", url=address)
        self.wait_for("document.querySelector('.bell') !== null", "the rack wasn't drawn")
        self.run("isListening")

    def press(self, *keys):
        for key in keys:
            for event in ["keyDown", "keyUp"]:
                self.call("Input.dispatchKeyEvent", type=event, key=key)

    def listen(self, seconds):
        """Returns both channels, from the first sound until this much later by the audio's clock."""
        onset = f"heard.left.findIndex(sample => Math.abs(sample) > {SILENT})"
        self.wait_for(f"{onset} >= 0", "the page is silent")
        start = self.run(onset)
        end = start + int(seconds * self.run("audio.sampleRate"))
        self.wait_for(f"heard.left.length >= {end}", "the sound was cut off")
        return [self.run(f"heard.{side}.slice({start}, {end})") for side in ["left", "right"]]

    def let_it_fade(self):
        """Waits for two seconds of silence, and forgets all that has been heard."""
        self.wait_for(
            f"heard.left.slice(-2 * audio.sampleRate).every(sample => Math.abs(sample) < {SILENT})",
            "the sound never fades")
        self.run("heard = { left: [], right: [] }")

    def close(self):
        os.killpg(self.process.pid, signal.SIGKILL)
        self.process.wait()


def peak(samples):
    return max(map(abs, samples))


def strongest_pitches(samples, rate):
    """Every pitch near the bells' range, in semitones above the tonic, with the strongest first."""
    def strength(pitch):
        step = cmath.tau * TONIC_HERTZ * 2 ** (pitch / 12) / rate
        return abs(sum(sample * cmath.rect(1, step * i) for i, sample in enumerate(samples)))

    return sorted(range(-15, 30), key=strength, reverse=True)


def expect_note(tab, pitch, side):
    left, right = tab.listen(0.4)
    near, far = (left, right) if side == "left" else (right, left)
    assert AUDIBLE < peak(near) < 1, f"the note peaks at {peak(near)}"
    assert peak(near) > 1.5 * peak(far), f"the note isn't on the {side}"
    strongest = strongest_pitches(near, tab.run("audio.sampleRate"))[0]
    assert strongest == pitch, f"heard pitch {strongest} in place of {pitch}"
    tab.let_it_fade()


def play_fire_and_wood(tab):
    # The first bell's notes are 7 and 11. The last one's are 9 and 12, which no other bell has.
    print("A bell that's hung sounds its middle, from its own side.")
    tab.press("f")
    expect_note(tab, 7, "left")

    print("The sound comes back after a phone has suspended it, and an edge has its own note.")
    tab.run("audio.suspend()")
    tab.press("ArrowUp")
    expect_note(tab, 11, "left")

    print("The finale doesn't clip, and ends with both of the last bell's notes at once.")
    tab.press("o", "o", "d")
    tab.wait_for("document.querySelector('.now')?.textContent === 'together'", "there's no duet")
    tab.wait_for("document.querySelector('.now') === null", "the finale doesn't end")
    rate = tab.run("audio.sampleRate")
    left, right = tab.run("[heard.left, heard.right]")
    assert AUDIBLE < peak(left + right) < 1, f"the finale peaks at {peak(left + right)}"
    last_loud = max(i for i, sample in enumerate(right) if abs(sample) > AUDIBLE)
    chord = strongest_pitches(right[last_loud - int(0.4 * rate):last_loud], rate)[:2]
    assert sorted(chord) == [9, 12], f"the last chord is {chord}"
    tab.let_it_fade()

    print("A note that has been played before sounds again, from the other side too.")
    tab.run("document.querySelector('.middle .tile:last-child').click()")
    expect_note(tab, 9, "right")


class QuietFiles(http.server.SimpleHTTPRequestHandler):
    def log_message(self, *_):
        pass


def listen_to_rack(number, play):
    """Serves the built site, and gives `play` a tab that has this rack open."""
    signal.signal(signal.SIGALRM, lambda *_: sys.exit("This has taken too long."))
    signal.alarm(180)
    files = functools.partial(QuietFiles, directory=os.environ["SITE"])
    server = http.server.ThreadingHTTPServer(("127.0.0.1", 0), files)
    threading.Thread(target=server.serve_forever, daemon=True).start()
    with tempfile.TemporaryDirectory(ignore_cleanup_errors=True) as profile:
        tab = Tab(profile)
        try:
            tab.open(f"http://127.0.0.1:{server.server_port}/?rack={number}")
            play(tab)
        finally:
            tab.close()


if __name__ == "__main__":
    listen_to_rack(16, play_fire_and_wood)
