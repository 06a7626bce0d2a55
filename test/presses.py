#!/usr/bin/env python3
"""Presses twice on whatever opens a rack in the built site, with a mouse and with a finger.

The size of the window decides what the second press lands on, so Hint is moved there each time.
"""
import json
import sys
import time

sys.dont_write_bytecode = True
from support.chromium import open_tab

# Each screen's address, the word that solves it, and the buttons that lead on from there.
SCREENS = [
    ("/?rack=1", "cat", []),
    ("/?bells=nssjba&decoy=false", "cat", []),
    ("/?day=2027-03-01", "gift", ["Calendar"]),
    ("/?rack=1", "", ["Daily"]),
    ("/?rack=1", "", ["Racks"]),
    ("/?rack=1", "", ["Foundry", "Make the link"]),
    ("/?bells=lost", "", []),
    ("/?day=2026-01-01", "", []),
]

# Every button, and one link of each kind. A link to the rack that's already open is a kind too.
CONTROLS = """(() => {
  const screen = ['dialog', 'footer', 'main'].map(it => document.querySelector(it)).find(Boolean);
  const links = [...screen.querySelectorAll('a')].map(it => [it.className + it.ariaCurrent, it]);
  return [...new Map(links).values(), ...screen.querySelectorAll('button')];
})()"""

WRITE_WORDS = """document.querySelectorAll('.letters').forEach((field, index) => {
  field.value = ['sun', 'ice'][index];
  field.dispatchEvent(new Event('input', { bubbles: true }));
})"""

HINT = "[...document.querySelectorAll('footer button')].find(it => it.textContent === 'Hint')"


def settle(tab):
    tab.run("new Promise(drawn => requestAnimationFrame(() => requestAnimationFrame(drawn)))")


def show(tab, address, word, buttons):
    tab.run("localStorage.clear()")
    tab.visit(address)
    tab.press(*word)
    for label in buttons:
        tab.run(WRITE_WORDS)
        tab.click(label)
    tab.run("document.getAnimations().forEach(it => it.finish())")


# A press is given its time, so that it doesn't matter how fast this machine is.
def by_mouse(tab, x, y, start, length):
    for event, moment in [("mousePressed", start), ("mouseReleased", start + length)]:
        tab.call("Input.dispatchMouseEvent",
                 type=event, x=x, y=y, button="left", clickCount=1, timestamp=moment)


def by_finger(tab, x, y, start, length):
    tab.call("Input.dispatchTouchEvent",
             type="touchStart", touchPoints=[{"x": x, "y": y}], timestamp=start)
    tab.call("Input.dispatchTouchEvent", type="touchEnd", touchPoints=[], timestamp=start + length)


def press_at(tab, press, x, y, start, length=0.05):
    tab.run("isReleased = false; addEventListener('pointerup', () => isReleased = true, true)")
    press(tab, x, y, start, length)
    tab.wait_for("isReleased", "the press never arrives")
    settle(tab)


def takes_hint(tab, press, x, y, start, length=0.05):
    tab.run(f"""{{
      const hint = {HINT};
      hint.style.cssText = 'position: relative; z-index: 9; transition: none';
      const box = hint.getBoundingClientRect();
      hint.style.left = {x} - box.x - box.width / 2 + 'px';
      hint.style.top = {y} - box.y - box.height / 2 + 'px';
    }}""")
    saved = tab.run("JSON.stringify(localStorage)")
    press_at(tab, press, x, y, start, length)
    return tab.run(f"""document.querySelector('.hung') !== null
      || JSON.stringify(localStorage) !== {json.dumps(saved)}""")


def press_again(tab, press, x, y, start):
    """Returns what goes wrong, if anything, after a press at `start` has opened a rack."""
    # Stet itself drops a second tap for half a second, by the real clock.
    time.sleep(0.55)
    if takes_hint(tab, press, x, y, start + 0.6):
        return "a second press takes a hint"
    if takes_hint(tab, press, x + 9, y - 9, start + 0.9, length=0.2):
        return "a slow third press that slips a little takes a hint"
    if not takes_hint(tab, press, x, y, start + 1.8):
        return "a later press takes no hint"
    return None


def try_control(tab, press, index):
    """Returns the control's name and what went wrong, or None if it doesn't open a rack."""
    name, is_link, address, x, y = tab.run(f"""{{
      const control = {CONTROLS}[{index}];
      control.scrollIntoView({{ block: 'center' }});
      const box = control.getBoundingClientRect();
      [control.ariaLabel ?? control.textContent, control.matches('a'), location.href,
        box.x + box.width / 2, box.y + box.height / 2]
    }}""")
    start = time.time()
    press_at(tab, press, x, y, start)
    if not is_link and tab.run("location.href") == address:
        return None

    # A solved day that's opened again has no Hint until it's cleared.
    tab.wait_for("document.querySelector('.bell') && !document.querySelector('dialog')", name)
    tab.click("Clear")
    return name, press_again(tab, press, x, y, start)


def try_screen(tab, press, screen):
    show(tab, *screen)
    tried = []
    for index in range(tab.run(f"{CONTROLS}.length")):
        show(tab, *screen)
        tried += filter(None, [try_control(tab, press, index)])
    assert tried, f"nothing opens a rack from {screen}"
    return tried


def follow_outside_link(tab, press):
    tab.run("localStorage.clear()")
    tab.visit("/?bells=nssjba", referrer="http://127.0.0.1:1/letter")
    start = tab.run("performance.timeOrigin") / 1000
    return "A link in another page", press_again(tab, press, 300, 200, start)


def play(tab):
    tab.hold_clock("2027-03-01T12:00Z")
    tab.visit("/?rack=1")
    faults = []
    for press, width, height in [(by_mouse, 1280, 800), (by_finger, 844, 390)]:
        is_phone = press is by_finger
        tab.call("Emulation.setTouchEmulationEnabled", enabled=is_phone)
        tab.call("Emulation.setDeviceMetricsOverride",
                 width=width, height=height, deviceScaleFactor=1, mobile=is_phone)
        tried = [follow_outside_link(tab, press)]
        for screen in SCREENS:
            tried += try_screen(tab, press, screen)
        print(f"{press.__name__}: {'; '.join(name for name, _ in tried)}")
        faults += [f"{name}, {press.__name__}: {fault}" for name, fault in tried if fault]
    assert not faults, "\n".join(faults)


with open_tab() as tab:
    play(tab)
