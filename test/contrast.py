#!/usr/bin/env python3
"""Looks at the built site with forced colors on, as a high-contrast theme has them.

Stet's own tests can't turn those on, or read a pixel of anything but a canvas.
"""
import json
import sys

sys.dont_write_bytecode = True
from support.chromium import open_tab

# Contrast is as WCAG defines it. What's behind a thing is taken to be the median of its box.
READ_PIXELS = """async (picture, boxes) => {
  const file = await fetch(`data:image/png;base64,${picture}`);
  const bitmap = await createImageBitmap(await file.blob());
  const pen = new OffscreenCanvas(bitmap.width, bitmap.height).getContext('2d');
  pen.drawImage(bitmap, 0, 0);
  const linear = byte => byte <= 10 ? byte / 3294.6 : ((byte / 255 + 0.055) / 1.055) ** 2.4;
  return boxes.map(box => {
    const { data } = pen.getImageData(...box.map(length => length * devicePixelRatio));
    const levels = Array.from({ length: data.length / 4 }, (_, i) => 0.05
      + 0.2126 * linear(data[4 * i])
      + 0.7152 * linear(data[4 * i + 1])
      + 0.0722 * linear(data[4 * i + 2]));
    levels.sort((one, other) => one - other);
    const [darkest, behind, lightest] = [levels[0], levels[levels.length >> 1], levels.at(-1)];
    const contrast = level => Math.max(level / behind, behind / level);
    return {
      contrast: Math.round(10 * Math.max(contrast(darkest), contrast(lightest))) / 10,
      ink: levels.filter(level => contrast(level) >= 3).length,
    };
  });
}"""

# Each word and picture in each button or link that can be reached, with that control's name.
PARTS = """[...(document.querySelector('dialog') ?? document).querySelectorAll('a, button')]
  .flatMap(control => [control, ...control.querySelectorAll('*:not(svg *)')]
    .flatMap(element => [...element.childNodes])
    .filter(node => node.nodeName === 'svg' || node.nodeName === '#text' && node.data.trim())
    .map(node => {
      const range = new Range();
      range.selectNode(node);
      const name = control.ariaLabel || control.title || control.textContent;
      return Object.assign(range.getBoundingClientRect(), { name });
    }))
  .filter(box => box.width > 0)"""

# What WCAG asks of text.
PLAIN = 4.5


def look(tab, boxes):
    """For each box, how far it stands out from what's behind it, and how many of its pixels do."""
    tab.run("document.getAnimations().forEach(it => it.finish())")
    picture = tab.call("Page.captureScreenshot")["data"]
    sides = f"{boxes}.map(box => [box.x, box.y, box.width, box.height])"
    return tab.run(f"({READ_PIXELS})('{picture}', {sides})")


def look_at(tab, selector):
    found = f"[...document.querySelectorAll({json.dumps(selector)})]"
    return look(tab, f"{found}.map(it => it.getBoundingClientRect())")


def faults_of_sound_and_hooks(tab):
    inks = []
    for state in ["on", "off"]:
        guide, sound = look_at(tab, "[aria-label='How to play'] svg, [aria-label=Sound] svg")
        if sound["contrast"] < guide["contrast"]:
            yield f"Sound, {state}, has a contrast of {sound['contrast']}"
        inks.append(sound["ink"])
        tab.click("Sound")
    if inks[0] == inks[1]:
        yield "Sound looks the same on and off"

    for chosen in range(3):
        others = look_at(tab, ".vacancy svg")
        hook = others.pop(chosen)
        if any(hook["contrast"] < other["contrast"] for other in others):
            yield f"hook {chosen + 1} is next, and has a contrast of {hook['contrast']}"
        if any(hook["ink"] < 2 * other["ink"] for other in others):
            yield f"hook {chosen + 1} is next, and is no bolder than the others"
        tab.click(f"Use hook {(chosen + 1) % 3 + 1} next")

    before = look_at(tab, ".hook")[1]
    tab.run("document.querySelectorAll('.hook')[1].classList.add('target')")
    if look_at(tab, ".hook")[1]["ink"] < 1.5 * before["ink"]:
        yield "the hook that a dragged bell would land on isn't lit"


def screens(tab):
    """Shows each screen in turn, with its buttons on, off, current and disabled."""
    for address, word in [("/?rack=14", "gold"), ("/?day=2027-03-01", "gift")]:
        tab.visit(address)
        for letters in ["", word]:
            tab.press(*letters)
            yield
            for dialog in ["Daily", "Racks", "Foundry", "How to play"]:
                tab.click(dialog)
                yield
                tab.click("Close")
            tab.click("Sound")
    tab.visit("/?bells=lost")
    yield


def faint_controls(tab):
    faint = {}
    for _ in screens(tab):
        names = tab.run(f"{PARTS}.map(box => box.name)")
        for name, part in zip(names, look(tab, PARTS), strict=True):
            if part["contrast"] < PLAIN:
                faint[name] = part["contrast"]
    return [f"{name} has a contrast of {contrast}" for name, contrast in faint.items()]


def play(tab):
    tab.call("Page.setBypassCSP", enabled=True)  # A picture is read back from a data address.
    tab.hold_clock("2027-03-01T12:00Z")
    tab.visit("/?rack=1")
    tab.call("Emulation.setDeviceMetricsOverride",
             width=1000, height=800, deviceScaleFactor=2, mobile=False)
    faults = []
    for theme in ["light", "dark"]:
        features = {"forced-colors": "active", "prefers-color-scheme": theme}
        tab.call("Emulation.setEmulatedMedia",
                 features=[{"name": name, "value": value} for name, value in features.items()])
        tab.run("localStorage.clear()")
        tab.visit("/?rack=1")
        found = [*faults_of_sound_and_hooks(tab), *faint_controls(tab)]
        faults += [f"{theme}: {fault}" for fault in found]
    assert not faults, "\n".join(faults)


with open_tab() as tab:
    play(tab)
