#!/usr/bin/env python3
"""Looks at the built site with forced colors on, as a high-contrast theme has them.

Stet's own tests can't turn those on, or read a pixel of anything but a canvas.
"""
import json
import sys

sys.dont_write_bytecode = True
from device import click
from speaker import listen_to_rack

# Contrast is as WCAG defines it. What's behind a thing is taken to be the median of its box.
READ_PIXELS = """async (picture, boxes) => {
  const file = await fetch(`data:image/png;base64,${picture}`);
  const bitmap = await createImageBitmap(await file.blob());
  const pen = new OffscreenCanvas(bitmap.width, bitmap.height).getContext('2d');
  pen.drawImage(bitmap, 0, 0);
  const linear = byte => byte <= 10 ? byte / 3294.6 : ((byte / 255 + 0.055) / 1.055) ** 2.4;
  return boxes.map(box => {
    const { data } = pen.getImageData(...box.map(length => length * devicePixelRatio));
    const levels = Array.from({ length: data.length / 4 }, (_, i) => 0.05
      + 0.2126 * linear(data[4 * i])
      + 0.7152 * linear(data[4 * i + 1])
      + 0.0722 * linear(data[4 * i + 2]));
    levels.sort((one, other) => one - other);
    const [darkest, behind, lightest] = [levels[0], levels[levels.length >> 1], levels.at(-1)];
    const contrast = level => Math.max(level / behind, behind / level);
    return {
      contrast: Math.round(10 * Math.max(contrast(darkest), contrast(lightest))) / 10,
      ink: levels.filter(level => contrast(level) >= 3).length,
    };
  });
}"""


def look(tab, boxes):
    """For each box, how far it stands out from what's behind it, and how many of its pixels do."""
    tab.run("document.getAnimations().forEach(it => it.finish())")
    picture = tab.call("Page.captureScreenshot")["data"]
    sides = f"{boxes}.map(box => [box.x, box.y, box.width, box.height])"
    return tab.run(f"({READ_PIXELS})('{picture}', {sides})")


def look_at(tab, selector):
    found = f"[...document.querySelectorAll({json.dumps(selector)})]"
    return look(tab, f"{found}.map(it => it.getBoundingClientRect())")


def faults_of_sound_and_hooks(tab):
    inks = []
    for state in ["on", "off"]:
        guide, sound = look_at(tab, "[aria-label='How to play'] svg, [aria-label=Sound] svg")
        if sound["contrast"] < guide["contrast"]:
            yield f"Sound, {state}, has a contrast of {sound['contrast']}"
        inks.append(sound["ink"])
        click(tab, "Sound")
    if inks[0] == inks[1]:
        yield "Sound looks the same on and off"

    for chosen in range(3):
        others = look_at(tab, ".vacancy svg")
        hook = others.pop(chosen)
        if any(hook["contrast"] < other["contrast"] for other in others):
            yield f"hook {chosen + 1} is next, and has a contrast of {hook['contrast']}"
        if any(hook["ink"] < 2 * other["ink"] for other in others):
            yield f"hook {chosen + 1} is next, and is no bolder than the others"
        click(tab, f"Use hook {(chosen + 1) % 3 + 1} next")


def play(tab):
    tab.call("Emulation.setDeviceMetricsOverride",
             width=1000, height=800, deviceScaleFactor=2, mobile=False)
    faults = []
    for theme in ["light", "dark"]:
        features = {"forced-colors": "active", "prefers-color-scheme": theme}
        tab.call("Emulation.setEmulatedMedia",
                 features=[{"name": name, "value": value} for name, value in features.items()])
        faults += [f"{theme}: {fault}" for fault in faults_of_sound_and_hooks(tab)]
    assert not faults, "\n".join(faults)


listen_to_rack(1, play)
