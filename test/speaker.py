#!/usr/bin/env python3
"""Plays the built site in Chromium, and listens to the samples that reach the speaker.

The page's own tests stop at the Speaker port, so only this covers what speaker.stet does.
"""
import cmath
import sys

sys.dont_write_bytecode = True
from support.chromium import open_tab
from support.microphone import AUDIBLE, listen_to_rack, peak

TONIC_HERTZ = 349.23
SILENT = 0.001


def listen(tab, seconds):
    """Returns both channels, from the first sound until this much later by the audio's clock."""
    onset = f"heard.left.findIndex(sample => Math.abs(sample) > {SILENT})"
    tab.wait_for(f"{onset} >= 0", "the page is silent")
    start = tab.run(onset)
    end = start + int(seconds * tab.run("audio.sampleRate"))
    tab.wait_for(f"heard.left.length >= {end}", "the sound was cut off")
    return [tab.run(f"heard.{side}.slice({start}, {end})") for side in ["left", "right"]]


def let_it_fade(tab):
    """Waits for two seconds of silence, and forgets all that has been heard."""
    tab.wait_for(
        f"heard.left.slice(-2 * audio.sampleRate).every(sample => Math.abs(sample) < {SILENT})",
        "the sound never fades")
    tab.run("heard = { left: [], right: [] }")


def strongest_pitches(samples, rate):
    """Every pitch near the bells' range, in semitones above the tonic, with the strongest first."""
    def strength(pitch):
        step = cmath.tau * TONIC_HERTZ * 2 ** (pitch / 12) / rate
        return abs(sum(sample * cmath.rect(1, step * i) for i, sample in enumerate(samples)))

    return sorted(range(-15, 30), key=strength, reverse=True)


def expect_note(tab, pitch, side):
    left, right = listen(tab, 0.4)
    near, far = (left, right) if side == "left" else (right, left)
    assert AUDIBLE < peak(near) < 1, f"the note peaks at {peak(near)}"
    assert peak(near) > 1.5 * peak(far), f"the note isn't on the {side}"
    strongest = strongest_pitches(near, tab.run("audio.sampleRate"))[0]
    assert strongest == pitch, f"heard pitch {strongest} in place of {pitch}"
    let_it_fade(tab)


def play_fire_and_wood(tab):
    # The first bell's notes are 7 and 11. The last one's are 9 and 12, which no other bell has.
    print("A bell that's hung sounds its middle, from its own side.")
    tab.press("f")
    expect_note(tab, 7, "left")

    print("The sound comes back after a phone has suspended it, and an edge has its own note.")
    tab.run("audio.suspend()")
    tab.press("ArrowUp")
    expect_note(tab, 11, "left")

    print("The finale doesn't clip, and ends with both of the last bell's notes at once.")
    tab.press("o", "o", "d")
    tab.wait_for("document.querySelector('.now')?.textContent === 'together'", "there's no duet")
    tab.wait_for("document.querySelector('.now') === null", "the finale doesn't end")
    rate = tab.run("audio.sampleRate")
    left, right = tab.run("[heard.left, heard.right]")
    assert AUDIBLE < peak(left + right) < 1, f"the finale peaks at {peak(left + right)}"
    last_loud = max(i for i, sample in enumerate(right) if abs(sample) > AUDIBLE)
    chord = strongest_pitches(right[last_loud - int(0.4 * rate):last_loud], rate)[:2]
    assert sorted(chord) == [9, 12], f"the last chord is {chord}"
    let_it_fade(tab)

    print("A note that has been played before sounds again, from the other side too.")
    tab.run("document.querySelector('.middle .tile:last-child').click()")
    expect_note(tab, 9, "right")


with open_tab() as tab:
    listen_to_rack(tab, 16)
    play_fire_and_wood(tab)
