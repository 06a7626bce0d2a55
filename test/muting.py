#!/usr/bin/env python3
"""Turns the sound off in the built site, and listens to what still reaches the speaker."""
import sys

sys.dont_write_bytecode = True
from speaker import AUDIBLE, listen_to_rack, peak

# Far below what anyone can hear, so that a faint echo counts as sound.
NOTHING = 0.00001
TOGGLE = "document.querySelector('[aria-label=Sound]').click()"


def moment_of(tab, code=""):
    """Runs the code, and returns how far into the recording that was, by the audio's clock."""
    return tab.run(f"""(() => {{
      const seconds = audio.currentTime - heard.firstFrame / audio.sampleRate;
      {code};
      return seconds;
    }})()""")


def loudness(tab, start, end):
    first, last = (int(seconds * tab.run("audio.sampleRate")) for seconds in [start, end])
    tab.wait_for(f"heard.left.length >= {last}", "the recording has stopped")
    return peak(tab.run(f"['left', 'right'].flatMap(side => heard[side].slice({first}, {last}))"))


def wait_for_a_note(tab):
    tab.wait_for(
        f"heard.left.slice(-0.1 * audio.sampleRate).some(sample => sample > {AUDIBLE / 2})",
        "no note is heard")


def expect_silence(tab, start, end):
    heard = loudness(tab, start, end)
    assert heard < NOTHING, f"a sound of {heard:.5f} is heard where there should be none"


def mute_the_finale(tab):
    print("A quarter of a second after the sound is turned off, the finale is silent.")
    tab.press(*"fire")
    tab.wait_for("document.querySelector('.now')?.textContent === 'together'", "there's no duet")
    wait_for_a_note(tab)
    muted = moment_of(tab, TOGGLE)
    expect_silence(tab, muted + 0.25, muted + 0.5)

    print("The notes that are struck once it's on again are heard.")
    tab.run(TOGGLE)
    tab.run("document.querySelector('.middle .tile').click()")
    wait_for_a_note(tab)


listen_to_rack(16, mute_the_finale)
