#!/usr/bin/env python3
"""Turns the sound off in the built site, and listens to what still reaches the speaker."""
import sys

sys.dont_write_bytecode = True
from support.chromium import open_tab
from support.microphone import AUDIBLE, listen_to_rack, peak

# Far below what anyone can hear, so that a faint echo counts as sound.
NOTHING = 0.00001
TOGGLE = "document.querySelector('[aria-label=Sound]').click()"

# The page hears what a frame saves just as it hears another tab.
OTHER_TAB = """await (muted => new Promise(arrived => {
  addEventListener('storage', arrived, { once: true });
  document.body.appendChild(document.createElement('iframe'))
    .contentWindow.localStorage.setItem('muted', muted);
}))"""


def moment_of(tab, code=""):
    """Runs the code, and returns how far into the recording that was, by the audio's clock."""
    return tab.run(f"""(async () => {{
      {code};
      return audio.currentTime - heard.firstFrame / audio.sampleRate;
    }})()""")


def loudness(tab, start, end):
    first, last = (int(seconds * tab.run("audio.sampleRate")) for seconds in [start, end])
    tab.wait_for(f"heard.left.length >= {last}", "the recording has stopped")
    return peak(tab.run(f"['left', 'right'].flatMap(side => heard[side].slice({first}, {last}))"))


def expect_a_note(tab, start):
    assert loudness(tab, start, start + 0.2) > AUDIBLE / 2, "no note is heard"


def expect_silence(tab, start, end):
    heard = loudness(tab, start, end)
    assert heard < NOTHING, f"a sound of {heard:.5f} is heard where there should be none"


def mute_the_finale(tab):
    print("A quarter of a second after the sound is turned off, the finale is silent.")
    tab.press(*"fire")
    tab.wait_for("document.querySelector('.now')?.textContent === 'together'", "there's no duet")
    expect_a_note(tab, moment_of(tab))
    muted = moment_of(tab, TOGGLE)
    expect_silence(tab, muted + 0.25, muted + 0.5)

    print("The notes that are struck once it's on again are heard.")
    tab.run(TOGGLE)
    expect_a_note(tab, moment_of(tab, "document.querySelector('.middle .tile').click()"))


# Each way of turning the sound off, and then of turning it on again.
WAYS = {
    "by the button": (TOGGLE, TOGGLE),
    "by another tab": (OTHER_TAB + "(true)", OTHER_TAB + "(false)"),
    "for only an instant": (f"{TOGGLE}; {TOGGLE}", ""),
}


def strike_every_note(tab):
    strike = "document.querySelectorAll('.tile').forEach(tile => tile.click())"
    expect_a_note(tab, moment_of(tab, strike))


def mute_in_every_way(tab):
    for way, (turn_off, turn_on) in WAYS.items():
        print(f"Notes that are silenced {way} are gone, with their echo, and stay gone.")
        strike_every_note(tab)
        muted = moment_of(tab, turn_off)
        expect_silence(tab, muted + 0.25, muted + 0.4)
        expect_silence(tab, muted + 0.25, moment_of(tab, turn_on) + 0.4)

    print("Nor do notes come back that were silenced while a phone had suspended the sound.")
    strike_every_note(tab)
    tab.run("audio.suspend()")
    muted = moment_of(tab, f"{TOGGLE}; {TOGGLE}")
    tab.run("audio.resume()")
    expect_silence(tab, muted + 0.01, muted + 0.4)
    strike_every_note(tab)


def play(tab):
    mute_the_finale(tab)
    tab.wait_for("document.querySelector('.now') === null", "the finale doesn't end")
    mute_in_every_way(tab)


with open_tab() as tab:
    listen_to_rack(tab, 16)
    play(tab)
