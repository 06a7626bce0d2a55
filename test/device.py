#!/usr/bin/env python3
"""Plays the daily rack in the built site, on a device that does what the page's own tests can't.

It refuses to copy, and its date goes back or its zone changes while the page is open.
"""
import json
import sys

sys.dont_write_bytecode = True
from support.chromium import open_tab


def set_clock(tab, moment):
    tab.run(f"Date.now = () => Date.parse('{moment}')")


def expect_texts(tab, selector, expected):
    texts = f"[...document.querySelectorAll('{selector}')].map(it => it.value || it.textContent)"
    same = f"JSON.stringify({texts}) === JSON.stringify({json.dumps(expected)})"
    tab.wait_for(same, f"{selector} never shows {expected}")


def solve_today(tab, number, word):
    tab.click("Daily")
    tab.wait_for(f"document.querySelector('.today')?.textContent === '{number}'", "it's not today")
    tab.click("Today's rack")
    tab.wait_for(f"location.search === '?day=2027-03-0{number}'", "today's rack doesn't open")
    expect_texts(tab, "dialog, .hung", [])
    tab.press(*word)
    tab.wait_for("document.querySelector('.finds li') !== null", "the rack isn't solved")


def play(tab):
    tab.visit("/?rack=1")
    tab.call("Emulation.setTimezoneOverride", timezoneId="America/New_York")
    set_clock(tab, "2027-03-01T20:00Z")
    solve_today(tab, 1, "gift")

    print("If copying is refused, Share shows its two lines.")
    tab.run("navigator.clipboard.writeText = () => Promise.reject(new DOMException('Denied'))")
    tab.run("document.execCommand = () => false")
    tab.click("Share")
    result = "Two Words From Every Chime 57: 1/1 pairs, no hints, streak 1"
    expect_texts(tab, "dialog textarea", [f"{result}\n{tab.run('location.href')}"])
    tab.click("Close")

    print("Today follows the device into another zone.")
    tab.call("Emulation.setTimezoneOverride", timezoneId="Asia/Tokyo")
    solve_today(tab, 2, "hymn")
    saved = tab.run("JSON.stringify(localStorage)")

    print("When the date goes back, the open day closes, and nothing that's saved is lost.")
    set_clock(tab, "2027-03-01T09:00Z")
    expect_texts(tab, "h1, h2, .bell", ["There are no bells here"])
    tab.click("Play today's rack")
    expect_texts(tab, ".finds li", ["GIFT / WRAP"])
    tab.click("Daily")
    expect_texts(tab, ".streak, .best", ["1", "2"])
    set_clock(tab, "2027-03-02T09:00Z")
    expect_texts(tab, ".streak, .best", ["2", "2"])
    assert tab.run("JSON.stringify(localStorage)") == saved, "what's saved has changed"

    print("A letter hangs no bell even if the calendar's day that had the focus has closed.")
    tab.run("document.querySelector('.today').focus()")
    set_clock(tab, "2027-03-01T09:00Z")
    expect_texts(tab, "a.day b", ["1"])
    tab.press("g")
    expect_texts(tab, ".hung", [])


with open_tab() as tab:
    play(tab)
