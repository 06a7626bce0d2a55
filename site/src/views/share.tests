import json
import test_tabs { BrowserTab, css, open_blank_tab, open_tab, wait }
import ../helpers {
  QuietSpeaker, clock_at, expect_apart_in_order, readings, solve_by_hints, type_word,
}
import ../rules/diary { Diary }
import ../sound/speaker { Speaker }

with test_tabs, Speaker = QuietSpeaker {}

// The result that Share copies, once it's known that the only other line is this page's address.
fn shared(tab: BrowserTab) -> Text {
  tab.click("Share")
  [result, address] = (tab.copied() else "").lines() else panic("that isn't two lines")
  expect address.starts_with("http") and address.split('/').list()[3..] == [tab.address()[1..]]
  result
}

test "a day can be shared once it has a find, and no other rack can" {
  tab = open_tab("/?day=2027-03-01")
  type_word(tab, "gif")
  expect not tab.is_visible("Share")
  type_word(tab, "t")
  expect shared(tab) == "Two Words From Every Chime 57: 1/1 pairs, no hints, streak 1"
  expect tab.is_visible("Copied")
  wait(2s)
  expect tab.is_visible("Share")
  tab.visit("/?rack=1")
  type_word(tab, "cat")
  expect tab.is_visible("Next rack") and not tab.is_visible("Share")
}

test "a result has the run that ends on its day, or says that it was late" {
  set_time_limit(120s)
  tab = open_tab("/")
  for index, word in ["gift", "hymn", "sheep"] {
    tab.visit("/?day=2027-03-0{index + 1}")
    type_word(tab, word)
    wait(24h)
  }

  wait(24h)
  tab.visit("/?day=2027-03-04")
  type_word(tab, "torch")
  expect shared(tab) == "Two Words From Every Chime 60: 1/1 pairs, no hints, played late"
  tab.visit("/?day=2027-03-02")
  expect shared(tab) == "Two Words From Every Chime 58: 1/1 pairs, no hints, streak 2"
}

test "a second pair, found by hints on the next day, only adds to the count of pairs"
    with Clock = clock_at("2027-03-07T23:00:00Z") {
  tab = open_tab("/?day=2027-03-07")
  type_word(tab, "lord")
  expect shared(tab) == "Two Words From Every Chime 63: 1/3 pairs, no hints, streak 1"
  wait(2h)
  tab.click("Clear")
  solve_by_hints(tab)
  expect shared(tab) == "Two Words From Every Chime 63: 2/3 pairs, no hints, streak 1"
  tab.click("Calendar")
  expect tab.is_visible("Sunday 7 March 2027, solved on time without a hint, 2 of 3 pairs")
}

test "neither Clear nor a reload forgets a hint, which costs the star but not the streak" {
  tab = open_tab("/?day=2027-03-01")
  for button in ["Hint", "Hint", "Clear"] { tab.click(button) }
  tab.reload()
  type_word(tab, "wrap")
  expect shared(tab) == "Two Words From Every Chime 57: 1/1 pairs, 2 hints, streak 1"
  tab.click("Calendar")
  expect tab.is_visible("Monday 1 March 2027, solved on time, 1 of 1 pair")
  expect tab.texts(css(".streak")) == ["1"] and tab.count(css(".day .star")) == 0
}

test "the hint that solves a rack is counted" {
  tab = open_tab("/?day=2027-03-01")
  type_word(tab, "gif")
  tab.click("Hint")
  expect shared(tab) == "Two Words From Every Chime 57: 1/1 pairs, 1 hint, streak 1"
}

test "hints that lead on from a day's first pair to its second aren't counted" {
  tab = open_tab("/?day=2027-01-04")
  type_word(tab, "ring")
  tab.click("Take down the bell on hook 2")
  tab.click("Hint")
  expect readings(tab) == "P·NG R·AL"
  tab.click("Hint")
  expect readings(tab) == "PING REAL"
  expect shared(tab) == "Two Words From Every Chime 1: 2/2 pairs, no hints, played late"
}

// Each match is wholly on the screen, and none covers another.
fn expect_to_fit(tab: BrowserTab, selector: Str) {
  boxes = tab.bounding_boxes(css(selector))
  for box in boxes {
    expect 0.0 <= box.x and box.x + box.width <= 360.0
    expect 0.0 <= box.y and box.y + box.height <= 740.0
  }

  expect_apart_in_order(boxes)
  expect not tab.overflows_horizontally(css("html, main, dialog, .day"))
}

test "the top bar, a solved rack and a calendar of six weeks all fit on a phone"
    with Clock = clock_at("2027-12-31T09:00:00Z") {
  set_time_limit(120s)
  var diary = Diary()
  for day in 119..=154 {
    for pair in daily.puzzle_for(day).rack.pairs() { diary.note_pair(day, pair, day) }
  }

  tab = open_blank_tab()
  tab.add_touch_screen()
  tab.resize(360, 740)
  tab.store(:local, "diary", json.encode(diary))

  // These are the Sundays with the most pairs, of four letters and of five, and then a Friday.
  for day in [126, 154, 124] {
    tab.visit("{links.address_of_day(day)}")
    expect_to_fit(tab, "h1, nav button, hgroup, .frame, .plinth, .bell, footer :is(p, button, li)")
    type_word(tab, daily.puzzle_for(day).rack.answer.middle)
    wait(1s)
    expect tab.is_visible("Replay") and tab.is_visible("Share")
    expect_to_fit(tab, "h1, nav button, hgroup, .beam, .plinth, .mat, footer :is(p, button, li)")
  }

  tab.click("Calendar")
  wait(1s)
  expect tab.texts(css("dialog h3")) == ["May 2027"]
  expect_to_fit(tab, "dialog")
  expect_to_fit(tab, "dialog :is(h2, h3, dl, a, button, small, li, .closed)")
}
