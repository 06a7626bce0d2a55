import json
import test_tabs { BrowserTab, css, open_tab, role, wait }
import ../helpers {
  QuietSpeaker, clock_at, press_keys, readings, solve_by_hints, status, type_word,
}
import ../rules/diary { Diary }
import ../sound/speaker { Speaker }

with test_tabs, Speaker = QuietSpeaker {}

fn streaks(tab: BrowserTab) -> Text { tab.texts(css("dialog dl")).join("") }

fn month(tab: BrowserTab) -> Text { tab.texts(css("dialog h3")).join("") }

fn solve_today(tab: BrowserTab, word: Str) {
  tab.click("Daily")
  tab.click("Today's rack")
  type_word(tab, word)
  expect status(tab).ends_with("ring true.")
}

test "each day up to today can be opened, back to day 1" {
  tab = open_tab("/")
  tab.click("Daily")
  expect month(tab) == "March 2027" and streaks(tab) == "Streak 0 Best 0"
  tab.click("Next month")
  expect tab.texts(css("a.day")) == ["1"] and tab.count(css(".day")) == 31
  tab.click("Previous month")
  expect month(tab) == "February 2027" and tab.count(css("a.day")) == 28
  for _ in 0..2 { tab.click("Previous month") }
  expect month(tab) == "January 2027" and tab.texts(css(".closed")) == ["1", "2", "3"]
  tab.click("Monday 4 January 2027, unsolved")
  expect tab.is_visible("Day 1 · Monday 4 January 2027") and tab.count(role(:dialog)) == 0
}

test "today's rack starts a streak, and then offers the calendar as the way on" {
  tab = open_tab("/")
  expect not tab.is_visible("Calendar")
  solve_today(tab, "wrap")
  tab.click("Calendar")
  expect streaks(tab) == "Streak 1 Best 1"
  expect tab.name_of(css("[aria-current]"))
    == "Monday 1 March 2027, solved on time without a hint, 1 of 1 pair"
  expect tab.texts(css("a.on-time .pairs")) == ["1/1"] and tab.count(css(".day .star")) == 1
  tab.click("Today's rack")
  expect tab.count(role(:dialog)) == 0 and readings(tab) == "WRAP GIFT"
}

test "a day that's caught up on is late, and the calendar opens at its month" {
  tab = open_tab("/?day=2027-02-28")
  solve_by_hints(tab)
  tab.click("Calendar")
  expect month(tab) == "March 2027" and streaks(tab) == "Streak 0 Best 0"
  tab.visit("/?day=2027-01-04")
  solve_by_hints(tab)
  tab.click("Calendar")
  expect tab.is_visible("Monday 4 January 2027, solved late, 1 of 2 pairs")
  expect tab.texts(css("a.late .pairs")) == ["1/2"] and tab.count(css(".day .star, a.on-time")) == 0
}

test "a streak lasts until a day is missed, and solving that day late doesn't mend it" {
  set_time_limit(120s)
  tab = open_tab("/")
  for word in ["gift", "hymn", "sheep"] {
    solve_today(tab, word)
    wait(24h)
  }

  tab.click("Daily")
  expect streaks(tab) == "Streak 3 Best 3"
  wait(24h)
  expect streaks(tab) == "Streak 0 Best 3"
  tab.click("Thursday 4 March 2027, unsolved")
  type_word(tab, "torch")
  solve_today(tab, "speech")
  tab.click("Daily")
  expect streaks(tab) == "Streak 1 Best 3"
  expect tab.texts(css("a.on-time b")) == ["1", "2", "3", "5"]
    and tab.texts(css("a.late b")) == ["4"]
}

test "at midnight the row stays and the calendar moves on, so the rack is late"
    with Clock = clock_at("2027-03-01T23:59:00Z") {
  tab = open_tab("/?day=2027-03-01")
  type_word(tab, "gi")
  tab.click("Daily")
  expect not tab.is_visible("Tuesday 2 March 2027, unsolved")
  wait(2m)
  expect tab.is_visible("Tuesday 2 March 2027, unsolved")
  expect tab.attribute("Today's rack", "href") == "/?day=2027-03-02"
  tab.click("Close")
  expect readings(tab) == "GI·· WR··"
  type_word(tab, "ft")
  tab.click("Calendar")
  expect tab.is_visible("Monday 1 March 2027, solved late without a hint, 1 of 1 pair")
  expect streaks(tab) == "Streak 0 Best 0"
}

test "a find goes by the clock, even before the calendar has caught up with it"
    with Clock = clock_at("2027-03-01T23:59:59.500Z") {
  tab = open_tab("/?day=2027-03-01")
  type_word(tab, "gif")
  wait(600ms)
  type_word(tab, "t")
  tab.click("Calendar")
  expect tab.texts(css("a.day b")) == ["1"] and tab.texts(css("a.late b")) == ["1"]
}

test "an open calendar turns to a new month" with Clock = clock_at("2027-12-31T23:59:00Z") {
  tab = open_tab("/?day=2027-12-31")
  tab.click("Daily")
  wait(2m)
  expect month(tab) == "January 2028" and tab.texts(css("a.today")) == ["1"]
}

test "if the date has gone back, later days are closed, and are as they were when they come" {
  var diary = Diary()
  for day in 58..=59 { diary.note_pair(day, daily.puzzle_for(day).rack.answer, day) }
  tab = open_tab("/")
  tab.store(:local, "diary", json.encode(diary))
  solve_today(tab, "gift")
  tab.click("Daily")
  expect streaks(tab) == "Streak 1 Best 3" and tab.texts(css("a.day b")) == ["1"]
  wait(48h)
  expect streaks(tab) == "Streak 3 Best 3" and tab.texts(css("a.on-time b")) == ["1", "2", "3"]
}

test "before day 1, the calendar says when it is" with Clock = clock_at("2026-12-25T12:00:00Z") {
  tab = open_tab("/")
  tab.click("Daily")
  expect tab.is_visible("The first is on Monday 4 January 2027.")
  expect month(tab) == "January 2027" and tab.count(css("dialog a")) == 0
}

test "day 365 can win its star and be on time after day 1, and a friend's rack of its words"
    with Clock = clock_at("2028-01-03T09:00:00Z") {
  link = links.address_of(daily.puzzle_for(1).rack.answer, "", :no_decoy)
  tab = open_tab("/")
  for address in ["/?day=2027-01-04", "{link}"] {
    tab.visit(address)
    solve_by_hints(tab)
  }

  tab.click("Daily")
  tab.click("Monday 3 January 2028, unsolved")
  type_word(tab, "ring")
  tab.click("Calendar")
  expect tab.is_visible("Monday 3 January 2028, solved on time without a hint, 1 of 2 pairs")
}

test "the keyboard alone works the calendar, and letters hang no bell while it's open" {
  tab = open_tab("/?day=2027-03-01")

  // This moves the test to Chromium, which has its own ways of losing the focus.
  expect not tab.overflows_horizontally(css("html"))
  tab.press_in("Daily", "enter")
  expect tab.is_focused("Today's rack")
  press_keys(tab, "g tab enter g enter g enter g tab g tab g")
  expect readings(tab) == "···· ····" and tab.is_focused("Monday 4 January 2027, unsolved")
  tab.press("escape")
  expect tab.is_focused("Daily")
  press_keys(tab, "enter tab enter tab tab tab enter")
  expect tab.address() == "/?day=2027-02-02"
}
