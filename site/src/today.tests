import json
import test_tabs { BrowserTab, css, open_blank_tab, open_tab, wait }
import ./helpers { QuietSpeaker, advice, clock_at, readings, solve_by_hints, status, type_word }
import ./links
import ./rules/levels
import ./rules/pair { Pair }
import ./rules/progress { Progress }
import ./sound/speaker { Speaker }

with test_tabs, Speaker = QuietSpeaker {}

fn open_in(zone: Str, address: Str, browser: Str = "tab") -> BrowserTab {
  tab = open_blank_tab(browser: browser)
  tab.set_time_zone(zone)
  tab.visit(address)
  tab
}

test "a day's address opens its rack, which either clued word solves" {
  tab = open_tab("/?day=2027-03-01")
  expect tab.texts(css(".heading, h2"))
    == ["Day 57 · Monday 1 March 2027", "It's the thought, and what hides it"]
  expect tab.count(css(".hook")) == 4 and tab.count(css(".bell")) == 4
  (middle, edge) = each(("GIFT", "WRAP"), ("WRAP", "GIFT"))
  type_word(tab, middle.lower_ascii())
  expect status(tab) == "{middle} and {edge} ring true."
  expect advice(tab) == "These bells hide no more pairs."
  tab.reload()
  expect tab.texts(css(".finds li")) == ["{middle} / {edge}"]
  tab.click("Racks")
  expect tab.texts(css(".tally"))[0].starts_with("0 of 24 solved.")
}

test "today is the date in the device's zone, and a date has the same bells in every zone"
    with Clock = clock_at("2027-03-01T20:00:00Z") {
  tokyo = open_in("Asia/Tokyo", "/?day=soon", browser: "tokyo")
  new_york = open_in("America/New_York", "/?day=2027-03-02", browser: "new york")
  for tab in [tokyo, new_york] { tab.click("Play today's rack") }
  expect tokyo.is_visible("Day 58 · Tuesday 2 March 2027")
  expect new_york.is_visible("Day 57 · Monday 1 March 2027")
  expect tokyo.count(css(".hook")) == 4 and tokyo.count(css(".bell")) == 5
  solve_by_hints(tokyo)
  tokyo.visit("/?day=2027-03-01")
  expect tokyo.texts(css("h2, .bell")) == new_york.texts(css("h2, .bell"))
}

test "a day that can't be opened shows no bells or clue, says why, and offers today's"
    with Clock = clock_at("2027-03-01T20:00:00Z") {
  no_date = "This link's day isn't a date. A date is written like 2027-01-04."
  (written, reason) = each(
    ("2027-03-02", "That day is still to come. Its rack opens on Tuesday 2 March 2027."),
    ("9999-12-31", "That day is still to come. Its rack opens on Friday 31 December 9999."),
    ("2027-01-03", "That's before the first daily rack, on Monday 4 January 2027."),
    ("2027-02-30", no_date),
    ("57", no_date),
    ("", no_date),
  )
  tab = open_in("America/New_York", "/?day={written}")
  expect tab.texts(css("main")) == ["There are no bells here {reason} Play today's rack"]
  tab.click("Play today's rack")
  expect tab.address() == "/?day=2027-03-01" and tab.count(css(".bell")) == 4
}

test "before day 1, there's no rack of today's to offer"
    with Clock = clock_at("2026-12-25T12:00:00Z") {
  tab = open_tab("/?day=2027-01-04")
  tab.click("Go to the racks")
  expect tab.address() == "/?rack=1"
}

fn open_after_solving(count: Int) -> BrowserTab {
  var solved = Progress()
  for level in levels.all[..count] { solved.note_pair(level.puzzle, level.puzzle.rack.answer) }
  tab = open_blank_tab()
  tab.store(:local, "progress", json.encode(solved))
  tab.visit("/")
  tab
}

test "the bare address opens today's rack once all 24 are solved, and midnight leaves it open"
    with Clock = clock_at("2027-03-01T23:59:00Z") {
  expect open_after_solving(23).address() == "/?rack=24"
  tab = open_after_solving(24)
  type_word(tab, "gi")
  wait(2m)
  expect tab.address() == "/?day=2027-03-01" and readings(tab) == "GI·· WR··"
}

test "before day 1, it opens the first rack instead" with Clock = clock_at("2026-12-25T12:00:00Z") {
  expect open_after_solving(24).address() == "/?rack=1"
}

test "tomorrow's rack opens at midnight, without a reload"
    with Clock = clock_at("2027-03-01T23:59:00Z") {
  tab = open_tab("/?day=2027-03-02")
  wait(58s)
  expect tab.count(css(".bell")) == 0
  wait(3s)
  expect tab.count(css(".bell")) == 5
}

test "a rack that comes round again has no finds, from its first day or from a link"
    with Clock = clock_at("2028-01-03T09:00:00Z") {
  tab = open_tab("/?day=2027-01-04")
  first = tab.texts(css("h2, .bell"))
  type_word(tab, "ring")
  expect tab.texts(css(".finds li")) == ["RING / PEAL", "?"]
  tab.visit("{links.address_of(Pair { middle: "ring", edge: "peal" }, "", :no_decoy)}")
  expect tab.texts(css(".finds li")) == []
  solve_by_hints(tab)
  tab.visit("/?day=2028-01-03")
  expect tab.is_visible("Day 365 · Monday 3 January 2028")
  expect tab.texts(css("h2, .bell")) == first and tab.texts(css(".finds li")) == []
}

test "two tabs keep each other's finds on a day, and its hints lead to a pair that's hidden" {
  (one, other) = (open_tab("/?day=2027-01-04"), open_tab("/?day=2027-01-04"))
  type_word(one, "peal")
  solve_by_hints(other)
  expect one.texts(css(".finds li")) == ["PEAL / RING", "PING / REAL"]
}

test "playing a day leaves all that was saved before as it was" {
  earlier = `{"records":{"cat-dog":{"found":[{"middle":"dog","edge":"cat"}],"was_helped":false}}}`
  tab = open_tab("/?day=2027-03-01")
  tab.store(:local, "progress", earlier)
  solve_by_hints(tab)
  expect tab.stored(:local, "progress") == earlier
}
