import test_tabs { BrowserTab, css, open_tab, wait }
import ../helpers { QuietSpeaker, clock_at, solve_by_hints, type_word }
import ../sound/speaker { Speaker }

with test_tabs, Speaker = QuietSpeaker {}

// The result that Share copies, once it's known that the only other line is this page's address.
fn shared(tab: BrowserTab) -> Text {
  tab.click("Share")
  [result, address] = (tab.copied() else "").lines() else panic("that isn't two lines")
  expect address.starts_with("http") and address.split('/').list()[3..] == [tab.address()[1..]]
  result
}

test "a day can be shared once it has a find, and no other rack can" {
  tab = open_tab("/?day=2027-03-01")
  type_word(tab, "gif")
  expect not tab.is_visible("Share")
  type_word(tab, "t")
  expect shared(tab) == "Two Words From Every Chime 57: 1/1 pairs, no hints, streak 1"
  expect tab.is_visible("Copied")
  wait(2s)
  expect tab.is_visible("Share")
  tab.visit("/?rack=1")
  type_word(tab, "cat")
  expect tab.is_visible("Next rack") and not tab.is_visible("Share")
}

test "a result has the run that ends on its day, or says that it was late" {
  set_time_limit(120s)
  tab = open_tab("/")
  for index, word in ["gift", "hymn", "sheep"] {
    tab.visit("/?day=2027-03-0{index + 1}")
    type_word(tab, word)
    wait(24h)
  }

  wait(24h)
  tab.visit("/?day=2027-03-04")
  type_word(tab, "torch")
  expect shared(tab) == "Two Words From Every Chime 60: 1/1 pairs, no hints, played late"
  tab.visit("/?day=2027-03-02")
  expect shared(tab) == "Two Words From Every Chime 58: 1/1 pairs, no hints, streak 2"
}

test "a second pair, found by hints on the next day, only adds to the count of pairs"
    with Clock = clock_at("2027-03-07T23:00:00Z") {
  tab = open_tab("/?day=2027-03-07")
  type_word(tab, "lord")
  expect shared(tab) == "Two Words From Every Chime 63: 1/3 pairs, no hints, streak 1"
  wait(2h)
  tab.click("Clear")
  solve_by_hints(tab)
  expect shared(tab) == "Two Words From Every Chime 63: 2/3 pairs, no hints, streak 1"
  tab.click("Calendar")
  expect tab.is_visible("Sunday 7 March 2027, solved on time without a hint, 2 of 3 pairs")
}

test "neither Clear nor a reload forgets a hint, which costs the star but not the streak" {
  tab = open_tab("/?day=2027-03-01")
  for button in ["Hint", "Hint", "Clear"] { tab.click(button) }
  tab.reload()
  type_word(tab, "wrap")
  expect shared(tab) == "Two Words From Every Chime 57: 1/1 pairs, 2 hints, streak 1"
  tab.click("Calendar")
  expect tab.is_visible("Monday 1 March 2027, solved on time, 1 of 1 pair")
  expect tab.texts(css(".streak")) == ["1"] and tab.count(css(".day .star")) == 0
}

test "the hint that solves a rack is counted" {
  tab = open_tab("/?day=2027-03-01")
  type_word(tab, "gif")
  tab.click("Hint")
  expect shared(tab) == "Two Words From Every Chime 57: 1/1 pairs, 1 hint, streak 1"
}
