import test_tabs { css, open_tab, role }
import ../helpers { QuietSpeaker, readings, spell }
import ../sound/speaker { Speaker }

with test_tabs, Speaker = QuietSpeaker {}

test "the list shows which racks are solved, with the words that the player found" {
  tab = open_tab("/")
  spell(tab, "DOG", "CAT")
  tab.visit("/?rack=4")
  tab.click("Hint")
  tab.reload()
  spell(tab, "WORD", "CALM")
  tab.click("Racks")
  expect tab.has_text(css(".tally"), "2 of 24 solved.")
  expect tab.texts(css("a.solved .middle, a.solved .edge")) == ["dog", "cat", "word", "calm"]
  expect tab.is_visible("Rack 1, solved without a hint") and tab.is_visible("Rack 2, unsolved")
  expect tab.is_visible("Rack 4, solved") and tab.count(css(".count svg")) == 1
  expect tab.texts(css("[aria-current] .count")) == ["4"]
}

test "choosing a rack opens it, and choosing this one leaves its bells where they are" {
  tab = open_tab("/")
  spell(tab, "C", "D")
  tab.click("Racks")
  tab.click("Rack 1, unsolved")
  expect tab.count(role(:dialog)) == 0 and readings(tab) == "C·· D··"
  tab.click("Racks")
  tab.click("Rack 24, unsolved")
  expect tab.is_visible("Rack 24 · The Great Hall") and readings(tab) == "······ ······"
}
