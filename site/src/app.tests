import test_tabs { css, open_tab, wait }
import ./helpers { QuietSpeaker, advice, readings, spell, status }
import ./sound/speaker { Speaker }

with test_tabs, Speaker = QuietSpeaker {}

test "the first rack opens with its bells on the mat" {
  tab = open_tab("/")
  expect tab.texts(css("h2")) == ["Two pets"]
  expect tab.count(css(".bell")) == 3 and tab.count(css(".hung")) == 0
  expect readings(tab) == "··· ···"
  expect status(tab) == "Spell one word in gold, and another in jade."
  expect advice(tab) == "Tap a bell to hang it, or drag it to any hook."
  expect tab.is_disabled("Clear")
}

test "a tap hangs a bell, and another swaps its letters, on the bell and in the readings" {
  tab = open_tab("/")
  tab.click("Hang C and D")
  expect readings(tab) == "C·· D··" and tab.texts(css(".hung .letter.at-middle")) == ["C"]
  tab.click("Turn C and D on hook 1")
  expect readings(tab) == "D·· C··" and tab.texts(css(".hung .letter.at-middle")) == ["D"]
  expect tab.texts(css(".hung .letter.at-edge")) == ["C"]
}

test "the README's first rack is solved as it says" {
  tab = open_tab("/?rack=1")
  for bell in ["C and D", "A and O", "G and T"] { tab.click("Hang {bell}") }
  expect readings(tab) == "CAG DOT"
  wait(1s)
  tab.click("Turn G and T on hook 3")
  expect status(tab) == "CAT and DOG ring true." and tab.is_visible("Next rack")
}

test "a bell goes to the hook that was chosen, and the one after it to the first that's free" {
  tab = open_tab("/")
  tab.click("Use hook 3 next")
  expect tab.name_of(css(".vacancy[aria-pressed=true]")) == "Use hook 3 next"
  tab.click("Hang G and T")
  expect tab.name_of(css(".vacancy[aria-pressed=true]")) == "Use hook 1 next"
  tab.click("Hang A and O")
  expect readings(tab) == "A·G O·T"
}

test "bells come down one at a time, or all at once" {
  tab = open_tab("/")
  spell(tab, "CAG", "DOT")
  tab.click("Take down the bell on hook 2")
  expect readings(tab) == "C·G D·T"
  tab.click("Clear")
  expect readings(tab) == "··· ···"
}

test "a full row is told which of its readings are words" {
  (middle, edge, expected, verdicts) = each(
    ("ACG", "ODT", "Neither ACG nor ODT is in the word list.", "not listed, not listed"),
    ("DOT", "CAG", "DOT is a word, but CAG isn't in the list.", "a word, not listed"),
    ("CAG", "DOT", "DOT is a word, but CAG isn't in the list.", "not listed, a word"),
    ("CAT", "DOG", "CAT and DOG ring true.", "a word, a word"),
    ("DOG", "CAT", "DOG and CAT ring true.", "a word, a word"),
  )
  tab = open_tab("/")
  spell(tab, middle, edge)
  expect status(tab) == expected
  expect tab.texts(css(".verdict")).join(", ") == verdicts
  expect tab.texts(css(".word .verdict")) == tab.texts(css(".verdict", text: "a word"))
}

test "a pair that the rack wasn't cast from is accepted too" {
  tab = open_tab("/?rack=4")
  spell(tab, "WORD", "CALM")
  expect status(tab) == "WORD and CALM ring true."
}

test "the decoy isn't pointed out until the rack is solved without it" {
  tab = open_tab("/?rack=13")
  expect tab.count(css(".bell")) == 4 and tab.count(css(".hook")) == 3
  spell(tab, "OL", "NE")
  expect not tab.is_visible("decoy")
  spell(tab, "D", "W")
  expect tab.texts(css(".bell:not(.hung) .tag")) == ["decoy"]
}

test "How to play explains the daily rack, and that the clock is trusted" {
  tab = open_tab("/")
  tab.click("How to play")
  expect tab.is_visible("The daily rack")
  expect tab.has_text(css("dialog"), "The page trusts the device's clock.")
}

test "nothing that's pressed at random breaks the page" {
  set_time_limit(120s)
  tab = open_tab(each("/", "/?rack=13", "/?day=2027-02-28"))
  tab.run_random_steps(60)
}
