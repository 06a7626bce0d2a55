import test_tabs { css, open_tab, wait }
import ./helpers { QuietSpeaker, advice, pitches, press_keys, readings, spell, status, type_word }
import ./sound/speaker { Speaker }

with test_tabs, Speaker = QuietSpeaker {}

test "solving a rack leads to the next, which starts afresh and in silence" {
  tab = open_tab("/")
  expect not tab.is_visible("Next rack")
  spell(tab, "CAT", "DOG")
  expect advice(tab) == "These bells hide no more pairs."
  wait(1s)
  tab.click("Next rack")
  heard = pitches().size
  wait(1m)
  expect tab.is_visible("Rack 2 · The Courtyard") and readings(tab) == "··· ···"
  expect pitches().size == heard and tab.texts(css(".finds li")) == []
  tab.back()
  expect tab.is_visible("Rack 1 · The Courtyard")
}

test "the page opens at the first rack that's unsolved" {
  tab = open_tab("/")
  spell(tab, "CAT", "DOG")
  tab.visit(each("/", "/?rack=0", "/?rack=99"))
  expect tab.is_visible("Rack 2 · The Courtyard")
}

test "each pair is listed once, with a mark for each that's still hidden" {
  tab = open_tab("/?rack=8")
  spell(tab, "LAST", "MILE")
  expect advice(tab) == "These bells hide 4 more pairs, if you care to look."
  for (middle, edge) in [("MILE", "LAST"), ("SALT", "LIME")] {
    tab.click("Clear")
    spell(tab, middle, edge)
  }

  tab.reload()
  expect tab.texts(css(".finds li")) == ["LAST / MILE", "SALT / LIME", "?", "?", "?"]
}

test "hints solve a rack a bell at a time, and then lead to its other pair" {
  tab = open_tab("/?rack=4")
  tab.click("Hint")
  expect readings(tab) == "W··· C···"
  for _ in 0..3 { tab.click("Hint") }
  expect status(tab) == "WARM and COLD ring true." and not tab.is_visible("Hint")
  expect advice(tab) == "These bells hide 1 more pair, if you care to look."
  tab.click("Clear")
  for _ in 0..4 { tab.click("Hint") }
  expect tab.texts(css(".finds li")).size == 2 and advice(tab) == "These bells hide no more pairs."
}

test "a hint puts another bell right rather than finish a found pair, while one is hidden" {
  tab = open_tab("/?rack=6")
  type_word(tab, "moon")
  tab.click("Take down the bell on hook 1")
  tab.click("Hint")
  expect readings(tab) == "·ONO ·IED"
  tab.click("Hint")
  expect readings(tab) == "MONO TIED"
  expect tab.texts(css(".finds li")) == ["MOON / TIDE", "MONO / TIED"]
  tab.click("Take down the bell on hook 1")
  tab.click("Hint")
  expect readings(tab) == "MONO TIED"
}

test "a hint goes on if each single bell would finish a found pair" {
  tab = open_tab("/?rack=8")
  for index, word in ["lilt", "last", "list", "salt"] {
    if index > 0 { tab.click("Clear") }
    type_word(tab, word)
  }

  tab.click("Turn S and L on hook 1")
  tab.press("right")
  expect readings(tab) == "ALLT ISME" and tab.count(css(".unfound")) == 1
  tab.click("Hint")
  expect readings(tab) == "SILT LAME"
  expect tab.count(css(".finds li")) == 5 and tab.count(css(".unfound")) == 0
}

test "with every hook taken, the bell that's left only rings, and the page says what to do" {
  tab = open_tab("/?rack=13")
  expect advice(tab) == "One of these bells doesn't belong, and will stay on the mat."
  spell(tab, "OLS", "NEW")
  tab.press_in("Hang D and W", "enter")
  expect readings(tab) == "OLS NEW" and pitches().size > 3
  expect advice(tab) == "To try the bell that's left, drag it onto another, or take one down."
}

test "a hint costs the star even if it's the move that solves the rack" {
  tab = open_tab("/")
  spell(tab, "CA", "DO")
  tab.click("Hint")
  tab.click("Racks")
  expect tab.is_visible("Rack 1, solved")
}

test "once a hint has filled the chosen hook, the next bell goes to a free one" {
  tab = open_tab("/")
  tab.click("Use hook 1 next")
  tab.click("Hint")
  spell(tab, "A", "O")
  expect readings(tab) == "CA· DO·"
}

test "two tabs keep each other's finds" {
  (one, other) = (open_tab("/?rack=4"), open_tab("/?rack=4"))
  spell(one, "WARM", "COLD")
  spell(other, "CALM", "WORD")
  expect one.texts(css(".finds li")) == ["WARM / COLD", "CALM / WORD"]
}

test "a rack can be solved when the saved progress is damaged, or can't be saved" {
  tab = open_tab("/")
  tab.store(:local, "progress", "[1, 2")
  tab.reload()
  tab.set_storage_full(each(true, false))
  spell(tab, "CAT", "DOG")
  expect status(tab) == "CAT and DOG ring true." and tab.is_visible("Next rack")
}

test "hints still help on a rack whose pairs have all been found" {
  tab = open_tab("/")
  spell(tab, "CAT", "DOG")
  tab.click("Clear")
  tab.click("Hint")
  expect readings(tab) == "C·· D··"
}

test "a hook that a hint has filled is no longer chosen when it's free again" {
  tab = open_tab("/")
  tab.click("Use hook 2 next")
  press_keys(tab, "? ? backspace backspace c a t")
  expect readings(tab) == "CAT DOG"
}
