import test_tabs { BrowserTab, css, open_tab, role, wait }
import ./helpers { QuietSpeaker, both, cat, dog, pitches, press_keys, readings, status, type_word }
import ./links
import ./rules/levels
import ./rules/pair { Pair }
import ./sound/speaker { Speaker }

with test_tabs, Speaker = QuietSpeaker {}

// Presses each key in turn, and returns the readings.
fn after(tab: BrowserTab, keys: Str) -> Text {
  press_keys(tab, keys)
  readings(tab)
}

test "typing a word hangs its bells, turning those that need it" {
  tab = open_tab("/")
  expect after(tab, "d shift+o g") == "DOG CAT"
  expect status(tab) == "DOG and CAT ring true."
}

test "a letter that isn't on the mat does nothing, and nor does a browser's shortcut" {
  tab = open_tab("/")
  expect after(tab, "z c c d 1 ctrl+a alt+a meta+a") == "C·· D··"
}

test "a letter that's held down hangs only one bell" {
  tab = open_tab("/?rack=6")
  tab.key_down("o")
  tab.key_repeat("o")
  expect readings(tab) == "O··· I···"
}

test "the arrows move, turn and take down the bell that has the focus, and stop at the ends" {
  tab = open_tab("/")
  expect after(tab, "left up down a c") == "AC· OD·"
  expect after(tab, "left left") == "CA· DO·"
  expect after(tab, "right right right up") == "A·D O·C"
  expect after(tab, "down left up") == "A·· O··"
}

test "Backspace takes down the rightmost bell, and a question mark gives a hint" {
  tab = open_tab("/")
  expect after(tab, "backspace t o backspace") == "T·· G··"
  expect after(tab, "?") == "C·· D··"
}

test "keys leave the bells alone while the guide is open" {
  tab = open_tab("/")
  tab.click("How to play")
  expect tab.texts(css("dialog .letter.at-middle")) == ["S", "U", "N"]
  expect tab.texts(css("dialog .letter.at-edge")) == ["I", "C", "E"]
  expect after(tab, "c ? escape") == "··· ···" and tab.count(role(:dialog)) == 0
  expect after(tab, "c") == "C·· D··"
}

test "a question mark leaves a solved row alone, though the rack hides another pair" {
  tab = open_tab("/?rack=4")
  expect after(tab, "w a r m") == "WARM COLD"
  expect after(tab, "?") == "WARM COLD"
  expect after(tab, "backspace ?") == "WOR· CAL·"
}

test "a question mark that's held down gives only one hint" {
  tab = open_tab("/")
  tab.key_down("?")
  for _ in 0..2 { tab.key_repeat("?") }
  expect readings(tab) == "C·· D··"
}

test "a held key makes its move once, unless it's one that goes along the row" {
  key = commands[each(0..commands.size)].keys
  repeats = each(1, 2)
  (held, pressed) = (open_tab("/?rack=10"), open_tab("/?rack=10", browser: "other"))
  expect after(held, "b r e") == "BRE·· HON··" and after(pressed, "b r e") == "BRE·· HON··"

  held.key_down(key)
  pressed.press(key)
  for _ in 0..repeats {
    held.key_repeat(key)
    if key is "left" | "right" | "backspace" { pressed.press(key) }
  }

  expect readings(held) == readings(pressed)
}

test "typing a clued word solves its rack, though a letter's first bell is the wrong one" {
  (number, keys, expected) = each(
    (9, "o c e a n", "OCEAN RIVER"),
    (14, "g o l d", "GOLD JADE"),
    (24, "r h y t h m", "RHYTHM MELODY"),
  )
  expect after(open_tab("/?rack={number}"), keys) == expected
}

test "either clued word rings the clue's pair on every numbered rack, and wins its star" {
  set_time_limit(120s)
  is_turned = each(false, true)
  tab = open_tab("/")
  for level in levels.all {
    answer = level.puzzle.rack.answer
    Pair { middle, edge } = if is_turned { answer.turned() } else { answer }
    tab.visit("/?rack={level.number}")
    type_word(tab, middle)
    expect readings(tab) == "{middle} {edge}".upper_ascii()
  }

  tab.click("Racks")
  expect tab.count(css("a[aria-label$='solved without a hint']")) == 24
}

test "a letter does nothing if the hooks need every bell that bears it" {
  tab = open_tab("/?rack=8")
  expect after(tab, "l i m") == "LIM· SAL·"
  expect after(tab, "s") == "LIM· SAL·"
  expect after(tab, "e") == "LIME SALT"
}

test "a decoy that was typed hangs there until the last letter" {
  tab = open_tab("/?rack=14")
  expect after(tab, "g o l") == "GOL· JCD·" and tab.is_visible("Turn O and C on hook 2")
  expect after(tab, "d") == "GOLD JADE" and tab.is_visible("Hang O and C")
  expect tab.is_focused("Turn D and E on hook 4")
}

test "a bell that the player hung is never exchanged, even to solve the rack" {
  tab = open_tab("/?rack=14")
  tab.press("g")
  tab.press_in("Hang C and O", "enter")
  tab.press_in("Turn C and O on hook 2", "enter")
  expect after(tab, "l d") == "GOLD JCDE" and not status(tab).ends_with("ring true.")
}

test "nor is a typed one that has since been turned, moved, or pushed aside by another" {
  keys = each("g o up up l d", "g o right left l d", "g o l left right d")
  expect after(open_tab("/?rack=14"), keys) == "GOLD JCDE"
}

test "a word that has two partners gets the one that the rack was cast from" {
  edge = each("wrap", "warp")
  tab = open_tab("{links.address_of(Pair { middle: "moon", edge }, "", :no_decoy)}")
  expect after(tab, "m o o n") == "MOON {edge.upper_ascii()}"
}

test "Enter and Space after a typed word leave it and its tune alone, and Up still turns the bell" {
  tab = open_tab("/?rack=1")
  expect after(tab, "c a t enter space") == "CAT DOG"
  wait(1m)
  expect pitches()[3..] == cat + dog + both
  expect after(tab, "up") == "CAG DOT"
}

test "they leave half a word alone too, and turn a bell that Tab has reached" {
  key = each("enter", "space")
  tab = open_tab("/?rack=1")
  expect after(tab, "c a {key}") == "CA· DO·"
  expect after(tab, "t tab") == "CAT DOG" and tab.is_focused("Turn A and O on hook 2")
  expect after(tab, key) == "COT DAG"
}

test "they turn the typed bell itself once it's clicked, or Tab has come back to it" {
  key = each("enter", "space")
  tab = open_tab("/?rack=1")
  expect after(tab, "c a tab shift+tab {key}") == "CO· DA·"
  expect after(tab, "t {key}") == "COT DAG"
  wait(1s)
  tab.click("Turn T and G on hook 3")
  expect readings(tab) == "COG DAT"
  expect after(tab, key) == "COT DAG"
}

test "they still press the other buttons after a typed letter" {
  tab = open_tab("/?rack=1")
  tab.press("c")
  tab.press_in("Hint", each("enter", "space"))
  expect readings(tab) == "CA· DO·"
}
