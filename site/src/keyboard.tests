import test_tabs { BrowserTab, css, open_tab, role }
import ./helpers { QuietSpeaker, readings, status }
import ./sound/speaker { Speaker }

with test_tabs, Speaker = QuietSpeaker {}

// Presses each key in turn, and returns the readings.
fn after(tab: BrowserTab, keys: Str) -> Text {
  for key in keys.words() { tab.press(key) }
  readings(tab)
}

test "typing a word hangs its bells, turning those that need it" {
  tab = open_tab("/")
  expect after(tab, "d shift+o g") == "DOG CAT"
  expect status(tab) == "DOG and CAT ring true."
}

test "a letter that isn't on the mat does nothing, and nor does a browser's shortcut" {
  tab = open_tab("/")
  expect after(tab, "z c c d 1 ctrl+a alt+a meta+a") == "C·· D··"
}

test "a letter that's held down hangs only one bell" {
  tab = open_tab("/?rack=6")
  tab.key_down("o")
  tab.key_repeat("o")
  expect readings(tab) == "O··· I···"
}

test "the arrows move, turn and take down the bell that has the focus, and stop at the ends" {
  tab = open_tab("/")
  expect after(tab, "left up down a c") == "AC· OD·"
  expect after(tab, "left left") == "CA· DO·"
  expect after(tab, "right right right up") == "A·D O·C"
  expect after(tab, "down left up") == "A·· O··"
}

test "Backspace takes down the rightmost bell, and a question mark gives a hint" {
  tab = open_tab("/")
  expect after(tab, "backspace t o backspace") == "T·· G··"
  expect after(tab, "?") == "C·· D··"
}

test "keys leave the bells alone while the guide is open" {
  tab = open_tab("/")
  tab.click("How to play")
  expect tab.texts(css("dialog .letter.at-middle")) == ["S", "U", "N"]
  expect tab.texts(css("dialog .letter.at-edge")) == ["I", "C", "E"]
  expect after(tab, "c ? escape") == "··· ···" and tab.count(role(:dialog)) == 0
  expect after(tab, "c") == "C·· D··"
}

test "a question mark leaves a solved row alone, though the rack hides another pair" {
  tab = open_tab("/?rack=4")
  expect after(tab, "w a r m") == "WARM COLD"
  expect after(tab, "?") == "WARM COLD"
  expect after(tab, "backspace ?") == "WOR· CAL·"
}

test "a question mark that's held down gives only one hint" {
  tab = open_tab("/")
  tab.key_down("?")
  for _ in 0..2 { tab.key_repeat("?") }
  expect readings(tab) == "C·· D··"
}

test "a held key makes its move once, unless it's one that goes along the row" {
  key = commands[each(0..commands.size)].keys
  repeats = each(1, 2)
  (held, pressed) = (open_tab("/?rack=10"), open_tab("/?rack=10", browser: "other"))
  expect after(held, "b r e") == "BRE·· HON··" and after(pressed, "b r e") == "BRE·· HON··"

  held.key_down(key)
  pressed.press(key)
  for _ in 0..repeats {
    held.key_repeat(key)
    if key is "left" | "right" | "backspace" { pressed.press(key) }
  }

  expect readings(held) == readings(pressed)
}

test "typing a clued word solves its rack, though a letter's first bell is the wrong one" {
  (number, keys, expected) = each(
    (9, "o c e a n", "OCEAN RIVER"),
    (14, "g o l d", "GOLD JADE"),
    (24, "r h y t h m", "RHYTHM MELODY"),
  )
  expect after(open_tab("/?rack={number}"), keys) == expected
}
