import test_tabs { css, open_blank_tab, open_tab, wait }
import ../helpers { readings, spell }

with test_tabs

fn hook(number: Int) -> Text { css(".hook:nth-child({number})") }

test "a bell that's dragged to a hook hangs there, and isn't turned by the drop" {
  tab = open_tab("/")
  tab.drag("Hang C and D", hook(3))
  expect readings(tab) == "··C ··D"
}

test "two hanging bells change places, and one from the mat pushes another off" {
  tab = open_tab("/")
  spell(tab, "CA", "DO")
  wait(1s)
  tab.drag("Turn C and D on hook 1", hook(2))
  expect readings(tab) == "AC· OD·"
  wait(1s)
  tab.drag("Hang G and T", hook(1))
  expect readings(tab) == "GC· TD·" and tab.is_visible("Hang A and O")
}

test "a bell comes down on the mat, and stays put if it's dropped anywhere else" {
  tab = open_tab("/")
  spell(tab, "C", "D")
  wait(1s)
  tab.drag("Turn C and D on hook 1", css("h1"))
  wait(1s)
  tab.drag("Hang A and O", css("h1"))
  expect readings(tab) == "C·· D··"
  wait(1s)
  tab.drag("Turn C and D on hook 1", css(".mat"))
  expect readings(tab) == "··· ···"
}

test "putting the decoy back on the mat doesn't interrupt the finale" {
  tab = open_tab("/?rack=13")
  spell(tab, "OLD", "NEW")
  wait(3s)
  expect tab.texts(css(".now")) == ["edge"]
  tab.drag(css(".left-over"), css(".mat"))
  expect tab.texts(css(".now")) == ["edge"]
}

test "Escape calls off a drag" {
  tab = open_tab("/")
  tab.hover("Hang C and D")
  tab.pointer_down()
  tab.hover(hook(2))
  expect tab.count(css(".carried")) == 1 and tab.count(css(".hook:nth-child(2).target")) == 1
  tab.press("escape")
  tab.pointer_up()
  expect readings(tab) == "··· ···" and tab.count(css(".carried, .target")) == 0
}

test "a finger can drag, and a touch that's interrupted moves nothing" {
  tab = open_blank_tab()
  tab.add_touch_screen()
  tab.resize(390, 800)
  tab.visit("/")
  tab.finger_down("Hang C and D", 30.0, 60.0)
  tab.finger_move(hook(2), 30.0, 60.0)
  tab.cancel_touch()
  expect readings(tab) == "··· ···" and tab.count(css(".carried")) == 0
  wait(1s)
  tab.finger_down("Hang C and D", 30.0, 60.0)
  tab.finger_move(hook(2), 30.0, 60.0)
  tab.finger_up()
  expect readings(tab) == "·C· ·D·"
  wait(1s)
  tab.tap("Turn C and D on hook 2")
  expect readings(tab) == "·D· ·C·"
}
