import test_tabs { BrowserTab, css, open_blank_tab, open_tab, wait }
import ./helpers { QuietSpeaker, readings, type_word }
import ./sound/speaker { Speaker }

with test_tabs, Speaker = QuietSpeaker {}

type Device = desktop | phone

fn Device.solve(self, address: Str) -> BrowserTab {
  tab = open_blank_tab()
  if self == :phone {
    tab.add_touch_screen()
    tab.resize(390, 844)
  }

  tab.visit(address)
  type_word(tab, "cat")
  tab
}

// Presses whatever is at this place in the window.
fn Device.press(self, tab: BrowserTab, x: F64, y: F64) {
  if self == :phone {
    tab.finger_down(css(".app"), x, y)
    tab.finger_up()
  } else {
    tab.point_at(css(".app"), x, y)
    tab.pointer_down()
    tab.pointer_up()
  }
}

// Presses the left end of the way on, and then the same spot again, where Hint now is.
fn Device.press_twice(self, tab: BrowserTab, label: Str, gap: Duration) {
  button = tab.bounding_box(label)
  (x, y) = (button.x + 15.0, button.y + button.height / 2.0)
  @press(tab, x, y)
  wait(gap)
  hint = tab.bounding_box("Hint")
  expect hint.x < x < hint.x + hint.width and hint.y < y < hint.y + hint.height
  @press(tab, x, y)
}

test "a second press on Next rack takes no hint, and costs no star" {
  device = each(Device.desktop, Device.phone)
  tab = device.solve("/?rack=1")
  device.press_twice(tab, "Next rack", 600ms)
  expect tab.is_visible("Rack 2 · The Courtyard") and readings(tab) == "··· ···"
  type_word(tab, "wet")
  tab.click("Racks")
  expect tab.is_visible("Rack 2, solved without a hint")
}

test "nor does one on Cast another" {
  device = each(Device.desktop, Device.phone)
  tab = device.solve("/?bells=nssjba&decoy=false")
  saved = tab.stored(:local, "progress")
  device.press_twice(tab, "Cast another", 600ms)
  expect not tab.address().contains("nssjba") and readings(tab) == "··· ···"
  expect tab.stored(:local, "progress") == saved
}

test "a press there after the second is over is a hint like any other" {
  (device, gap) = each((Device.desktop, 2s), (Device.phone, 1100ms))
  tab = device.solve("/?rack=1")
  device.press_twice(tab, "Next rack", gap)
  expect readings(tab) == "W·· D··"
  type_word(tab, "et")
  tab.click("Racks")
  expect tab.is_visible("Rack 2, solved")
}

test "a hint that's asked for at another spot, or by a key, is given at once" {
  tab = Device.desktop.solve("/?rack=1")
  tab.click("Next rack")
  match each("pointer", "enter", "?") {
    "pointer" => tab.click("Hint")
    "enter" => tab.press_in("Hint", "enter")
    else => tab.press("?")
  }

  expect readings(tab) == "W·· D··"
}

test "so is one that's clicked just after a key has opened the rack" {
  tab = Device.desktop.solve("/?rack=1")
  tab.press_in("Next rack", "enter")
  wait(600ms)
  tab.click("Hint")
  expect readings(tab) == "W·· D··"
}
