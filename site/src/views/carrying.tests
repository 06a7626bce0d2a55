import test_tabs { BrowserTab, css, open_blank_tab, open_tab, wait }
import ../helpers { readings, spell }

with test_tabs

fn hook(number: Int) -> Text { css(".hook:nth-child({number})") }

test "a bell that's dragged to a hook hangs there, and isn't turned by the drop" {
  tab = open_tab("/")
  tab.drag("Hang C and D", hook(3))
  expect readings(tab) == "··C ··D"
}

test "two hanging bells change places, and one from the mat pushes another off" {
  tab = open_tab("/")
  spell(tab, "CA", "DO")
  wait(1s)
  tab.drag("Turn C and D on hook 1", hook(2))
  expect readings(tab) == "AC· OD·"
  wait(1s)
  tab.drag("Hang G and T", hook(1))
  expect readings(tab) == "GC· TD·" and tab.is_visible("Hang A and O")
}

test "a bell comes down on the mat, and stays put if it's dropped anywhere else" {
  tab = open_tab("/")
  spell(tab, "C", "D")
  wait(1s)
  tab.drag("Turn C and D on hook 1", css("h1"))
  wait(1s)
  tab.drag("Hang A and O", css("h1"))
  expect readings(tab) == "C·· D··"
  wait(1s)
  tab.drag("Turn C and D on hook 1", css(".mat"))
  expect readings(tab) == "··· ···"
}

test "putting the decoy back on the mat doesn't interrupt the finale" {
  tab = open_tab("/?rack=13")
  spell(tab, "OLD", "NEW")
  wait(3s)
  expect tab.texts(css(".now")) == ["edge"]
  tab.drag(css(".left-over"), css(".mat"))
  expect tab.texts(css(".now")) == ["edge"]
}

test "Escape calls off a drag" {
  tab = open_tab("/")
  tab.hover("Hang C and D")
  tab.pointer_down()
  tab.hover(hook(2))
  expect tab.count(css(".carried")) == 1 and tab.count(css(".hook:nth-child(2).target")) == 1
  tab.press("escape")
  tab.pointer_up()
  expect readings(tab) == "··· ···" and tab.count(css(".carried, .target")) == 0
}

test "a finger can drag, and a touch that's interrupted moves nothing" {
  tab = open_blank_tab()
  tab.add_touch_screen()
  tab.resize(390, 800)
  tab.visit("/")
  tab.finger_down("Hang C and D", 30.0, 60.0)
  tab.finger_move(hook(2), 30.0, 60.0)
  tab.cancel_touch()
  expect readings(tab) == "··· ···" and tab.count(css(".carried")) == 0
  wait(1s)
  tab.finger_down("Hang C and D", 30.0, 60.0)
  tab.finger_move(hook(2), 30.0, 60.0)
  tab.finger_up()
  expect readings(tab) == "·C· ·D·"
  wait(1s)
  tab.tap("Turn C and D on hook 2")
  expect readings(tab) == "·D· ·C·"
}

// A place in the window.
data Spot { x: F64, y: F64 }

fn center_of(tab: BrowserTab, target: Str) -> Spot {
  box = tab.bounding_box(target)
  Spot { x: box.x + box.width / 2.0, y: box.y + box.height / 2.0 }
}

fn move_to(tab: BrowserTab, spot: Spot) {
  page = tab.bounding_box(css(".app"))
  tab.point_at(css(".app"), spot.x - page.x, spot.y - page.y)
}

test "the last hook reaches half its width further, for a drag that overshoots" {
  (widths_past, expected) = each((0.25, "··C ··D"), (0.75, "··· ···"))
  tab = open_tab("/?rack=1")
  tab.resize(1280, 800)
  last = tab.bounding_box(hook(3))
  tab.hover("Hang C and D")
  tab.pointer_down()
  move_to(tab, Spot { x: last.x + (1.0 + widths_past) * last.width, y: last.y + last.height / 2.0 })
  expect tab.count(css(".carried")) == 1
  tab.pointer_up()
  expect readings(tab) == expected and tab.count(css(".carried")) == 0
}

test "a bell that's dropped on a reading hangs on the hook above" {
  tab = open_tab("/?rack=1")
  tab.resize(1280, 800)
  tab.hover("Hang C and D")
  tab.pointer_down()
  move_to(tab, center_of(tab, css(".edge .tile:nth-child(2)")))
  tab.pointer_up()
  expect readings(tab) == "·C· ·D·"
}

// Picks the bell up by its center, moves it up 50 pixels, and returns where the pointer is.
fn pick_up(tab: BrowserTab, bell: Str) -> Spot {
  start = center_of(tab, bell)
  move_to(tab, start)
  tab.pointer_down()
  pointer = Spot { ..start, y: start.y - 50.0 }
  move_to(tab, pointer)
  pointer
}

fn expect_bell_at(tab: BrowserTab, pointer: Spot) {
  wait(50ms)
  bell = center_of(tab, css(".carried"))
  expect (bell.x - pointer.x).hypot(bell.y - pointer.y) <= 5.0
}

fn open_scrolled_rack() -> BrowserTab {
  tab = open_tab("/?rack=24")
  tab.resize(844, 390)
  tab.scroll_by(css("h2"), 0.0, 157.0)
  wait(1s)
  expect tab.bounding_box(css(".app")).y == -157.0
  tab
}

test "a dragged bell stays under the pointer when the wheel scrolls the page" {
  tab = open_scrolled_rack()
  pointer = pick_up(tab, "Hang L and Y")
  tab.scroll_by(css(".carried"), 0.0, -157.0)
  expect_bell_at(tab, pointer)
  expect tab.bounding_box(css(".app")).y == 0.0

  over_hook = center_of(tab, hook(2))
  move_to(tab, over_hook)
  expect_bell_at(tab, over_hook)
  tab.pointer_up()
  expect readings(tab) == "·L···· ·Y····"
}

// What can move the page or the bell's own place while the pointer is still.
type Upset = wheel_up | wheel_down | resize | typing

fn Upset.happen(self, tab: BrowserTab) {
  match self {
    :wheel_up => tab.scroll_by(css(".carried"), 0.0, -120.0)
    :wheel_down => tab.scroll_by(css(".carried"), 0.0, 60.0)
    :resize => tab.resize(900, 600)
    :typing => tab.press("l")
  }
}

// The hook whose column the pointer is in, unless that's down on the mat.
fn hook_under(tab: BrowserTab, pointer: Spot) -> Int? {
  if pointer.y >= tab.bounding_box(css(".mat")).y { return none }
  tab.bounding_boxes(css(".hook")).find_where(box => box.x <= pointer.x < box.x + box.width)
}

test "whatever moves beneath a held bell, it stays in hand and lands on the hook that's lit" {
  set_time_limit(120s)
  upsets = [Upset.all[each(0..Upset.all.size)], Upset.all[each(0..Upset.all.size)]]
  tab = open_scrolled_rack()
  pointer = Spot { x: center_of(tab, hook(4)).x, y: pick_up(tab, "Hang L and Y").y + 50.0 }
  move_to(tab, pointer)
  for upset in upsets {
    upset.happen(tab)
    expect_bell_at(tab, pointer)
    lit = [1, 2, 3, 4, 5, 6].find_where(
      number => tab.count(css(".hook:nth-child({number}).target")) == 1
    )
    expect lit == hook_under(tab, pointer)
  }

  landing = hook_under(tab, pointer)
  tab.pointer_up()
  expect tab.texts(css(".middle .tile")).find("L") == landing
}
