// Tells a second press on whatever opened a rack from a press that's meant for the rack's Hint.
import browser

const longest_gap_ms = 1000.0

// A finger never comes down on quite the same pixel twice.
const widest_slip = 20.0

// Only the browser's own event has the spot on the screen. The spot in the window won't do, since a
// new rack scrolls to its top, which moves a view that's zoomed in.
pub type Press { time_ms: F64, spot: browser.MouseEvent }

var opening: Press? = none
var down_since_ms: F64? = none

// This is for the link and the button in views/openers.stet.
pub fn note_opening(click: PointerEvent) { @opening = press_of(click, click.time_stamp) }

pub fn begin(event: PointerEvent) { @down_since_ms = event.time_stamp }

// Returns the press that this click ends, timed from when the pointer went down.
pub fn finish(click: PointerEvent) -> Press? {
  press_of(click, @down_since_ms.take() else click.time_stamp)
}

// Whether the press is a second one on whatever opened the rack.
pub fn is_repeat(press: Press) -> Bool {
  match @opening {
    some(first) => repeats_press(press, first)
    none => repeats_outside_link(press)
  }
}

fn repeats_press(second: Press, first: Press) -> Bool {
  second.time_ms - first.time_ms <= longest_gap_ms
    and distance(first.spot, second.spot) <= widest_slip
}

// A link in another page was pressed when this one's clock began, at a spot that can't be known.
// Only the referrer says that there was one.
fn repeats_outside_link(press: Press) -> Bool {
  press.time_ms <= longest_gap_ms and not document.referrer.is_empty()
}

// A click that a key made isn't a press.
fn press_of(click: PointerEvent, time_ms: F64) -> Press? {
  if click.click_count == 0 { return none }
  spot = try browser.event_of(click.handle)?.as<browser.MouseEvent>()
  Press { time_ms, spot }
}

fn distance(one: browser.MouseEvent, other: browser.MouseEvent) -> F64 {
  (one.screen_x - other.screen_x).hypot(one.screen_y - other.screen_y)
}
