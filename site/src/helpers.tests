// What the page's tests share.
import clock { FakeClock }
import test_tabs { BoundingBox, BrowserTab, css, role }
import time
import ./sound/speaker { Speaker }
import ./sound/tuning { Note }

pub data QuietSpeaker {}

pub QuietSpeaker is Speaker {
  fn play(self, _note: Note, _pan: F64) {}

  fn silence(self) {}
}

// Without this, a test starts on Monday 1 March 2027, just after 09:00 UTC.
pub fn clock_at(written: Str) -> FakeClock {
  FakeClock { ms: (time.parse(written) else panic("that's no time")).ms() }
}

// The pitch of each note that has been played, in semitones above the tonic.
pub fn pitches() -> List<Int> { Speaker.play.calls.map(call => call.args.note.pitch) }

// In the first rack, the bells' middles and edges are these many semitones above the tonic.
//   G and T: 0 and 4      A and O: 4 and 7      C and D: 9 and 12
// So these are the three parts of its finale.
pub const cat: List<Int> = [9, 4, 0]
pub const dog: List<Int> = [12, 7, 4]
pub const both: List<Int> = [9, 12, 4, 7, 0, 4]

// BREAD and HONEY, with the chosen decoy JM. Links that people have shared depend on this.
pub const link_with_jm = "/?bells=mjdgqbpvtu-ue&decoy=true&clue="

// Both readings as they show, such as "CA· DO·".
pub fn readings(tab: BrowserTab) -> Text {
  "{tab.texts(css(".middle .tile")).join("")} {tab.texts(css(".edge .tile")).join("")}"
}

// The letters of each bell on the mat, from left to right, such as "AO" with A in the middle.
pub fn loose_bells(tab: BrowserTab) -> List<Text> {
  var faces = List<Text>()
  for id in 0..tab.count(css(".bell")) {
    label = tab.attribute(css("#bell-{id}"), "aria-label") else panic("a bell has no label")
    if label.strip_prefix("Hang ") is some(name) { faces.push(name.replace(" and ", "")) }
  }

  faces
}

// The bell that's seen to hang on this hook, counting from 0.
pub fn bell_on_show(tab: BrowserTab, hook: Int) -> Int? {
  for id in 0..tab.count(css(".bell")) {
    if tab.count(css("#bell-{id}[aria-label$='hook {hook + 1}']")) == 1 { return id }
  }

  none
}

// None covers another, since each is wholly to the right of every earlier one, or wholly below it.
pub fn expect_apart_in_order(boxes: [BoundingBox]) {
  for index, box in boxes {
    for earlier in boxes[..index] {
      expect earlier.x + earlier.width <= box.x or earlier.y + earlier.height <= box.y
    }
  }
}

pub fn status(tab: BrowserTab) -> Text { tab.texts(css(".status-line")).join(" ") }

pub fn advice(tab: BrowserTab) -> Text { tab.texts(css(".advice")).join(" ") }

// The keys are named as in "c a left shift+tab".
pub fn press_keys(tab: BrowserTab, keys: Str) {
  for key in keys.words() { tab.press(key) }
}

pub fn type_word(tab: BrowserTab, word: Str) {
  for letter in word.chars { tab.press("{letter}") }
}

pub fn solve_by_hints(tab: BrowserTab) {
  for _ in 0..tab.count(css(".hook")) { tab.click("Hint") }
  expect status(tab).ends_with("ring true.")
}

// Fills the next hooks so that they give these capital letters. It presses the bells by the
// keyboard, since a pointer on a bell moves a test to Chromium, which is much slower.
pub fn spell(tab: BrowserTab, middle: Str, edge: Str) {
  for i in 0..middle.size {
    (one, other) = (Char(middle[i]), Char(edge[i]))
    if tab.count(role(:button, "Hang {one} and {other}")) > 0 {
      tab.press_in("Hang {one} and {other}", "enter")
    } else {
      tab.press_in("Hang {other} and {one}", "enter")
      tab.press_in(css(".bell[aria-label^='Turn {other} and {one}']"), "enter")
    }
  }
}
