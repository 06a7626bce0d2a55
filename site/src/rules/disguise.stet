// Writes a rack's two words into a link, and any decoy that its maker chose, so that they can't be
// read at a glance. It's no secret.
import ./bell { Bell }
import ./pair { Pair }
import ./words

pub fn hide(answer: Pair) -> Text { shifted(answer.middle + answer.edge, 1) }

// What comes back still has to be checked against the word list.
pub fn recover(code: Str) -> Pair? {
  if code.size % 2 != 0 or not code.bytes.all(byte => byte is 'a'..='z') { return none }
  letters = shifted(code, -1)
  Pair { middle: letters[..code.size / 2], edge: letters[code.size / 2..] }
}

pub fn hide_decoy(decoy: Bell) -> Text { shifted(decoy.letters(), 1) }

// What comes back still has to be checked against the rack.
pub fn recover_decoy(code: Str) -> Bell? {
  if not words.is_all_letters(code) { return none }
  bell.parse(shifted(code, -1))
}

// Moves each letter along the alphabet, by a distance that differs from one position to the next.
fn shifted(letters: Str, direction: Int) -> Text {
  var moved = ""
  for position, letter in letters.bytes {
    distance = direction * (7 * position + 11)
    moved.push('a' + u8((Int(letter - 'a') + distance).floor_mod(26)))
  }

  moved
}
