// A bell has two places to strike, and a letter at each.
import ./words

pub table Zone | label: Str {
  middle       | "Middle"
  edge         | "Edge"
}

pub data Bell { middle: u8, edge: u8 }

pub fn Bell.letter(self, zone: Zone) -> u8 {
  match zone {
    :middle => @middle
    :edge => @edge
  }
}

pub fn Bell.letters(self) -> Text { "{Char(@middle)}{Char(@edge)}" }

// The same bell, with each letter on the other's note.
pub fn Bell.turned(self) -> Bell { Bell { middle: @edge, edge: @middle } }

// Whether these are the bell's two letters, either way round.
pub fn Bell.bears(self, one: u8, other: u8) -> Bool {
  (@middle == one and @edge == other) or (@middle == other and @edge == one)
}

// A new bell has its letters in alphabetical order, which gives away nothing about the words.
pub fn cast(one: u8, other: u8) -> Bell {
  claim result.bears(one, other)

  Bell { middle: min(one, other), edge: max(one, other) }
}

// The bell that bears these, if they're two lower-case letters.
pub fn parse(letters: Str) -> Bell? {
  claim (result is not none) == (letters.size == 2 and words.is_all_letters(letters))
  claim if result is some(made) {
    made.bears(letters[0], letters[1]) and made.middle <= made.edge
  }

  if letters.size != 2 or not words.is_all_letters(letters) { return none }
  cast(letters[0], letters[1])
}
