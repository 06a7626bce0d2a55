// A rack, with the clue that goes above it.
import random { Rng }
import ./bell { Bell }
import ./days { Day }
import ./pair { Pair }
import ./rack { Rack }

// Where a puzzle comes from decides where its finds are kept.
pub type Source = link | numbered | daily(Day)

pub data Puzzle { rack: Rack, clue: Text, source: Source = :link }

// The jumble and the decoy come from the words, so everyone gets the same rack, every time.
pub fn Puzzle.new(answer: Pair, clue: Str, wants_decoy: Bool) -> Puzzle {
  claim never panics
  claim succeeds == rack.is_answer(answer)
  claim if succeeds { result.rack.answer == answer and result.clue == clue }
  claim if succeeds { result.source == :link }
  claim if succeeds and not wants_decoy { result.rack.decoy is none }

  var rng = seeded_by(answer.middle + answer.edge)
  var made = rack.cast(answer, edit rng)
  if wants_decoy { made.add_decoy(edit rng) }
  Puzzle { rack: made, clue }
}

// The same puzzle with a decoy that someone chose, whose place comes from the words and its
// letters.
pub fn Puzzle.with_own_decoy(self, decoy: Bell) -> Puzzle {
  require @rack.decoy is none
  claim if succeeds {
    result.rack.decoy is some(id) and result.rack.bells[id] == decoy
  }

  claim if succeeds { result.rack.answer == @rack.answer and result.clue == @clue }
  claim if succeeds { result.source == @source }

  var made = @rack, rng = seeded_by(@rack.answer.middle + @rack.answer.edge + decoy.letters())
  made.add_own_decoy(decoy, rng.below(made.bells.size + 1))
  Puzzle { ..self, rack: made }
}

fn seeded_by(letters: Str) -> Rng {
  var seed: u64 = 0
  for byte in letters.bytes { seed = seed *% 31 +% u64(byte) }

  random.new(seed)
}

// Two puzzles that have the same name have the same bells, but for which decoy they have.
pub fn Puzzle.name(self) -> Text {
  claim result.size > 0 and result[0] is 'a'..='z'

  name_of(@rack.answer, @rack.decoy is not none)
}

pub fn name_of(answer: Pair, has_decoy: Bool) -> Text {
  ending = if has_decoy { "-decoy" } else { "" }
  "{answer.middle}-{answer.edge}{ending}"
}
