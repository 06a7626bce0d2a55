// A rack, with the clue that goes above it.
import random
import ./days { Day }
import ./pair { Pair }
import ./rack { Rack }

// Where a puzzle comes from decides where its finds are kept.
pub type Source = link | numbered | daily(Day)

pub data Puzzle { rack: Rack, clue: Text, source: Source = :link }

// The jumble and the decoy come from the words, so everyone gets the same rack, every time.
pub fn Puzzle.new(answer: Pair, clue: Str, wants_decoy: Bool) -> Puzzle {
  claim never panics
  claim succeeds == rack.is_answer(answer)
  claim if succeeds { result.rack.answer == answer and result.clue == clue }
  claim if succeeds { result.source == :link }
  claim if succeeds and not wants_decoy { result.rack.decoy is none }

  var seed: u64 = 0
  for byte in (answer.middle + answer.edge).bytes { seed = seed *% 31 +% u64(byte) }

  var rng = random.new(seed)
  var made = rack.cast(answer, edit rng)
  if wants_decoy { made.add_decoy(edit rng) }
  Puzzle { rack: made, clue }
}

// Two puzzles that have the same name have the same bells.
pub fn Puzzle.name(self) -> Text {
  claim result.size > 0 and result[0] is 'a'..='z'

  name_of(@rack.answer, @rack.decoy is not none)
}

pub fn name_of(answer: Pair, has_decoy: Bool) -> Text {
  ending = if has_decoy { "-decoy" } else { "" }
  "{answer.middle}-{answer.edge}{ending}"
}
