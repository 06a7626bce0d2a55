// What it takes to set a rack: two words, a clue, and whether to add a decoy.
import random
import ./pair { Pair }
import ./rack { Rack }

pub data Puzzle { answer: Pair, clue: Text = "", has_decoy: Bool = false }

// Two puzzles that have the same name have the same bells.
pub fn Puzzle.name(self) -> Text {
  "{@answer.middle}-{@answer.edge}{if @has_decoy { "-decoy" } else { "" }}"
}

// The jumble and the decoy come from the name, so everyone gets the same rack, every time.
pub fn Puzzle.rack(self) -> Rack {
  var seed: u64 = 0
  for byte in @name().bytes { seed = seed *% 31 +% u64(byte) }

  var rng = random.new(seed)
  var made = rack.cast(@answer, edit rng)
  if @has_decoy { made.add_decoy(edit rng) }
  made
}
