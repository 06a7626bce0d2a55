// A rack, with the clue that goes above it.
import random { Rng }
import ./bell { Bell }
import ./days { Day }
import ./pair { Pair }
import ./rack { Rack }

// Where a puzzle comes from decides where its finds are kept.
pub type Source = link | numbered | daily(Day)

pub data Puzzle { rack: Rack, clue: Text, source: Source = :link }

// A rack is asked for with no decoy, with one that the page chooses, or with its maker's own.
pub type DecoyChoice = no_decoy | by_page | own(Bell)

// A tick or a flag can only ask for the page's.
pub fn DecoyChoice.by_page_if(is_wanted: Bool) -> DecoyChoice {
  if is_wanted { :by_page } else { :no_decoy }
}

// The jumble and the decoy come from the words, and the place of a maker's own decoy from its
// letters too, so everyone gets the same rack, every time.
pub fn Puzzle.new(answer: Pair, clue: Str, decoy: DecoyChoice) -> Puzzle {
  claim never panics
  claim (succeeds or fails :decoy_is_twin or fails :decoy_rings(_)) == rack.is_answer(answer)
  claim if decoy is not :own(_) { succeeds == rack.is_answer(answer) }
  claim if succeeds { result.rack.answer == answer and result.clue == clue }
  claim if succeeds { result.source == :link }
  claim if succeeds and decoy == :no_decoy { result.rack.decoy is none }
  claim if succeeds and decoy is :own(chosen) {
    result.rack.decoy is some(id) and result.rack.bells[id] == chosen
  }

  letters = answer.middle + answer.edge
  var rng = seeded_by(letters)
  var made = rack.cast(answer, edit rng)
  match decoy {
    :no_decoy => {}
    :by_page => made.add_decoy(edit rng)
    :own(chosen) => {
      var placing = seeded_by(letters + chosen.letters())
      made.add_own_decoy(chosen, placing.below(made.bells.size + 1))
    }
  }

  Puzzle { rack: made, clue }
}

fn seeded_by(letters: Str) -> Rng {
  var seed: u64 = 0
  for byte in letters.bytes { seed = seed *% 31 +% u64(byte) }

  random.new(seed)
}

// Two puzzles that have the same name have the same bells, but for which decoy they have.
pub fn Puzzle.name(self) -> Text {
  claim result.size > 0 and result[0] is 'a'..='z'

  name_of(@rack.answer, @rack.decoy is not none)
}

pub fn name_of(answer: Pair, has_decoy: Bool) -> Text {
  ending = if has_decoy { "-decoy" } else { "" }
  "{answer.middle}-{answer.edge}{ending}"
}
