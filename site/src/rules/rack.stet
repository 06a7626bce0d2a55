// A rack is one puzzle: a set of bells, and a hook for each letter of the words that they spell.
import random { Rng }
import ./bell { Bell }
import ./pair { Pair }
import ./words { Length }

pub type Refusal = wrong_length | different_lengths | same_word | unlisted(word: Text)

pub type Rack {
  // The pair that the bells were cast from. They may well ring others too.
  pub readonly answer: Pair,
  pub readonly hook_count: Length,
  // Other modules know a bell by its position here.
  pub readonly bells: List<Bell>,
}

pub fn Rack.ids(self) -> List<Int> { List.filled_by(@bells.size, id => id) }

// Casts a bell for each position in the two words, and jumbles them.
pub fn cast(answer: Pair, edit rng: Rng) -> Rack {
  claim if succeeds {
    result.answer == answer and result.hook_count == answer.middle.size
  }

  claim if succeeds { is_permutation(result.bells, answer.bells()) }

  hook_count = Length.of(answer.middle.size) else fail Refusal.wrong_length
  if answer.edge.size != hook_count { fail Refusal.different_lengths }
  if answer.middle == answer.edge { fail Refusal.same_word }
  if not words.has(answer.middle) { fail Refusal.unlisted(answer.middle) }
  if not words.has(answer.edge) { fail Refusal.unlisted(answer.edge) }

  var bells = answer.bells()
  rng.shuffle(edit bells)

  // Nobody wants a puzzle that's already in order.
  if bells == answer.bells() { bells.swap(0, 1) }
  Rack { answer, hook_count, bells }
}
