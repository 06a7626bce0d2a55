// A rack is one puzzle: a set of bells, and a hook for each letter of the words that they spell.
import random { Rng }
import ./bell { Bell }
import ./fitting { can_ring }
import ./pair { Pair }
import ./search
import ./words { Length }

pub type Refusal =
  | not_letters
  | wrong_length
  | different_lengths
  | same_word
  | unlisted(word: Text)
  | decoy_is_twin
  | decoy_rings(pair: Pair)

pub type Rack {
  // The pair that the bells were cast from. They may well ring others too.
  pub readonly answer: Pair,
  pub readonly hook_count: Length,
  // Other modules know a bell by its position here.
  pub readonly bells: List<Bell>,
  // The bell that doesn't belong, if there's one.
  pub readonly decoy: Int? = none,
}
  // The answer is two different words from the list, with a letter for each hook.
  claim is_answer(@answer) and @answer.middle.size == @hook_count
  // Apart from the decoy, the bells are those of the answer, and there are no others.
  claim match @decoy {
    none => is_permutation(@bells, @answer.bells())
    some(id) =>
      0 <= id < @bells.size and is_permutation(@bells[..id] + @bells[id + 1..], @answer.bells())
  }
  claim @bells.size == @hook_count + if @decoy is none { 0 } else { 1 }
  // Every rack can be solved.
  claim can_ring(@bells, @answer)
  // The decoy has no place in any pair of words that the bells could ring.
  claim if @decoy is some(id) {
    0 <= id < @bells.size and has_no_place(@bells[id], @bells, words.of_length(@hook_count))
  }

pub spec fn is_answer(pair: Pair) -> Bool {
  words.is_listed(pair.middle)
    and words.is_listed(pair.edge)
    and pair.middle.size == pair.edge.size
    and pair.middle != pair.edge
}

pub spec fn has_no_place(decoy: Bell, bells: [Bell], listed: [Text]) -> Bool {
  every middle in listed {
    every edge in listed {
      if can_ring(bells, Pair { middle, edge }) {
        every i in 0..middle.size { not decoy.bears(middle[i], edge[i]) }
      }
    }
  }
}

pub fn Rack.ids(self) -> List<Int> { List.filled_by(@bells.size, id => id) }

// Both words are listed, and some way of hanging the bells spells them.
pub spec fn Rack.rings(self, pair: Pair) -> Bool {
  listed = words.of_length(@hook_count)
  listed.has(pair.middle) and listed.has(pair.edge) and can_ring(@bells, pair)
}

// These are all of the pairs that the bells can ring, and each is there once, one way round.
pub spec fn Rack.rings_just(self, pairs: [Pair]) -> Bool {
  opaque
  (every pair in pairs { @rings(pair) })
    and (every pair: Pair {
      if @rings(pair) { pairs.has(pair) or pairs.has(pair.turned()) }
    })
    and every later in 0..pairs.size {
      every earlier in 0..later { not pairs[earlier].is_same_as(pairs[later]) }
    }
}

pub fn Rack.pairs(self) -> List<Pair> {
  claim never panics
  claim @rings_just(result)
  claim result.has(@answer) or result.has(@answer.turned())

  prove every pair: Pair {
    if @rings(pair) {
      @rings(pair.turned())
        and search.is_candidate(@bells, pair.middle, pair.edge)
        and search.is_candidate(@bells, pair.edge, pair.middle)
    }
  } by {
    fitting.rings_either_way(@bells, pair)
  }

  candidates = search.candidates(@bells, words.of_length(@hook_count))
  prove every pair: Pair {
    if @rings(pair) { candidates.has(pair) and candidates.has(pair.turned()) }
  }

  candidates.filter(pair => pair.middle <= pair.edge and fitting.find_way(@bells, pair) is not none)
}

// Refuses two words that can't be a rack's answer, and otherwise returns their length.
pub fn check_answer(answer: Pair) -> Length {
  claim succeeds == is_answer(answer)
  claim if succeeds { result == answer.middle.size }

  if not words.is_all_letters(answer.middle) or not words.is_all_letters(answer.edge) {
    fail Refusal.not_letters
  }

  length = Length.of(answer.middle.size) else fail Refusal.wrong_length
  if answer.edge.size != length { fail Refusal.different_lengths }
  if answer.middle == answer.edge { fail Refusal.same_word }
  if not words.has(answer.middle) { fail Refusal.unlisted(answer.middle) }
  if not words.has(answer.edge) { fail Refusal.unlisted(answer.edge) }
  length
}

// Casts a bell for each position in the two words, and jumbles them.
pub fn cast(answer: Pair, edit rng: Rng) -> Rack {
  claim succeeds == is_answer(answer)
  claim if succeeds { result.answer == answer and result.decoy is none }

  hook_count = check_answer(answer)
  var bells = answer.bells()
  rng.shuffle(edit bells)

  // Nobody wants a puzzle that's already in order.
  if bells == answer.bells() { bells.push(bells.remove(0)) }
  proof fitting.rings_in_any_order(bells, answer)
  Rack { answer, hook_count, bells }
}

// Puts a bell that someone chose among the others. It's refused only if a solved row could hold it.
pub fn Rack.add_own_decoy(edit self, decoy: Bell, at: Int) {
  require @decoy is none, 0 <= at <= @bells.size
  spec wanted = (old @bells)[..at] + [decoy] + (old @bells)[at..]
  claim succeeds == has_no_place(decoy, wanted, words.of_length(old @hook_count))
  claim if succeeds { @decoy == at and @bells == wanted } else { identical(self, old self) }
  claim @answer == old @answer and @hook_count == old @hook_count

  bells = @bells_with(decoy, at)
  if @answer.has_place_for(decoy) { fail Refusal.decoy_is_twin }
  for pair in suspects(decoy, bells, words.of_length(@hook_count)) {
    if fitting.find_way(bells, pair) is not none { fail Refusal.decoy_rings(pair) }
  }

  @insert_decoy(decoy, at)
}

// Puts one of the page's bells among the others. Unlike `add_own_decoy`, this refuses it for any
// suspect at all, even one that can't be hung. It must go on doing so, or links and days would
// change decoys.
pub fn Rack.offer_decoy(edit self, decoy: Bell, at: Int) -> Bool {
  require @decoy is none, 0 <= at <= @bells.size
  spec before = old @bells
  claim if result {
    @decoy == at and @bells == before[..at] + [decoy] + before[at..]
  }

  claim if not result { identical(self, old self) }
  claim @answer == old @answer and @hook_count == old @hook_count

  bells = @bells_with(decoy, at)
  if not suspects(decoy, bells, words.of_length(@hook_count)).is_empty() { return false }
  @insert_decoy(decoy, at)
  true
}

// The pairs with a place for the decoy that these bells might ring. Some may need a bell in two
// places at once, and so can't be hung.
fn suspects(decoy: Bell, bells: [Bell], listed: [Text]) -> List<Pair> {
  claim every pair in result {
    listed.has(pair.middle)
      and listed.has(pair.edge)
      and pair.middle.size == pair.edge.size
      and pair.has_place_for(decoy)
  }

  claim if result.all(pair => not can_ring(bells, pair)) { has_no_place(decoy, bells, listed) }

  search.candidates(bells, listed).filter(pair => pair.has_place_for(decoy))
}

fn Rack.bells_with(self, decoy: Bell, at: Int) -> List<Bell> {
  require 0 <= at <= @bells.size
  claim result == @bells[..at] + [decoy] + @bells[at..] and can_ring(result, @answer)

  var bells = @bells
  bells.insert(at, decoy)
  proof fitting.rings_with_one_more(@bells, at, decoy, @answer)
  bells
}

fn Rack.insert_decoy(edit self, decoy: Bell, at: Int) {
  proved require @decoy is none, 0 <= at <= @bells.size
  proved require has_no_place(decoy, @bells_with(decoy, at), words.of_length(@hook_count))

  @bells = @bells_with(decoy, at)
  @decoy = at
}

const common_letters = "aeioustrnldhmpcbgw"
const rare_letters = "fkvyjxzq"

// Adds the first decoy that passes the check. If none does, the rack is left as it is.
pub fn Rack.add_decoy(edit self, edit rng: Rng) {
  require @decoy is none
  claim @answer == old @answer

  // A decoy is most tempting if it can take a real bell's place in one of the two words. Some
  // racks make a new pair with nearly any such bell, and have to settle for a plainer one.
  own_letters = @answer.middle + @answer.edge
  tempting = shuffled_bells(own_letters, common_letters, edit rng)
  at = rng.below(@bells.size + 1)
  plainer = shuffled_bells(own_letters, rare_letters, edit rng)
  plainest = shuffled_bells(rare_letters, rare_letters, edit rng)
  for offer in tempting + plainer + plainest {
    if @offer_decoy(offer, at) { return }
  }
}

// Every bell that has one letter from each of these, unless that's the same letter twice.
fn shuffled_bells(letters: Str, other_letters: Str, edit rng: Rng) -> List<Bell> {
  var bells = List<Bell>()
  for one in letters.bytes {
    for other in other_letters.bytes {
      if other != one { bells.push(bell.cast(one, other)) }
    }
  }

  rng.shuffle(edit bells)
  bells
}
