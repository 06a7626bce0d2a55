// Looks through the word list for the pairs that a set of bells can ring.
import ./bell { Bell }
import ./pair { Pair }

// At each position, one of the bells has both words' letters. That's true of every pair that the
// bells can ring, and also of those that would need a bell in two places at once.
pub spec fn is_candidate(bells: [Bell], middle: Str, edge: Str) -> Bool {
  middle.size == edge.size and every i in 0..middle.size {
    any bell in bells { bell.bears(middle[i], edge[i]) }
  }
}

pub fn candidates(bells: [Bell], listed: [Text]) -> List<Pair> {
  // The search misses nothing.
  claim every middle in listed {
    every edge in listed {
      if is_candidate(bells, middle, edge) { result.has(Pair { middle, edge }) }
    }
  }

  claim every found in result { is_candidate(bells, found.middle, found.edge) }

  // Most words have a letter that's on no bell, and without those there are far fewer pairs to try.
  spellable = listed.filter(word => has_letters_of(bells, word))
  spellable.flat_map(middle => partners(bells, middle, spellable))
}

fn has_letters_of(bells: [Bell], word: Str) -> Bool {
  word.bytes.all(letter => bells.any(bell => bell.middle == letter or bell.edge == letter))
}

fn partners(bells: [Bell], middle: Str, listed: [Text]) -> List<Pair> {
  listed.filter(edge => go_together(bells, middle, edge)).map(edge => Pair { middle, edge })
}

fn go_together(bells: [Bell], middle: Str, edge: Str) -> Bool {
  claim result == is_candidate(bells, middle, edge)

  if middle.size != edge.size { return false }
  for i in 0..middle.size {
    if not bells.any(bell => bell.bears(middle[i], edge[i])) { return false }
  }

  true
}
