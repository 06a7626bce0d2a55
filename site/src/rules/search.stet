// Looks through the word list for the pairs that a set of bells can ring.
import ./bell { Bell }
import ./pair { Pair }
import ./words

// At each position, one of the bells has both words' letters. That's true of every pair that the
// bells can ring, and also of those that would need a bell in two places at once.
pub spec fn is_candidate(bells: [Bell], middle: Str, edge: Str) -> Bool {
  middle.size == edge.size and every i in 0..middle.size {
    any bell in bells { bell.bears(middle[i], edge[i]) }
  }
}

pub fn candidates(bells: [Bell], listed: [Text]) -> List<Pair> {
  // The search misses nothing.
  claim every middle in listed {
    every edge in listed {
      if is_candidate(bells, middle, edge) { result.has(Pair { middle, edge }) }
    }
  }

  claim every found in result {
    listed.has(found.middle)
      and listed.has(found.edge)
      and is_candidate(bells, found.middle, found.edge)
  }

  claim if words.has_no_repeats(listed) { words.has_no_repeats(result) }

  // Most words have a letter that's on no bell, and without those there are far fewer pairs to try.
  spellable = listed.filter(word => has_letters_of(bells, word))
  var pairs = List<Pair>()
  for done, middle in spellable {
    invariant every found in pairs {
      spellable[..done].has(found.middle)
        and spellable.has(found.edge)
        and is_candidate(bells, found.middle, found.edge)
    }

    invariant every earlier in spellable[..done] {
      every edge in spellable {
        if is_candidate(bells, earlier, edge) { pairs.has(Pair { middle: earlier, edge }) }
      }
    }

    pairs += partners(bells, middle, spellable)
  }

  pairs
}

fn has_letters_of(bells: [Bell], word: Str) -> Bool {
  word.bytes.all(letter => bells.any(bell => bell.middle == letter or bell.edge == letter))
}

fn partners(bells: [Bell], middle: Str, listed: [Text]) -> List<Pair> {
  claim every found in result {
    found.middle == middle and listed.has(found.edge) and is_candidate(bells, middle, found.edge)
  }

  claim every edge in listed {
    if is_candidate(bells, middle, edge) { result.has(Pair { middle, edge }) }
  }

  claim if words.has_no_repeats(listed) { words.has_no_repeats(result) }

  listed.filter(edge => go_together(bells, middle, edge)).map(edge => Pair { middle, edge })
}

fn go_together(bells: [Bell], middle: Str, edge: Str) -> Bool {
  claim result == is_candidate(bells, middle, edge)

  if middle.size != edge.size { return false }
  for i in 0..middle.size {
    if not bells.any(bell => bell.bears(middle[i], edge[i])) { return false }
  }

  true
}
