// How the player has hung a rack's bells, and what they spell.
import ./bell { Bell, Zone }
import ./fitting
import ./pair { Pair }
import ./rack { Rack }
import ./words

part proofs/row

pub type Row {
  pub readonly rack: Rack,
  // Every pair that solves the row. Finding them takes a search, which is only made once.
  pub readonly pairs: List<Pair>,
  // Which of the rack's bells is on each hook. The rest are on the mat.
  pub readonly hooks: List<Int?>,
  // For each of the rack's bells, whether its letters have changed notes.
  pub readonly turns: List<Bool>,
  // For each hook, whether the player or a hint has moved or turned its bell. Any other bell that's
  // hanging was typed.
  pub readonly placed: List<Bool>,
}
  claim @rack.rings_just(@pairs)
  claim @hooks.size == @rack.hook_count and @turns.size == @rack.bells.size
  claim every held in @hooks {
    if held is some(id) { 0 <= id < @rack.bells.size }
  }
  claim has_no_bell_twice(@hooks)
  claim @placed.size == @hooks.size
    and every hook, held in @hooks { held is not none or not @placed[hook] }

pub spec fn has_no_bell_twice(hooks: [Int?]) -> Bool {
  every later in 0..hooks.size {
    every earlier in 0..later { hooks[later] is none or hooks[earlier] != hooks[later] }
  }
}

pub fn Row.new(take rack: Rack) -> Row {
  claim result.rack == rack and result.hooks.all(held => held is none)

  hooks = List<Int?>.filled(rack.hook_count, none)
  turns = List.filled(rack.bells.size, false)
  placed = List.filled(rack.hook_count, false)
  pairs = rack.pairs()
  Row { rack, pairs, hooks, turns, placed }
}

// The bell as the player has turned it.
pub fn Row.bell(self, id: Int) -> Bell {
  require 0 <= id < @rack.bells.size
  spec cast = @rack.bells[id]
  claim result == cast or result == Bell { middle: cast.edge, edge: cast.middle }

  if @turns[id] { @rack.bells[id].turned() } else { @rack.bells[id] }
}

pub fn Row.hook_of(self, id: Int) -> Int? { @hooks.find(some(id)) }

pub fn Row.on_mat(self) -> List<Int> { @rack.ids().filter(id => @hook_of(id) is none) }

pub fn Row.is_empty(self) -> Bool { @hooks.all(held => held is none) }

pub fn Row.is_full(self) -> Bool { @hooks.all(held => held is not none) }

// A bell that's in the way changes places with this one, whether that was on a hook or the mat.
pub fn Row.hang(edit self, id: Int, hook: Int) {
  require 0 <= id < @rack.bells.size, 0 <= hook < @hooks.size
  claim @hooks[hook] == id
  claim every other, was in old @hooks {
    if other != hook {
      @hooks[other] == if was == id { old @hooks[hook] } else { was }
    }
  }

  claim every at, held in @hooks {
    @placed[at]
      == if held == id or held != old @hooks[at] { held is not none } else { old @placed[at] }
  }

  claim @rack == old @rack and @turns == old @turns

  if @hook_of(id) is some(from) {
    @hooks.swap(from, hook)
    @placed[from] = @hooks[from] is not none
  } else {
    @hooks[hook] = id
  }

  @placed[hook] = true
}

pub fn Row.take_down(edit self, id: Int) {
  claim every hook, was in old @hooks {
    @hooks[hook] == if was == id { none } else { was }
  }

  claim every hook, held in @hooks { @placed[hook] == (held is not none and old @placed[hook]) }
  claim @rack == old @rack and @turns == old @turns

  hook = @hook_of(id) else return
  @hooks[hook] = none
  @placed[hook] = false
}

pub fn Row.turn(edit self, id: Int) {
  require 0 <= id < @rack.bells.size
  claim @bell(id) == (old self).bell(id).turned()
  claim every other, was in old @turns {
    if other != id { @turns[other] == was }
  }

  claim every hook, held in @hooks { @placed[hook] == (held == id or old @placed[hook]) }
  claim @rack == old @rack and @hooks == old @hooks

  @turns[id] = not @turns[id]
  if @hook_of(id) is some(hook) { @placed[hook] = true }
}

// Whether typing may leave this bell, or none, on a hook that's to show this letter, or none.
pub fn Row.allows(self, hook: Int, held: Int?, letter: u8?) -> Bool {
  require 0 <= hook < @hooks.size

  id = held else return letter is none and not @placed[hook]
  if not 0 <= id < @rack.bells.size { return false }
  if @placed[hook] { return held == @hooks[hook] and letter == @bell(id).middle }
  letter == @bell(id).middle or letter == @bell(id).edge
}

// `way` says which bell goes on each of the first hooks, so that they show these middle letters.
pub spec fn Row.is_choice(self, way: [Int?], letters: [u8?]) -> Bool {
  way.size == letters.size <= @hooks.size
    and has_no_bell_twice(way)
    and every hook, held in way { @allows(hook, held, letters[hook]) }
}

// The row with these bells on its hooks, each turned to show its letter in the middle.
pub fn Row.retyped(self, way: [Int?], letters: [u8?]) -> Row {
  proved require way.size == @hooks.size, @is_choice(way, letters)
  claim never panics
  claim result.rack == @rack and result.hooks == way and result.placed == @placed
  claim every hook, held in way {
    if held is some(id) {
      letters[hook] == result.bell(id).middle
        and (not @placed[hook] or result.turns[id] == @turns[id])
    }
  }

  turns = List.filled_by(@turns.size, id => match way.find(some(id)) {
    some(hook) if letters[hook] != @bell(id).middle => not @turns[id]
    else => @turns[id]
  })

  Row { ..self, hooks: way, turns }
}

// The letter that each hook gives when it's struck in this zone, or none for an empty hook.
pub fn Row.reading(self, zone: Zone) -> List<u8?> {
  claim result.size == @hooks.size
  claim every hook, held in @hooks {
    result[hook] == if held is some(id) { some(@bell(id).letter(zone)) } else { none }
  }

  @hooks.map(held => held.map(id => @bell(id).letter(zone)))
}

pub spec fn Row.reads(self, zone: Zone, word: Str) -> Bool {
  word.size == @hooks.size and every hook, held in @hooks {
    held is some(id)
      and word[hook] == if zone == :middle { @bell(id).middle } else { @bell(id).edge }
  }
}

// The listed word that the row spells in this zone.
pub fn Row.word(self, zone: Zone) -> Text? {
  // The page's verdict on each reading comes from here, and not from `solution`.
  spec listed = words.of_length(@rack.hook_count)
  claim if result is some(word) { listed.has(word) and @reads(zone, word) }
  claim every word in listed {
    if @reads(zone, word) { result == word }
  }

  letters = @reading(zone)
  words.of_length(@rack.hook_count).first_where(word => spells(letters, word))
}

fn spells(letters: [u8?], word: Str) -> Bool {
  if word.size != letters.size { return false }
  for i, letter in letters {
    if letter != word[i] { return false }
  }

  true
}

// The puzzle's rule: each hook has a bell, which gives one of its two letters to each word, at
// that hook's position.
pub spec fn Row.rings(self, middle: Str, edge: Str) -> Bool {
  middle.size == @hooks.size and edge.size == @hooks.size and every hook, held in @hooks {
    held is some(id) and @bell(id) == Bell { middle: middle[hook], edge: edge[hook] }
  }
}

// The two words that the row rings, if it's solved.
pub fn Row.solution(self) -> Pair? {
  spec listed = words.of_length(@rack.hook_count)

  // Only listed words are accepted, and only those that the bells really ring.
  claim if result is some(found) {
    listed.has(found.middle) and listed.has(found.edge) and @rings(found.middle, found.edge)
  }

  // Every valid pair is accepted, whatever the rack was cast from.
  claim every middle in listed {
    every edge in listed {
      if @rings(middle, edge) { result == Pair { middle, edge } }
    }
  }

  // The decoy makes no pair: a row that's solved would be just as solved without it in the rack.
  claim if result is not none and @rack.decoy is some(decoy) { not @hooks.has(some(decoy)) }

  Pair { middle: try @word(:middle), edge: try @word(:edge) }
}
