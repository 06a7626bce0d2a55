// What the tests of the rules share.
import random
import ./bell { Bell }
import ./pair { Pair }
import ./rack { Rack }
import ./row { Row }
import ./words

pub fn rack_of(middle: Str, edge: Str, seed: Int = 1) -> Rack {
  var rng = random.new(seed)
  rack.cast(Pair { middle, edge }, edit rng)
}

// Hangs bells from the mat on the first hooks, so that they give these letters.
pub fn spell(edit hanging: Row, middle: Str, edge: Str) {
  for hook in 0..middle.size {
    id = hanging.on_mat().first_where(id => hanging.bell(id).bears(middle[hook], edge[hook]))
      else panic("no bell is left that has those letters")
    hanging.hang(id, hook)
    if hanging.bell(id).middle != middle[hook] { hanging.turn(id) }
  }
}

// The reading, with a dot for each empty hook.
pub fn shown(reading: [u8?]) -> Text { reading.map(letter => "{Char(letter else '.')}").join("") }

pub fn rack_with_decoy(middle: Str, edge: Str, seed: Int = 1) -> Rack {
  var made = rack_of(middle, edge, seed), rng = random.new(seed)
  made.add_decoy(edit rng)
  made
}

// A slow, plain model of the search. It hangs the bells in every order, each both ways round, and
// gives what's found as "calm word", in alphabetical order.
pub fn pairs_by_trial(bells: [Bell], hook_count: words.Length) -> List<Text> {
  var found = Set<Text>()
  try_every_way(bells, hook_count, "", "", Set.of(words.of_length(hook_count)), edit found)
  found.keys().sorted()
}

fn try_every_way(
  bells: [Bell],
  hook_count: Int,
  middle: Str,
  edge: Str,
  listed: Set<Text>,
  edit found: Set<Text>,
) {
  if middle.size == hook_count {
    if middle <= edge and listed.has(middle) and listed.has(edge) { found.add("{middle} {edge}") }
    return
  }

  for i, next in bells {
    rest = bells[..i] + bells[i + 1..]
    for (one, other) in [(next.middle, next.edge), (next.edge, next.middle)] {
      try_every_way(
        rest,
        hook_count,
        "{middle}{Char(one)}",
        "{edge}{Char(other)}",
        listed,
        edit found,
      )
    }
  }
}

// Two different listed words of one length, chosen by any two numbers.
pub fn some_pair(length: words.Length, first: u16, gap: u16) -> Pair {
  listed = words.of_length(length)
  second = Int(first) + 1 + gap % (listed.size - 1)
  Pair { middle: listed[first % listed.size], edge: listed[second % listed.size] }
}

// Each bell that can be cast, including those with one letter twice.
pub fn every_bell() -> List<Bell> {
  var bells = List<Bell>()
  for middle in u8('a')..=u8('z') {
    for edge in middle..=u8('z') { bells.push(Bell { middle, edge }) }
  }

  bells
}
