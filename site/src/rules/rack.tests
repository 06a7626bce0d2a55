import ./helpers { pairs_by_trial, rack_of, rack_with_decoy, some_pair }

fn faces(rack: Rack) -> List<Text> { rack.bells.map(it => "{Char(it.middle)}{Char(it.edge)}") }

test "each bell bears the two words' letters from one position" (seed: u16) {
  rack = rack_of("warm", "cold", seed)
  expect rack.hook_count == 4
  expect faces(rack).sorted() == ["ao", "cw", "dm", "lr"]
}

test "the bells never start in the answer's order" {
  expect faces(rack_of("cat", "dog", each(0..40))) != ["cd", "ao", "gt"]
}

expect rack_of("café", "bell") fails :not_letters
expect rack_of("at", "to") fails :wrong_length
expect rack_of("ringing", "singing") fails :wrong_length
expect rack_of("cat", "bird") fails :different_lengths
expect rack_of("bell", "bell") fails :same_word
expect rack_of("blel", "gong") fails :unlisted("blel")
expect rack_of("bell", "gnog") fails :unlisted("gnog")

test "a decoy that would make another pair is refused" {
  // With a bell that bears B and T, these would also ring CAB and DOT.
  var rack = rack_of("cat", "dog")
  expect not rack.offer_decoy(Bell { middle: 'b', edge: 't' }, 0)
  expect rack.decoy is none and rack.bells.size == 3
  expect rack.offer_decoy(Bell { middle: 'q', edge: 'x' }, 1)
  expect rack.decoy == 1 and faces(rack)[1] == "qx" and rack.bells.size == 4
}

test "so is a twin of a real bell, which could be hung in its place" {
  var rack = rack_of("cat", "dog")
  expect not rack.offer_decoy(Bell { middle: 'o', edge: 'a' }, 0)
}

test "trying every way to hang the bells finds the same pairs with the decoy as without it" (
  is_long: Bool,
  first: u16,
  gap: u16,
  seed: u8,
) {
  answer = some_pair(if is_long { 4 } else { 3 }, first, gap)
  plain = rack_of(answer.middle, answer.edge, seed)
  tricky = rack_with_decoy(answer.middle, answer.edge, seed)
  expect tricky.bells.size == plain.bells.size + 1
  expect pairs_by_trial(tricky.bells, tricky.hook_count)
    == pairs_by_trial(plain.bells, plain.hook_count)
}

fn listing(rack: Rack) -> List<Text> { rack.pairs().map(it => "{it.middle} {it.edge}").sorted() }

test "a rack knows the pairs that it wasn't cast from" {
  expect listing(rack_of("warm", "cold")) == ["calm word", "cold warm"]
}

test "a pair that needs one bell twice isn't among them" {
  // The bell with D and T is at both ends of DID and TAT.
  expect listing(rack_of("dig", "tan")).has("dig tan")
  expect not listing(rack_of("dig", "tan")).has("did tat")
}

test "they're the pairs that trying every way to hang the bells finds" (
  is_long: Bool,
  first: u16,
  gap: u16,
) {
  answer = some_pair(if is_long { 4 } else { 3 }, first, gap)
  rack = rack_with_decoy(answer.middle, answer.edge)
  expect listing(rack) == pairs_by_trial(rack.bells, rack.hook_count)
}

test "the bells don't start in the answer's order even when the first two are twins" {
  expect faces(rack_of("eel", "ooh", each(0..40))) != ["eo", "eo", "hl"]
}

test "a rack that turns down every decoy with common letters gets one with a rare letter" {
  tricky = rack_with_decoy("spas", "peel")
  expect tricky.decoy is not none
  expect pairs_by_trial(tricky.bells, 4) == pairs_by_trial(rack_of("spas", "peel").bells, 4)
}

test "a decoy may be anywhere among the bells, so its place doesn't give it away" {
  places = List.filled_by(30, seed => rack_with_decoy("cat", "dog", seed).decoy)
  for place in 0..4 { expect places.has(some(place)) }
}

test "a decoy is refused if the row could then read one word twice" {
  var rack = rack_of("cat", "cot")
  expect rack.add_own_decoy(bell.cast('u', 'u'), 0) fails :decoy_rings(Pair {
    middle: "cut",
    edge: "cut",
  })
}

test "someone's own decoy is refused if it makes a pair or is a twin, and leaves the rack alone" {
  var rack = rack_of("cat", "dog")
  expect rack.add_own_decoy(bell.cast('b', 't'), 0) fails :decoy_rings(Pair {
    middle: "bag",
    edge: "tot",
  })

  expect rack.add_own_decoy(bell.cast('o', 'a'), 0) fails :decoy_is_twin
  expect rack == rack_of("cat", "dog")
}

test "it's taken if its only pairs need one bell twice, though the page wouldn't choose it" {
  var rack = rack_of("bread", "honey")
  expect not rack.offer_decoy(bell.cast('r', 's'), 2)
  rack.add_own_decoy(bell.cast('r', 's'), 2)
  expect rack.decoy == 2 and faces(rack)[2] == "rs" and listing(rack) == ["bread honey"]
}

fn refusal_of(take rack: Rack, decoy: Bell) -> Refusal? {
  rack.add_own_decoy(decoy, 1) catch refusal { return refusal }
  none
}

test "of all 351 bells, it takes just those that are no twin and add no pair when tried every way" {
  set_time_limit(120s)
  (middle, edge) = each(("cat", "dog"), ("see", "bee"), ("dig", "tan"), ("warm", "cold"))
  plain = rack_of(middle, edge)
  pairs = pairs_by_trial(plain.bells, plain.hook_count)
  for decoy in helpers.every_bell() {
    refusal = refusal_of(plain, decoy)
    with_decoy = pairs_by_trial(plain.bells + [decoy], plain.hook_count)
    if plain.bells.has(decoy) {
      expect refusal is some(:decoy_is_twin)
    } else if with_decoy == pairs {
      expect refusal is none
    } else {
      some(:decoy_rings(named)) = refusal else panic("no pair is named for {decoy.letters()}")
      written = "{min(named.middle, named.edge)} {max(named.middle, named.edge)}"
      expect with_decoy.has(written) and not pairs.has(written)
    }
  }
}
