part of fitting

// No bell that's been hung in a place that suits it ever has to come down again.
pub proof fn any_start_can_go_on(hooks: [Int?], hook: Int, bells: [Bell], pair: Pair) {
  require is_start(hooks, bells, pair), 0 <= hook < hooks.size, hooks[hook] is none
  claim if can_ring(bells, pair) { has_spare(hooks, bells, pair.middle[hook], pair.edge[hook]) }

  prove every way: List<Int?> {
    if is_way(way, bells, pair) { has_spare(hooks, bells, pair.middle[hook], pair.edge[hook]) }
  } by {
    follow_twins(way, hooks, hook, bells, pair)
  }
}

pub spec fn has_spare(hooks: [Int?], bells: [Bell], one: u8, other: u8) -> Bool {
  any id in 0..bells.size { bells[id].bears(one, other) and not hooks.has(some(id)) }
}

spec fn differences(way: [Int?], hooks: [Int?], count: Int) -> Int {
  require 0 <= count <= way.size, way.size == hooks.size
  claim result >= 0

  if count == 0 { return 0 }
  differences(way, hooks, count - 1) + Int(way[count - 1] != hooks[count - 1])
}

// If the bell that `way` has on this hook hangs elsewhere, the two hooks need the same letters. So
// move it here, which is a step nearer to `way`, and look for a bell for the hook that it left.
proof fn follow_twins(way: [Int?], hooks: [Int?], hook: Int, bells: [Bell], pair: Pair) {
  require is_way(way, bells, pair)
  require is_start(hooks, bells, pair), 0 <= hook < hooks.size, hooks[hook] is none
  decreases differences(way, hooks, hooks.size)
  claim has_spare(hooks, bells, pair.middle[hook], pair.edge[hook])

  if hooks.find(way[hook]) is some(twin) {
    spec emptied = hooks.with_item_at(twin, none)
    spec moved = emptied.with_item_at(hook, way[hook])
    follow_twins(way, moved, twin, bells, pair)
  }
}

pub proof fn rings_either_way(bells: [Bell], pair: Pair) {
  claim if can_ring(bells, pair) { can_ring(bells, pair.turned()) }
}

pub proof fn rings_with_one_more(bells: [Bell], at: Int, extra: Bell, pair: Pair) {
  require can_ring(bells, pair), 0 <= at <= bells.size
  claim can_ring(bells[..at] + [extra] + bells[at..], pair)

  if find_way(bells, pair) is some(way) {
    prove is_way(making_room(way, at), bells[..at] + [extra] + bells[at..], pair)
  }
}

// The same hooks, once a bell has been put in at position `at`.
spec fn making_room(hooks: [Int?], at: Int) -> [Int?] {
  hooks.map(held => if held is some(id) and id >= at { some(id + 1) } else { held })
}

pub proof fn rings_in_any_order(bells: [Bell], pair: Pair) {
  require pair.middle.size == pair.edge.size, is_permutation(bells, pair.bells())
  claim can_ring(bells, pair)

  prove is_way(places(bells, pair.bells()), bells, pair)
}

// Where each of `ordered` is in `jumbled`.
spec fn places(jumbled: [Bell], ordered: [Bell]) -> [Int?] {
  require is_permutation(jumbled, ordered)
  decreases ordered.size
  claim result.size == ordered.size
  claim every hook, held in result {
    held is some(id) and 0 <= id < jumbled.size and jumbled[id] == ordered[hook]
  }

  claim every one in 0..result.size {
    every other in 0..one { result[one] != result[other] }
  }

  last = ordered.last() else return []
  at = jumbled.find(last) else 0
  making_room(places(jumbled[..at] + jumbled[at + 1..], ordered[..ordered.size - 1]), at)
    + [some(at)]
}
