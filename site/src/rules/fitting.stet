// Whether a set of bells can ring a pair of words, with no bell in two places.
import ./bell { Bell }
import ./pair { Pair }

part proofs/fitting

// `hooks` is a start on the pair: each hook is empty, or has a bell of its own that bears both
// words' letters for that position.
pub spec fn is_start(hooks: [Int?], bells: [Bell], pair: Pair) -> Bool {
  hooks.size == pair.middle.size
    and hooks.size == pair.edge.size
    and (every hook, held in hooks {
      if held is some(id) {
        0 <= id < bells.size and bells[id].bears(pair.middle[hook], pair.edge[hook])
      }
    })
    and every one in 0..hooks.size {
      every other in 0..hooks.size {
        one == other or hooks[one] is none or hooks[one] != hooks[other]
      }
    }
}

pub spec fn is_way(hooks: [Int?], bells: [Bell], pair: Pair) -> Bool {
  is_start(hooks, bells, pair) and every held in hooks { held is not none }
}

pub spec fn can_ring(bells: [Bell], pair: Pair) -> Bool {
  any hooks: List<Int?> { is_way(hooks, bells, pair) }
}

// Which bell goes on each hook, or none if the bells can't ring the pair.
pub fn find_way(bells: [Bell], pair: Pair) -> List<Int?>? {
  require pair.middle.size == pair.edge.size
  claim (result is not none) == can_ring(bells, pair)
  claim if result is some(hooks) { is_way(hooks, bells, pair) }

  var hooks = List<Int?>.filled(pair.middle.size, none)
  for hook in 0..pair.middle.size {
    // The hooks are filled from the left, and no choice is ever taken back.
    invariant is_start(hooks, bells, pair)

    proof any_start_can_go_on(hooks, hook, bells, pair)
    hooks[hook] = try spare_bell(hooks, bells, pair.middle[hook], pair.edge[hook])
  }

  hooks
}

fn spare_bell(hooks: [Int?], bells: [Bell], one: u8, other: u8) -> Int? {
  for id, bell in bells {
    if bell.bears(one, other) and not hooks.has(some(id)) { return id }
  }

  none
}
