part of hint

// From any muddle, one hint for each hook solves the rack. The page never calls this.
pub fn solve_by_hints(edit row: Row, found: [Pair]) {
  claim never panics
  claim row.solution() is not none

  for given in 0..row.hooks.size {
    invariant row.rack == old row.rack
    invariant given == 0 or row.solution() is not none or any goal: Pair {
      is_wanted(row.rack, found, goal) and count_right(row, goal) >= given
    }

    spec before = row
    id = give(edit row, found) else return
    prove every goal: Pair {
      if is_wanted(row.rack, found, goal) and is_step(before, row, goal, id) {
        count_right(row, goal) > count_right(before, goal)
      }
    } by {
      a_step_gains(before, row, goal, id)
    }
  }

  prove every goal: Pair {
    if is_wanted(row.rack, found, goal) and count_right(row, goal) >= row.hooks.size {
      row.rings(goal.middle, goal.edge)
    }
  }
}

proof fn a_step_gains(before: Row, after: Row, goal: Pair, id: Int) {
  require before.rack == after.rack, before.rack.rings(goal), is_step(before, after, goal, id)
  claim count_right(after, goal) > count_right(before, goal)

  count_grows(marks(before, goal), marks(after, goal))
}

// For each hook, whether its bell is right.
spec fn marks(row: Row, goal: Pair) -> [Bool] {
  require row.rack.rings(goal)
  claim result.size == row.hooks.size
  claim every hook, mark in result { mark == is_right(row, goal, hook) }
  claim result.count(mark => mark) == count_right(row, goal)

  hook_numbers(row).map(hook => is_right(row, goal, hook))
}

proof fn count_grows(before: [Bool], after: [Bool]) {
  require before.size == after.size, every i, was in before { not was or after[i] }
  claim after.count(mark => mark) >= before.count(mark => mark) + Int(before != after)

  if before.size > 0 {
    count_grows(before[..before.size - 1], after[..after.size - 1])
  }
}

proof fn a_bell_is_spare(row: Row, goal: Pair, hook: Int) {
  require row.rack.rings(goal), 0 <= hook < row.hooks.size, not is_right(row, goal, hook)
  claim any id in 0..row.rack.bells.size {
    row.bell(id).bears(goal.middle[hook], goal.edge[hook])
      and every at, held in row.hooks { held != id or not is_right(row, goal, at) }
  }

  spec kept = range_list(0, row.hooks.size)
    .map(at => if is_right(row, goal, at) { row.hooks[at] } else { none })
  fitting.any_start_can_go_on(kept, hook, row.rack.bells, goal)
}
