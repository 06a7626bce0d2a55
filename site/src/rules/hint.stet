// A hint chooses a pair as its goal, and then moves toward it, keeping as much of the player's own
// work as it can. It puts one bell right, or more if any one alone would finish a found pair.
import ./bell { Bell }
import ./fitting
import ./pair { Pair }
import ./rack { Rack }
import ./row { Row }

part proofs/hint

// Hangs a bell toward a pair that isn't among those `found`, as long as there's one. If every bell
// would finish a found pair on the way, it goes on. Returns the last bell, or none if the row is
// already solved.
pub fn give(edit row: Row, found: [Pair]) -> Int? {
  claim never panics
  claim (result is none) == ((old row).solution() is not none)
  claim if result is none { row == old row }
  claim row.rack == old row.rack

  // While a pair is hidden, a hint never ends on one that the player has, either way round.
  claim if result is not none and row.solution() is some(pair) and pair.is_among(found) {
    are_all_found(row.rack, found)
  }

  // Typing won't undo a hint.
  claim if result is some(id) { counts_as_placed(row, id) }

  claim if result is some(id) {
    any goal: Pair {
      is_wanted(row.rack, found, goal) and is_step(old row, row, goal, id) and every other: Pair {
        if is_wanted(row.rack, found, other) {
          count_right(old row, other) <= count_right(old row, goal)
        }
      }
    }
  }

  if row.solution() is not none { return none }
  goal = closest(row, goals(row, found))

  // A goal that has been found means that no pair is hidden, so there's none to keep clear of.
  go_toward(edit row, goal, if goal.is_among(found) { [] } else { found })
}

// The bell now gives the goal's letters on a hook that didn't, and what was right is still right.
spec fn is_step(before: Row, after: Row, goal: Pair, id: Int) -> Bool {
  (any hook, held in after.hooks {
    held == id and is_right(after, goal, hook) and not is_right(before, goal, hook)
  })
    and every hook in 0..before.hooks.size {
      if is_right(before, goal, hook) { is_right(after, goal, hook) }
    }
}

// If this bell is hanging, typing won't move it or turn it.
spec fn counts_as_placed(row: Row, id: Int) -> Bool {
  every hook, held in row.hooks { held != id or row.placed[hook] }
}

// Choosing the goal.

// The pairs that a hint may lead to, each both ways round.
fn goals(row: Row, found: [Pair]) -> List<Pair> {
  claim never panics
  claim not result.is_empty()
  claim every goal in result { is_wanted(row.rack, found, goal) }
  claim every goal: Pair {
    if is_wanted(row.rack, found, goal) { result.has(goal) }
  }

  proof { unfold row.rack.rings_just(row.pairs) }
  prove row.rack.rings(row.rack.answer)
  unfound = row.pairs.filter(pair => not pair.is_among(found))
  prove unfound.is_empty() == are_all_found(row.rack, found)
  wanted = if unfound.is_empty() { row.pairs } else { unfound }
  prove every pair in row.pairs { row.rack.rings(pair.turned()) } by {
    fitting.rings_either_way(row.rack.bells, pair)
  }

  prove every goal: Pair {
    if is_wanted(row.rack, found, goal) { wanted.has(goal) or wanted.has(goal.turned()) }
  }

  wanted.flat_map(pair => [pair, pair.turned()])
}

spec fn is_wanted(rack: Rack, found: [Pair], goal: Pair) -> Bool {
  rack.rings(goal) and (not goal.is_among(found) or are_all_found(rack, found))
}

spec fn are_all_found(rack: Rack, found: [Pair]) -> Bool {
  every pair: Pair {
    if rack.rings(pair) { pair.is_among(found) }
  }
}

// A tie goes to the pair that the rack was cast from, since that's the one that its clue is about.
fn closest(row: Row, goals: [Pair]) -> Pair {
  proved require not goals.is_empty(), every goal in goals { row.rack.rings(goal) }
  claim never panics
  claim goals.has(result)
  claim every other in goals { count_right(row, other) <= count_right(row, result) }

  answer = row.rack.answer
  goals.max_by(pair => (count_right(row, pair), pair.is_same_as(answer), pair == answer)) else never
}

// Choosing the moves, and making them.

// A bell, and the hook that it's to go on.
data Move { id: Int, hook: Int }

// Puts bells right until the row rings none of the `shunned` pairs, and returns the last.
fn go_toward(edit row: Row, goal: Pair, shunned: [Pair]) -> Int {
  proved require row.rack.rings(goal), row.solution() != goal, not goal.is_among(shunned)
  claim never panics
  claim terminates
  claim row.rack == old row.rack and is_step(old row, row, goal, result)
  claim not is_solved_as_one_of(row, shunned)
  claim counts_as_placed(row, result)

  loop {
    invariant row.rack == old row.rack and row.solution() != goal
    invariant every hook in 0..row.hooks.size {
      if is_right(old row, goal, hook) { is_right(row, goal, hook) }
    }

    decreases row.hooks.size - count_right(row, goal)

    spec before = row
    move = best_move(row, goal, shunned)
    put_right(edit row, goal, move)
    if not is_solved_as_one_of(row, shunned) { return move.id }
    proof a_step_gains(before, row, goal, move.id)
  }
}

// The leftmost move that keeps clear of the `shunned` pairs, or else the leftmost of all.
fn best_move(row: Row, goal: Pair, shunned: [Pair]) -> Move {
  proved require row.rack.rings(goal), row.solution() != goal
  claim never panics
  claim is_useful(row, goal, result)

  moves = useful_moves(row, goal)
  for move in moves {
    var trial = copy row
    put_right(edit trial, goal, move)
    if not is_solved_as_one_of(trial, shunned) { return move }
  }

  moves[0]
}

fn useful_moves(row: Row, goal: Pair) -> List<Move> {
  proved require row.rack.rings(goal), row.solution() != goal
  claim never panics
  claim not result.is_empty()
  claim every move in result { is_useful(row, goal, move) }

  prove if hook_numbers(row).all(hook => is_right(row, goal, hook)) {
    row.rings(goal.middle, goal.edge)
  }

  var moves = List<Move>()
  for hook in 0..row.hooks.size {
    if not is_right(row, goal, hook) {
      moves += bells_for(row, goal, hook).map(id => Move { id, hook })
    }
  }

  moves
}

// Two bells may bear the same letters, so this leaves out any that's already right. One that's on
// the hook comes first, since it only needs turning.
fn bells_for(row: Row, goal: Pair, hook: Int) -> List<Int> {
  proved require row.rack.rings(goal), 0 <= hook < row.hooks.size, not is_right(row, goal, hook)
  claim never panics
  claim not result.is_empty()
  claim every id in result { is_useful(row, goal, Move { id, hook }) }

  proof a_bell_is_spare(row, goal, hook)
  spare = row.rack.ids().filter(id => not (row.hook_of(id) is some(at) and is_right(row, goal, at)))
  fits = spare.filter(id => row.bell(id).bears(goal.middle[hook], goal.edge[hook]))
  fits.sorted_by(id => row.hook_of(id) != hook)
}

// The bell belongs on that hook, which is wrong, and isn't right where it is.
spec fn is_useful(row: Row, goal: Pair, move: Move) -> Bool {
  0 <= move.hook < row.hooks.size
    and 0 <= move.id < row.rack.bells.size
    and not is_right(row, goal, move.hook)
    and row.bell(move.id).bears(goal.middle[move.hook], goal.edge[move.hook])
    and every at, held in row.hooks { held != move.id or not is_right(row, goal, at) }
}

fn put_right(edit row: Row, goal: Pair, move: Move) {
  proved require row.rack.rings(goal), is_useful(row, goal, move)
  claim never panics
  claim row.rack == old row.rack and is_step(old row, row, goal, move.id)
  claim counts_as_placed(row, move.id)

  row.hang(move.id, move.hook)
  if not is_right(row, goal, move.hook) { row.turn(move.id) }
}

// Reading the row.

fn is_solved_as_one_of(row: Row, pairs: [Pair]) -> Bool {
  row.solution() is some(pair) and pair.is_among(pairs)
}

fn count_right(row: Row, goal: Pair) -> Int {
  require goal.middle.size == row.hooks.size, goal.edge.size == row.hooks.size
  claim never panics

  hook_numbers(row).count(hook => is_right(row, goal, hook))
}

fn is_right(row: Row, goal: Pair, hook: Int) -> Bool {
  id = row.hooks[hook] else return false
  row.bell(id) == Bell { middle: goal.middle[hook], edge: goal.edge[hook] }
}

fn hook_numbers(row: Row) -> List<Int> { List.filled_by(row.hooks.size, hook => hook) }
