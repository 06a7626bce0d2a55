// A hint puts one bell right, and keeps as much of the player's own work as it can.
import ./bell { Bell }
import ./pair { Pair }
import ./row { Row }

// Hangs a bell toward one of the `wanted` pairs, which the rack has to be able to ring. Returns the
// bell, or none if there's nothing to put right.
pub fn give(edit row: Row, wanted: [Pair]) -> Int? {
  goal = try closest(row, wanted)
  hook = try hooks(row).first_where(hook => not is_right(row, goal, hook))
  id = bell_for(row, goal, hook) else panic("the rack can't ring the pair that's wanted")
  row.hang(id, hook)
  if not is_right(row, goal, hook) { row.turn(id) }
  id
}

// A tie goes to the pair that the rack was cast from, since that's the one that its clue is about.
fn closest(row: Row, wanted: [Pair]) -> Pair? {
  answer = row.rack.answer
  wanted
    .flat_map(pair => [pair, pair.turned()])
    .max_by(
      pair => (
        hooks(row).count(hook => is_right(row, pair, hook)),
        pair.is_same_as(answer),
        pair == answer,
      )
    )
}

// Two bells may bear the same letters, so this leaves alone any that's already right.
fn bell_for(row: Row, goal: Pair, hook: Int) -> Int? {
  spare = row.rack.ids().filter(id => not (row.hook_of(id) is some(at) and is_right(row, goal, at)))
  fitting = spare.filter(id => row.bell(id).bears(goal.middle[hook], goal.edge[hook]))
  fitting.max_by(id => row.hook_of(id) == hook)
}

fn is_right(row: Row, goal: Pair, hook: Int) -> Bool {
  id = row.hooks[hook] else return false
  row.bell(id) == Bell { middle: goal.middle[hook], edge: goal.edge[hook] }
}

fn hooks(row: Row) -> List<Int> { List.filled_by(row.hooks.size, hook => hook) }
