import ./helpers { rack_of, rack_with_decoy, shown, some_pair, spell }
import ./rack { Rack }

fn readings(row: Row) -> Text { "{shown(row.reading(:middle))} {shown(row.reading(:edge))}" }

test "on an empty row, hints spell out the pair that the rack was cast from" {
  var row = Row(rack_of("warm", "cold"))
  for expected in ["w... c...", "wa.. co..", "war. col.", "warm cold"] {
    expect give(edit row, []) is not none
    expect readings(row) == expected
  }

  expect give(edit row, []) is none
}

test "a hint follows the player toward another pair, and the other way round" {
  var row = Row(rack_of("warm", "cold"))
  spell(edit row, "ca", "wo")
  _ = give(edit row, [])
  expect readings(row) == "cal. wor."
}

test "a hint leads away from a pair that's been found, however near the row is to it" {
  var row = Row(rack_of("warm", "cold"))
  spell(edit row, "war", "col")
  for _ in 0..2 { _ = give(edit row, [Pair { middle: "cold", edge: "warm" }]) }
  expect readings(row) == "word calm"
}

test "a solved row is left alone, even with another pair still to find" {
  var row = Row(rack_of("warm", "cold"))
  spell(edit row, "warm", "cold")
  expect give(edit row, [row.rack.answer]) is none and readings(row) == "warm cold"
}

test "a bell that's on the right hook is turned, though it has a twin" {
  var row = Row(rack_of("murmur", "tartar"))
  twins = row.rack.ids().filter(id => row.bell(id).bears('m', 't'))
  twin = twins[each(0, 1)]
  row.hang(twin, 0)
  second = row.rack.ids().first_where(id => row.bell(id).bears('u', 'a')) else panic("no bell")
  row.hang(second, 1)
  row.turn(second)
  row.turn(twin)
  expect readings(row) == "tu.... ma...."
  expect give(edit row, []) == twin and readings(row) == "mu.... ta...."
}

fn expect_hints_to_solve(take rack: Rack, moves: [(u8, u8, Bool)]) {
  var row = Row(rack)
  for (number, hook, is_turned) in moves {
    id = number % row.rack.bells.size
    row.hang(id, hook % row.hooks.size)
    if is_turned { row.turn(id) }
  }

  for _ in row.hooks { _ = give(edit row, []) }
  expect row.solution() is not none
}

test "from any muddle, a hint for each hook solves the rack" (
  first: u16,
  gap: u16,
  moves: List<(u8, u8, Bool)>,
) {
  answer = some_pair(5, first, gap)
  expect_hints_to_solve(rack_with_decoy(answer.middle, answer.edge), moves)
}

test "even when bells are twins" (moves: List<(u8, u8, Bool)>) {
  expect_hints_to_solve(rack_of("murmur", "tartar"), moves)
}

// A slow, plain model. These are the rows that one bell can make of this one, on a given hook.
fn one_bell_later(row: Row, goal: Pair, hook: Int) -> List<Row> {
  (middles, edges) = (row.reading(:middle), row.reading(:edge))
  is_done =
    List.filled_by(row.hooks.size, i => middles[i] == goal.middle[i] and edges[i] == goal.edge[i])
  var rows = List<Row>()
  for id in row.rack.ids() {
    if is_done[hook] or (row.hook_of(id) is some(at) and is_done[at]) { continue }
    if not row.bell(id).bears(goal.middle[hook], goal.edge[hook]) { continue }
    var next = row
    next.hang(id, hook)
    if next.bell(id).middle != goal.middle[hook] { next.turn(id) }
    rows.push(next)
  }

  rows
}

// Where a hint toward this goal may end.
fn fair_hints(row: Row, goal: Pair, found: [Pair]) -> List<Row> {
  is_any_hidden = row.pairs.any(pair => not pair.is_among(found))
  var repeats = List<Row>()
  for hook in 0..row.hooks.size {
    rows = one_bell_later(row, goal, hook)
    fresh = rows.filter(
      next => not (is_any_hidden and next.solution() is some(pair) and pair.is_among(found))
    )
    if not fresh.is_empty() { return fresh }
    repeats += rows
  }

  repeats.flat_map(next => fair_hints(next, goal, found))
}

// Each unsolved row that's one bell's move from one of the rack's pairs, either way round.
fn near_misses(rack: Rack) -> List<Row> {
  var rows = List<Row>()
  for pair in rack.pairs().flat_map(pair => [pair, pair.turned()]) {
    var solved = Row(rack)
    spell(edit solved, pair.middle, pair.edge)
    for id in rack.ids() {
      var lowered = solved, turned = solved
      lowered.take_down(id)
      turned.turn(id)
      rows += [lowered, turned]
      for hook in 0..rack.hook_count {
        var moved = solved, both = turned
        moved.hang(id, hook)
        both.hang(id, hook)
        rows += [moved, both]
      }
    }
  }

  rows.filter(row => row.solution() is none)
}

test "a hint moves the first bell that finishes no found pair, and goes on only if there's none" {
  set_time_limit(120s)
  rack = each(rack_of("salt", "lime"), rack_with_decoy("moon", "tide"), rack_of("lest", "toll"))
  var found = List<Pair>()
  for pair in rack.pairs() {
    if each(true, false) { found.push(pair) }
  }

  for before in near_misses(rack) {
    var row = copy before
    _ = give(edit row, found)
    expect fair_hints(before, closest(before, goals(before, found)), found).has(row)
  }
}
