import ./helpers { rack_of, rack_with_decoy, shown, some_pair, spell }
import ./rack { Rack }

fn readings(row: Row) -> Text { "{shown(row.reading(:middle))} {shown(row.reading(:edge))}" }

test "on an empty row, hints spell out the pair that the rack was cast from" {
  var row = Row(rack_of("warm", "cold"))
  for expected in ["w... c...", "wa.. co..", "war. col.", "warm cold"] {
    expect give(edit row, []) is not none
    expect readings(row) == expected
  }

  expect give(edit row, []) is none
}

test "a hint follows the player toward another pair, and the other way round" {
  var row = Row(rack_of("warm", "cold"))
  spell(edit row, "ca", "wo")
  _ = give(edit row, [])
  expect readings(row) == "cal. wor."
}

test "a hint leads away from a pair that's been found, however near the row is to it" {
  var row = Row(rack_of("warm", "cold"))
  spell(edit row, "war", "col")
  for _ in 0..2 { _ = give(edit row, [Pair { middle: "cold", edge: "warm" }]) }
  expect readings(row) == "word calm"
}

test "a solved row is left alone, even with another pair still to find" {
  var row = Row(rack_of("warm", "cold"))
  spell(edit row, "warm", "cold")
  expect give(edit row, [row.rack.answer]) is none and readings(row) == "warm cold"
}

test "a bell that's on the right hook is turned, though it has a twin" {
  var row = Row(rack_of("murmur", "tartar"))
  twins = row.rack.ids().filter(id => row.bell(id).bears('m', 't'))
  twin = twins[each(0, 1)]
  row.hang(twin, 0)
  second = row.rack.ids().first_where(id => row.bell(id).bears('u', 'a')) else panic("no bell")
  row.hang(second, 1)
  row.turn(second)
  row.turn(twin)
  expect readings(row) == "tu.... ma...."
  expect give(edit row, []) == twin and readings(row) == "mu.... ta...."
}

fn expect_hints_to_solve(take rack: Rack, moves: [(u8, u8, Bool)]) {
  var row = Row(rack)
  for (number, hook, is_turned) in moves {
    id = number % row.rack.bells.size
    row.hang(id, hook % row.hooks.size)
    if is_turned { row.turn(id) }
  }

  for _ in row.hooks { _ = give(edit row, []) }
  expect row.solution() is not none
}

test "from any muddle, a hint for each hook solves the rack" (
  first: u16,
  gap: u16,
  moves: List<(u8, u8, Bool)>,
) {
  answer = some_pair(5, first, gap)
  expect_hints_to_solve(rack_with_decoy(answer.middle, answer.edge), moves)
}

test "even when bells are twins" (moves: List<(u8, u8, Bool)>) {
  expect_hints_to_solve(rack_of("murmur", "tartar"), moves)
}
