import ./helpers { rack_of, rack_with_decoy, shown, some_pair, spell }
import ./rack { Rack }

fn readings(row: Row) -> Text { "{shown(row.reading(:middle))} {shown(row.reading(:edge))}" }

test "on an empty row, hints spell out the pair that the rack was cast from" {
  var row = Row(rack_of("warm", "cold"))
  wanted = row.rack.pairs()
  for expected in ["w... c...", "wa.. co..", "war. col.", "warm cold"] {
    expect give(edit row, wanted) is not none
    expect readings(row) == expected
  }

  expect give(edit row, wanted) is none
}

test "a hint follows the player toward another pair, and the other way round" {
  var row = Row(rack_of("warm", "cold"))
  spell(edit row, "ca", "wo")
  _ = give(edit row, row.rack.pairs())
  expect readings(row) == "cal. wor."
}

test "there's no hint when nothing is wanted" {
  var row = Row(rack_of("warm", "cold"))
  expect give(edit row, []) is none and readings(row) == ".... ...."
}

fn expect_hints_to_solve(take rack: Rack, moves: [(u8, u8, Bool)]) {
  var row = Row(rack)
  for (number, hook, is_turned) in moves {
    id = number % row.rack.bells.size
    row.hang(id, hook % row.hooks.size)
    if is_turned { row.turn(id) }
  }

  wanted = row.rack.pairs()
  for _ in row.hooks { _ = give(edit row, wanted) }
  expect row.solution() is not none
}

test "from any muddle, a hint for each hook solves the rack" (
  first: u16,
  gap: u16,
  moves: List<(u8, u8, Bool)>,
) {
  answer = some_pair(5, first, gap)
  expect_hints_to_solve(rack_with_decoy(answer.middle, answer.edge), moves)
}

test "even when bells are twins" (moves: List<(u8, u8, Bool)>) {
  expect_hints_to_solve(rack_of("murmur", "tartar"), moves)
}
