import ./helpers { rack_of, shown, spell }

test "the words that a rack was cast from solve it, either way round" {
  (middle, edge) = each(("warm", "cold"), ("cold", "warm"))
  var row = Row(rack_of("warm", "cold"))
  spell(edit row, middle, edge)
  expect row.solution() == Pair { middle, edge }
}

test "so does any other pair of listed words" {
  (middle, edge) = each(("ward", "colm"), ("word", "calm"), ("card", "wolm"))
  var row = Row(rack_of("warm", "cold"))
  spell(edit row, middle, edge)
  expect (row.solution() is not none) == (middle == "word")
}

test "one word is recognized, but isn't enough" {
  var row = Row(rack_of("warm", "cold"))
  spell(edit row, "worm", "cald")
  expect row.word(:middle) == "worm" and row.word(:edge) is none and row.solution() is none
}

test "shorter words don't count while a hook is empty" {
  var row = Row(rack_of("cart", "pine"))
  spell(edit row, "car", "pin")
  expect shown(row.reading(:middle)) == "car." and shown(row.reading(:edge)) == "pin."
  expect row.word(:middle) is none and not row.is_full()
}

test "a bell that's in the way changes places with the one that's hung" {
  var row = Row(rack_of("cat", "dog"))
  row.hang(0, 0)
  row.hang(1, 2)
  row.hang(0, 2)
  expect row.hooks == [1, none, 0]
  row.hang(2, 0)
  expect row.hooks == [2, none, 0]
  row.take_down(0)
  expect row.hooks == [2, none, none]
}
