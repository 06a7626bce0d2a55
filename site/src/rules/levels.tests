import ./helpers { pairs_by_trial, rack_of }

test "every rack can be solved, and has a decoy just when its hall says so" {
  level = all[each(0..24)]
  rack = level.puzzle.rack
  expect rack.pairs().any(pair => pair.is_same_as(level.puzzle.rack.answer))
  expect (rack.decoy is not none) == (level.number > 12)
  expect rack.bells.size == rack.hook_count + if level.number > 12 { 1 } else { 0 }
}

test "no rack's decoy makes another pair, however the bells are hung" {
  set_time_limit(120s)
  puzzle = all[each(12..24)].puzzle
  (tricky, plain) = (puzzle.rack, rack_of(puzzle.rack.answer.middle, puzzle.rack.answer.edge))
  expect pairs_by_trial(tricky.bells, tricky.hook_count)
    == pairs_by_trial(plain.bells, plain.hook_count)
}

test "no clue gives away a word" {
  for level in all {
    clue = level.puzzle.clue.lower_ascii()
    expect not clue.contains(level.puzzle.rack.answer.middle)
    expect not clue.contains(level.puzzle.rack.answer.edge)
  }
}

expect all.size == 24
expect find(1)?.puzzle.clue == "Two pets" and find(0) is none and find(25) is none
