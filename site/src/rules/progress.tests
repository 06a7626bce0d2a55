const warm_cold = Puzzle(Pair { middle: "warm", edge: "cold" }, "", false)

test "a pair counts once, whichever way round it's found" {
  var progress = Progress()
  calm_word = Pair { middle: "calm", edge: "word" }
  for pair in [calm_word, calm_word.turned(), warm_cold.rack.answer, calm_word] {
    progress.note_pair(warm_cold, pair)
  }

  expect progress.found(warm_cold) == [calm_word, warm_cold.rack.answer]
  expect progress.found(Puzzle(warm_cold.rack.answer, "", true)) == []
}

test "a hint counts only if it came before the first pair" {
  var before = Progress(), after = Progress()
  before.note_hint(warm_cold)
  expect before.standing(warm_cold) == :unsolved
  before.note_pair(warm_cold, warm_cold.rack.answer)
  after.note_pair(warm_cold, warm_cold.rack.answer)
  after.note_hint(warm_cold)
  expect before.standing(warm_cold) == :solved and after.standing(warm_cold) == :solved_unaided
}

test "the next rack is the first that's unsolved, going round from this one" {
  var progress = Progress()
  for level in levels.all {
    if level.number is not 2 | 7 { progress.note_pair(level.puzzle, level.puzzle.rack.answer) }
  }

  expect [0, 2, 3, 7, 24].map(number => progress.level_after(number)?.number) == [2, 7, 7, 2, 2]
}
