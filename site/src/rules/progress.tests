const warm_cold = Puzzle(Pair { middle: "warm", edge: "cold" }, "", :no_decoy)

test "a pair counts once, whichever way round it's found" {
  var progress = Progress()
  calm_word = Pair { middle: "calm", edge: "word" }
  for pair in [calm_word, calm_word.turned(), warm_cold.rack.answer, calm_word] {
    progress.note_pair(warm_cold, pair)
  }

  expect progress.found(warm_cold) == [calm_word, warm_cold.rack.answer]
  expect progress.found(Puzzle(warm_cold.rack.answer, "", :by_page)) == []
}

test "a hint counts only if it came before the first pair" {
  var before = Progress(), after = Progress()
  before.note_hint(warm_cold)
  expect before.standing(warm_cold) == :unsolved
  before.note_pair(warm_cold, warm_cold.rack.answer)
  after.note_pair(warm_cold, warm_cold.rack.answer)
  after.note_hint(warm_cold)
  expect before.standing(warm_cold) == :solved and after.standing(warm_cold) == :solved_unaided
}

test "the next rack is the first that's unsolved, going round from this one" {
  var progress = Progress()
  for level in levels.all {
    if level.number is not 2 | 7 { progress.note_pair(level.puzzle, level.puzzle.rack.answer) }
  }

  expect [0, 2, 3, 7, 24].map(number => progress.level_after(number)?.number) == [2, 7, 7, 2, 2]
}

// Players' browsers hold this, so a rack whose name changed would lose its finds and its star.
test "progress that was saved by an earlier version is still found" {
  progress = json.decode<Progress>(
    `{"records":{"cat-dog":{"found":[{"middle":"dog","edge":"cat"}],"was_helped":false},`
      + `"old-new-decoy":{"found":[{"middle":"old","edge":"new"}],"was_helped":true}}}`
  )
  expect progress.found(levels.all[0].puzzle) == [Pair { middle: "dog", edge: "cat" }]
  expect progress.standing(levels.all[0].puzzle) == :solved_unaided
  expect progress.standing(levels.all[12].puzzle) == :solved
  expect progress.unsolved_levels().size == 22
}

test "racks that share a word don't share their finds" {
  var progress = Progress()
  progress.note_pair(warm_cold, warm_cold.rack.answer)
  other = each(Pair { middle: "warm", edge: "cool" }, Pair { middle: "cool", edge: "cold" })
  expect progress.standing(Puzzle(other, "", :no_decoy)) == :unsolved
}

test "a numbered rack and a link with its words keep their finds and hints apart" {
  numbered = levels.all[each(0..24)].puzzle
  answer = numbered.rack.answer
  linked = Puzzle(each(answer, answer.turned()), numbered.clue, each(:no_decoy, :by_page))
  for (first, second) in [(linked, numbered), (numbered, linked)] {
    var progress = Progress()
    progress.note_hint(first)
    progress.note_pair(first, answer)
    expect progress.found(second) == []
    progress.note_pair(second, answer)
    expect progress.standing(first) == :solved and progress.standing(second) == :solved_unaided
  }
}

test "a link keeps the finds that it saved earlier, unless they're a numbered rack's" {
  (middle, edge, decoy, name, is_kept) = each(
    ("moon", "wrap", DecoyChoice.no_decoy, "moon-wrap", true),
    ("dog", "cat", DecoyChoice.no_decoy, "dog-cat", true),
    ("cat", "dog", DecoyChoice.by_page, "cat-dog-decoy", true),
    ("old", "new", DecoyChoice.no_decoy, "old-new", true),
    ("cat", "dog", DecoyChoice.no_decoy, "cat-dog", false),
    ("old", "new", DecoyChoice.by_page, "old-new-decoy", false),
  )
  answer = Pair { middle, edge }
  progress =
    json.decode<Progress>(`{"records":{"` + name + `":{"found":[` + json.encode(answer) + `]}}}`)
  expect progress.has_found(Puzzle(answer, "", decoy), answer) == is_kept
  expect progress.unsolved_levels().size == if is_kept { 24 } else { 23 }
}
