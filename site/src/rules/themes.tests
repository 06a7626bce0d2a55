import ./progress { Progress }
import ./puzzle { Puzzle }

test "every word in a family is in the word list" {
  for theme in Theme.all {
    for word in theme.members.words() { expect words.has(word) }
  }
}

test "there are plenty of ideas of each length" {
  length: Length = each(3, 4, 5, 6)
  expect ideas_besides(ideas(length)[0].answer, length).size > 150
  expect ideas(length).all(idea => idea.answer.middle.size == length)
}

test "the pair that was just played isn't offered again, either way round" {
  first = ideas(4)[0].answer
  expect ideas_besides(each(first, first.turned()), 4) == ideas(4)[1..]
}

test "no idea needs a bell that has one letter twice" {
  for idea in ideas(each(3, 4, 5, 6)) {
    for i, letter in idea.answer.middle.bytes { expect letter != idea.answer.edge[i] }
  }
}

test "after any random racks, a numbered one is still unsolved, and its star can still be won" {
  var progress = Progress()
  for idea in ideas_besides(Pair { middle: "wet", edge: "dry" }, 5) {
    dealt = Puzzle(idea.answer, idea.clue, false)
    progress.note_hint(dealt)
    progress.note_pair(dealt, idea.answer)
  }

  for level in levels.all {
    expect progress.standing(level.puzzle) == :unsolved
    progress.note_pair(level.puzzle, level.puzzle.rack.answer)
    expect progress.standing(level.puzzle) == :solved_unaided
  }
}
