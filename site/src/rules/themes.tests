import ./puzzle { DecoyChoice, Puzzle }

test "every word in a family is in the word list" {
  for theme in Theme.all {
    for word in theme.members.words() { expect words.has(word) }
  }
}

test "there are plenty of ideas of each length" {
  length: Length = each(3, 4, 5, 6)
  expect ideas_besides(ideas(length)[0].answer, length).size > 150
  expect ideas(length).all(idea => idea.answer.middle.size == length)
}

test "the pair that was just played isn't offered again, either way round" {
  first = ideas(4)[0].answer
  expect ideas_besides(each(first, first.turned()), 4) == ideas(4)[1..]
}

test "no idea needs a bell that has one letter twice" {
  for idea in ideas(each(3, 4, 5, 6)) {
    for i, letter in idea.answer.middle.bytes { expect letter != idea.answer.edge[i] }
  }
}

test "after any random racks, a numbered one is still unsolved, and its star can still be won" {
  var progress = Progress()
  for idea in ideas_besides(Pair { middle: "wet", edge: "dry" }, 5) {
    dealt = Puzzle(idea.answer, idea.clue, :no_decoy)
    progress.note_hint(dealt)
    progress.note_pair(dealt, idea.answer)
  }

  for level in levels.all {
    expect progress.standing(level.puzzle) == :unsolved
    progress.note_pair(level.puzzle, level.puzzle.rack.answer)
    expect progress.standing(level.puzzle) == :solved_unaided
  }
}

data Visit { n: u16, is_turned: Bool, has_decoy: Bool, takes_hint: Bool, solves: Bool }
type Visits = List<Visit> where it.size <= 6

test "the foundry passes over just the racks that were solved, however they were cast" (
  extra: u8,
  visits: Visits,
) {
  length: Length = 3 + extra % 4
  played = ideas(length)[0].answer
  others = ideas_besides(played, length)
  var progress = Progress(), unsolved = copy others
  for visit in visits {
    answer = others[visit.n % others.size].answer
    decoy = DecoyChoice.by_page_if(visit.has_decoy)
    dealt = Puzzle(if visit.is_turned { answer.turned() } else { answer }, "", decoy)
    if visit.takes_hint { progress.note_hint(dealt) }
    if visit.solves {
      // Any of its pairs solves a rack.
      progress.note_pair(dealt, dealt.rack.pairs()[0])
      unsolved.retain(idea => idea.answer != answer)
    }
  }

  expect ideas_to_deal(progress, played, length) == unsolved
}

test "when there's no other left, it may deal any but the current one, even if that's unsolved" {
  played = ideas(3)[1].answer
  others = ideas_besides(played, 3)
  var progress = Progress()
  for idea in others {
    progress.note_pair(Puzzle(idea.answer, "", :no_decoy), idea.answer)
  }

  expect ideas_to_deal(progress, played, 3) == others
  expect ideas_to_deal(progress, others[0].answer, 3).map(idea => idea.answer) == [played]
}
