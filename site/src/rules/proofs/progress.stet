part of progress

// Whatever words and decoy a link has, neither a hint nor a find on its rack changes what's kept
// for any numbered one. The page never calls this.
pub fn play_link(
  edit progress: Progress,
  answer: Pair,
  clue: Str,
  wants_decoy: Bool,
  own_decoy: Bell?,
  find: Pair?,
  level: Level,
) {
  claim if levels.all.has(level) {
    progress.record(level.puzzle) == (old progress).record(level.puzzle)
  }

  puzzle = match own_decoy {
    some(decoy) => Puzzle(answer, clue, false).with_own_decoy(decoy)
    none => Puzzle(answer, clue, wants_decoy)
  }

  if find is some(pair) { progress.note_pair(puzzle, pair) } else { progress.note_hint(puzzle) }
}
