part of progress

// Whatever words and decoy a link has, neither a hint nor a find on its rack changes what's kept
// for any numbered one. The page never calls this.
pub fn play_link(
  edit progress: Progress,
  answer: Pair,
  clue: Str,
  decoy: DecoyChoice,
  find: Pair?,
  level: Level,
) {
  claim if levels.all.has(level) {
    progress.record(level.puzzle) == (old progress).record(level.puzzle)
  }

  puzzle = Puzzle(answer, clue, decoy)
  if find is some(pair) { progress.note_pair(puzzle, pair) } else { progress.note_hint(puzzle) }
}
