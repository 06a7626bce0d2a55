// The player's progress, which every tab shares.
import storage
import ./rules/pair { Pair }
import ./rules/progress { Progress }
import ./rules/puzzle { Puzzle }

live slot = storage.slot("progress", Progress())

pub live progress = @slot.value

pub fn note_pair(puzzle: Puzzle, pair: Pair) { @slot.change(it => it.note_pair(puzzle, pair)) }

pub fn note_hint(puzzle: Puzzle) { @slot.change(it => it.note_hint(puzzle)) }
