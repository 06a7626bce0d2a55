// The player's progress, which every tab shares.
import storage
import ./rules/days
import ./rules/diary { Diary }
import ./rules/pair { Pair }
import ./rules/progress { Progress }
import ./rules/puzzle { Puzzle }
import ./today

live slot = storage.slot("progress", Progress())

// This has a slot of its own, or a tab that still ran an earlier version would drop it as it saved.
live diary_slot = storage.slot("diary", Diary())

pub live progress = @slot.value
pub live diary = @diary_slot.value

pub fn found(puzzle: Puzzle) -> List<Pair> {
  if puzzle.source is :daily(day) { @diary.entry(day).found } else { @progress.found(puzzle) }
}

pub fn note_pair(puzzle: Puzzle, pair: Pair) {
  if puzzle.source is :daily(day) {
    // `today.number` may be a moment behind.
    found_on = days.number_of(today.read_clock())
    @diary_slot.change(it => it.note_pair(day, pair, found_on))
  } else {
    @slot.change(it => it.note_pair(puzzle, pair))
  }
}

pub fn note_hint(puzzle: Puzzle) {
  if puzzle.source is :daily(day) {
    @diary_slot.change(it => it.note_hint(day))
  } else {
    @slot.change(it => it.note_hint(puzzle))
  }
}
