// What the player has found so far. This is saved in the browser.
import json { Json }
import ./levels { Level }
import ./pair { Pair }
import ./puzzle { Puzzle }

pub type Standing = unsolved | solved | solved_unaided

// A hint only counts against the first pair, so `was_helped` is settled once there's one.
data Record { found: List<Pair> = [], was_helped: Bool = false }
Record is Json

// The records are keyed by the puzzles' names.
pub type Progress { records: Map<Text, Record> = Map() }
pub Progress is Json

pub fn Progress.new() -> Progress { Progress {} }

fn Progress.record(self, puzzle: Puzzle) -> Record { @records.get(puzzle.name()) else Record {} }

// The pairs in the order that they were found, each one way round only.
pub fn Progress.found(self, puzzle: Puzzle) -> List<Pair> { @record(puzzle).found }

pub fn Progress.has_found(self, puzzle: Puzzle, pair: Pair) -> Bool {
  pair.is_among(@found(puzzle))
}

pub fn Progress.note_pair(edit self, puzzle: Puzzle, pair: Pair) {
  if @has_found(puzzle, pair) { return }
  @records.get_or_insert(puzzle.name(), Record {}).found.push(pair)
}

pub fn Progress.note_hint(edit self, puzzle: Puzzle) {
  edit record = @records.get_or_insert(puzzle.name(), Record {})
  if record.found.is_empty() { record.was_helped = true }
}

pub fn Progress.standing(self, puzzle: Puzzle) -> Standing {
  record = @record(puzzle)
  if record.found.is_empty() {
    :unsolved
  } else if record.was_helped {
    :solved
  } else {
    :solved_unaided
  }
}

pub fn Progress.unsolved_levels(self) -> List<Level> {
  levels.all.filter(level => @standing(level.puzzle) == :unsolved)
}

// The first unsolved rack after this one, going round to any that were skipped.
pub fn Progress.level_after(self, number: Int) -> Level? {
  others = @unsolved_levels().filter(level => level.number != number)
  others.min_by(level => (level.number < number, level.number))
}
