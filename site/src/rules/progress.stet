// What the player has found so far. This is saved in the browser.
import json { Json }
import ./levels { Level }
import ./pair { Pair }
import ./puzzle { DecoyChoice, Puzzle, name_of }

part proofs/progress

pub type Standing = unsolved | solved | solved_unaided

// A hint only counts against the first pair, so `was_helped` is settled once there's one.
data Record { found: List<Pair> = [], was_helped: Bool = false }
Record is Json

// The records are keyed by `key_of` their puzzles.
pub type Progress { records: Map<Text, Record> = Map() }
pub Progress is Json

pub fn Progress.new() -> Progress { Progress {} }

fn key_of(puzzle: Puzzle) -> Text {
  if puzzle.source == :numbered { puzzle.name() } else { link_key(puzzle.name()) }
}

// Players' browsers hold finds under the puzzles' names, so a rack from a link is kept under its
// name too, unless a numbered rack has that one.
fn link_key(name: Str) -> Text {
  claim every level in levels.all { result != level.puzzle.name() }

  if levels.all.any(level => level.puzzle.name() == name) { "/link/{name}" } else { name }
}

fn Progress.record(self, puzzle: Puzzle) -> Record { @records.get(key_of(puzzle)) else Record {} }

// The pairs in the order that they were found, each one way round only.
pub fn Progress.found(self, puzzle: Puzzle) -> List<Pair> { @record(puzzle).found }

pub fn Progress.has_found(self, puzzle: Puzzle, pair: Pair) -> Bool {
  pair.is_among(@found(puzzle))
}

pub fn Progress.note_pair(edit self, puzzle: Puzzle, pair: Pair) {
  // No find is lost, and none is listed twice.
  spec before = (old self).found(puzzle)
  claim @found(puzzle) == if pair.is_among(before) { before } else { before + [pair] }

  // The first pair earns a star, unless there was a hint, and later ones don't change that.
  claim @record(puzzle).was_helped == (old self).record(puzzle).was_helped
  claim @leaves_others_alone(old self, puzzle)

  if @has_found(puzzle, pair) { return }
  @records.get_or_insert(key_of(puzzle), Record {}).found.push(pair)
}

pub fn Progress.note_hint(edit self, puzzle: Puzzle) {
  claim @found(puzzle) == (old self).found(puzzle)

  // A hint never gives a star or takes one away. Before the first pair, it rules one out.
  claim @standing(puzzle) == (old self).standing(puzzle)
  claim if @found(puzzle).is_empty() { @record(puzzle).was_helped }
  claim @leaves_others_alone(old self, puzzle)

  edit record = @records.get_or_insert(key_of(puzzle), Record {})
  if record.found.is_empty() { record.was_helped = true }
}

spec fn Progress.leaves_others_alone(self, before: Progress, puzzle: Puzzle) -> Bool {
  every name: Text {
    name == key_of(puzzle) or @records.get(name) == before.records.get(name)
  }
}

pub fn Progress.standing(self, puzzle: Puzzle) -> Standing {
  claim (result == :unsolved) == @found(puzzle).is_empty()
  claim (result == :solved_unaided)
    == (not @found(puzzle).is_empty() and not @record(puzzle).was_helped)

  record = @record(puzzle)
  if record.found.is_empty() {
    :unsolved
  } else if record.was_helped {
    :solved
  } else {
    :solved_unaided
  }
}

// Whether a rack from a link with these two words has been solved, either way round, with a decoy
// or without. This goes by names, since casting the racks would take a search for each decoy.
pub fn Progress.has_solved_link(self, answer: Pair) -> Bool {
  claim every puzzle: Puzzle {
    if puzzle.source == :link
        and puzzle.rack.answer.is_same_as(answer)
        and @standing(puzzle) != :unsolved {
      result
    }
  }

  turned = answer.turned()
  names = [
    name_of(answer, false),
    name_of(answer, true),
    name_of(turned, false),
    name_of(turned, true),
  ]
  names.any(name => @records.get(link_key(name)) is some(record) and not record.found.is_empty())
}

pub fn Progress.unsolved_levels(self) -> List<Level> {
  levels.all.filter(level => @standing(level.puzzle) == :unsolved)
}

// The first unsolved rack after this one, going round to any that were skipped.
pub fn Progress.level_after(self, number: Int) -> Level? {
  others = @unsolved_levels().filter(level => level.number != number)
  others.min_by(level => (level.number < number, level.number))
}
