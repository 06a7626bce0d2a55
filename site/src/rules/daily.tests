import ./levels
import ./themes

fn every_day() -> List<Day> { List.filled_by(364, index => Day(index + 1)) }

test "each week gets harder, from four letters on Monday to a hunt on Sunday" {
  set_time_limit(120s)
  for day in every_day() {
    rack = puzzle_for(day).rack
    size = (rack.hook_count, rack.bells.size)
    expect pair_count(day) == rack.pairs().size
    match days.date_of(day).weekday() {
      1 => expect size == (4, 4)
      2 => expect size == (4, 5)
      3 => expect size == (5, 5)
      4 => expect size == (5, 6)
      5 => expect size == (6, 6)
      6 => expect size == (6, 7)
      else => expect size is (4, 5) | (5, 6) and rack.pairs().size >= 3
    }
  }
}

test "no rack rings the words of another, of a numbered rack or of one that the foundry deals" {
  set_time_limit(120s)
  var taken = Set.of(levels.all.map(level => level.puzzle.rack.answer))
  for length in 4..=6 {
    for idea in themes.ideas_besides(levels.all[0].puzzle.rack.answer, length) {
      taken.add(idea.answer)
    }
  }

  for day in every_day() {
    for pair in cast(day, :no_decoy).rack.pairs() {
      expect not taken.has(pair) and not taken.has(pair.turned())
      taken.add(pair)
    }
  }
}

test "each rack has a clue of its own, which contains neither word" {
  var clues = Set.of(levels.all.map(level => level.puzzle.clue))
  for line in lines {
    clue = line.clue.lower_ascii()
    expect not clue.contains(line.answer.middle) and not clue.contains(line.answer.edge)
    expect not clue.is_blank() and not clues.has(line.clue)
    clues.add(line.clue)
  }
}

test "the racks come round again after 364 days" {
  day: Day = each(1, 2, 63, 364)
  (first, again) = (puzzle_for(day), puzzle_for(day + 364 * each(1, 2, 1000)))
  expect again.rack == first.rack and again.clue == first.clue and again.source != first.source
}

// A new listed word can change a decoy, and then friends who compare a day had different bells.
test "every day keeps the bells that it has been given, in their order" {
  set_time_limit(120s)
  var checksum: u32 = 0
  for day in every_day() {
    for bell in puzzle_for(day).rack.bells {
      checksum = (checksum *% 31 +% u32(bell.middle)) *% 31 +% u32(bell.edge)
    }
  }

  expect checksum == 2_209_254_248
}
