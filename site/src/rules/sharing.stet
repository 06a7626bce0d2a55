// A day's result, in a line to send to friends.
import ./days { Day }
import ./diary { Diary }

pub fn result_line(diary: Diary, day: Day, pair_count: Int) -> Text {
  entry = diary.entry(day)
  pairs = "{entry.found.size}/{pair_count} pairs"
  hints = match entry.hint_count {
    0 => "no hints"
    1 => "1 hint"
    else => "{entry.hint_count} hints"
  }

  timing = if entry.is_on_time { "streak {diary.run_ending(day)}" } else { "played late" }
  "Two Words From Every Chime {day}: {pairs}, {hints}, {timing}"
}

// Two players whose counts agree share the same line, whatever words they found. So it can't give
// any away.
pub proof fn tells_only_counts(one: Diary, other: Diary, day: Day, pair_count: Int) {
  require one.entry(day).found.size == other.entry(day).found.size
  require one.entry(day).hint_count == other.entry(day).hint_count
  require one.run_ending(day) == other.run_ending(day)
  claim result_line(one, day, pair_count) == result_line(other, day, pair_count)
}
