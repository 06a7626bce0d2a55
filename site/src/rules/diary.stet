// What the player has found on each daily rack, and whether that was on time. This is saved in the
// browser.
import json { Json }
import ./days { Day }
import ./pair { Pair }
import ./progress { Standing }

part proofs/diary

// `hint_count` and `is_on_time` are settled by the first pair.
pub data Entry { found: List<Pair> = [], hint_count: Int = 0, is_on_time: Bool = false }
pub Entry is Json

pub fn Entry.is_solved(self) -> Bool { not @found.is_empty() }

pub fn Entry.standing(self) -> Standing {
  claim (result == :unsolved) == @found.is_empty()
  claim (result == :solved_unaided) == (not @found.is_empty() and @hint_count == 0)

  if not @is_solved() { :unsolved } else if @hint_count == 0 { :solved_unaided } else { :solved }
}

// The entries are keyed by the numbers of their days.
pub type Diary { entries: Map<Int, Entry> = Map() }
  claim every day, entry in @entries {
    Day.of(day) is not none and (entry.is_solved() or not entry.is_on_time)
  }

pub Diary is Json

pub fn Diary.new() -> Diary {
  claim every day: Int { result.entry(day) == Entry {} }

  Diary {}
}

pub fn Diary.entry(self, day: Int) -> Entry { @entries.get(day) else Entry {} }

pub fn Diary.is_on_time(self, day: Int) -> Bool { @entry(day).is_on_time }

// `today` is the number of the date on which the pair was found.
pub fn Diary.note_pair(edit self, day: Day, pair: Pair, today: Int) {
  // No find is lost, and none is listed twice.
  spec before = (old self).entry(day)
  claim @entry(day).found
    == if pair.is_among(before.found) { before.found } else { before.found + [pair] }

  // The first pair decides whether the day counts, and later ones don't change that.
  claim @is_on_time(day) == if before.found.is_empty() { today == day } else { before.is_on_time }
  claim @entry(day).hint_count == before.hint_count
  claim @leaves_others_alone(old self, day)

  var entry = @entry(day)
  if pair.is_among(entry.found) { return }
  if not entry.is_solved() { entry.is_on_time = today == day }
  entry.found.push(pair)
  @entries[day] = entry
}

pub fn Diary.note_hint(edit self, day: Day) {
  // Only a hint before the first pair is counted, and no hint changes anything else.
  spec before = (old self).entry(day)
  claim @entry(day).hint_count == before.hint_count + if before.found.is_empty() { 1 } else { 0 }
  claim @entry(day).found == before.found and @is_on_time(day) == before.is_on_time
  claim @leaves_others_alone(old self, day)

  var entry = @entry(day)
  if entry.is_solved() { return }
  entry.hint_count += 1
  @entries[day] = entry
}

spec fn Diary.leaves_others_alone(self, before: Diary, day: Day) -> Bool {
  every other: Int { other == day or @entry(other) == before.entry(other) }
}

// Each of the `length` days that end with `last` is on time.
pub spec fn Diary.has_run(self, last: Int, length: Int) -> Bool {
  length >= 0
    and every day in last - length + 1..=last { 1 <= day <= Int.max_value() and @is_on_time(day) }
}

// How many on-time days in a row end with this one.
pub fn Diary.run_ending(self, last: Int) -> Int {
  claim @has_run(last, result) and not @has_run(last, result + 1)

  var day = last
  while @is_on_time(day) { day -= 1 }
  last - day
}

pub fn Diary.streak(self, today: Int) -> Int {
  spec last = if @entry(today).found.is_empty() { today - 1 } else { today }
  claim @has_run(last, result) and not @has_run(last, result + 1)

  @run_ending(if @entry(today).is_solved() { today } else { today - 1 })
}

// This doesn't ask what today is, so a run isn't lost if the date goes back.
pub fn Diary.best_streak(self) -> Int {
  claim any last: Int { @has_run(last, result) }
  claim every last: Int { not @has_run(last, result + 1) }

  var best = 0, run = 0
  for day in 1..=(@entries.keys().max() else 0) {
    invariant @has_run(day - 1, run) and not @has_run(day - 1, run + 1)
    invariant any last: Int { @has_run(last, best) }
    invariant every last: Int { last >= day or not @has_run(last, best + 1) }

    run = if @is_on_time(day) { run + 1 } else { 0 }
    best = max(best, run)
  }

  best
}
