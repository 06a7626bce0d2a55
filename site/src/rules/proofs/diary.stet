part of diary

// Whatever the clock says, no hint or find on any day takes away what has been earned, or makes up
// for a day that was missed. The page never calls this.
pub fn play_day(edit diary: Diary, played: Day, find: Pair?, today: Int) {
  claim every day: Int {
    if (old diary).entry(day).is_solved() {
      diary.is_on_time(day) == (old diary).is_on_time(day)
        and diary.entry(day).standing() == (old diary).entry(day).standing()
    }
  }

  claim every day: Int {
    if day != today { diary.is_on_time(day) == (old diary).is_on_time(day) }
  }

  claim every day: Int {
    if (old diary).is_on_time(day) { diary.is_on_time(day) }
  }

  if find is some(pair) { diary.note_pair(played, pair, today) } else { diary.note_hint(played) }
}
