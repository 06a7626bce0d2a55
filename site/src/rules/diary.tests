const warm_cold = Pair { middle: "warm", edge: "cold" }
const calm_word = Pair { middle: "calm", edge: "word" }

test "a streak lasts through the next day, and a late day doesn't mend it" {
  var diary = Diary()
  expect diary.streak(57) == 0 and diary.best_streak() == 0
  for day in 57..=59 { diary.note_pair(day, warm_cold, day) }
  expect [59, 60, 61].map(today => diary.streak(today)) == [3, 3, 0]
  diary.note_pair(60, warm_cold, 61)
  diary.note_pair(61, warm_cold, 61)
  expect diary.streak(61) == 1 and diary.best_streak() == 3 and diary.run_ending(58) == 2
}

test "when the date goes back, a late day stays late, and the best run still counts" {
  var diary = Diary()
  for day in [1, 3, 4] { diary.note_pair(day, warm_cold, day) }
  diary.note_pair(2, warm_cold, 4)
  diary.note_pair(2, calm_word, 2)
  expect [-5, 0, 1, 2].map(today => diary.streak(today)) == [0, 0, 1, 0]
  expect diary.best_streak() == 2
}

// Players' browsers hold this.
test "a diary that was saved is read back" {
  diary = json.decode<Diary>(
    `{"entries":[[57,{"found":[{"middle":"warm","edge":"cold"}],"hint_count":2,"is_on_time":true}]]}`
  )
  expect diary.entry(57) == Entry { found: [warm_cold], hint_count: 2, is_on_time: true }
}

// With so few days, the moves often meet. The clock may go either way between them.
type Near = Int where 1 <= it <= 5
type Act = hint | find_first | find_second
data Move { day: Near, act: Act, is_today: Bool, other_date: Near }

fn Move.date(self) -> Int {
  if @is_today { @day } else { @other_date }
}

fn was_on_time(history: [Move], day: Int) -> Bool {
  history.first_where(move => move.day == day and move.act != :hint)?.date() == day
}

fn run_in(history: [Move], last: Int) -> Int {
  if was_on_time(history, last) { 1 + run_in(history, last - 1) } else { 0 }
}

test "the diary agrees with the whole history of play" (history: List<Move>) {
  var diary = Diary()
  for move in history {
    match move.act {
      :hint => diary.note_hint(move.day)
      :find_first => diary.note_pair(move.day, warm_cold, move.date())
      :find_second => diary.note_pair(move.day, calm_word, move.date())
    }
  }

  for day in 0..=7 {
    acts = history.filter(move => move.day == day).map(move => move.act)
    first_find = acts.find_where(act => act != :hint)
    entry = diary.entry(day)
    expect entry.is_on_time == was_on_time(history, day)
    expect entry.hint_count == (first_find else acts.size)
    expect (entry.standing() == :solved_unaided) == (first_find == 0)
    expect entry.found.size == [Act.find_first, :find_second].count(act => acts.has(act))
    expect diary.streak(day) == run_in(history, if first_find is none { day - 1 } else { day })
  }

  expect diary.best_streak() == List.filled_by(7, day => run_in(history, day)).max()
}
