import ./daily
import ./pair { Pair }

const warm_cold = Pair { middle: "warm", edge: "cold" }

test "a result gives the pairs, the hints before the first, and the run that ends on its day" {
  (hint_count, hints) = each((0, "no hints"), (1, "1 hint"), (2, "2 hints"), (1000, "1000 hints"))
  var diary = Diary()
  for _ in 0..hint_count { diary.note_hint(63) }
  for day in 60..=65 { diary.note_pair(day, warm_cold, day) }
  diary.note_hint(63)
  diary.note_pair(63, Pair { middle: "calm", edge: "word" }, 66)
  expect result_line(diary, 63, 5) == "Two Words From Every Chime 63: 2/5 pairs, {hints}, streak 4"
}

test "a late day has no streak" {
  var diary = Diary()
  diary.note_pair(56, warm_cold, 56)
  diary.note_pair(57, warm_cold, 58)
  expect result_line(diary, 57, 1)
    == "Two Words From Every Chime 57: 1/1 pairs, no hints, played late"
}

test "no day's result has one of its clued words in it, even by chance" {
  set_time_limit(120s)
  var on_time = Diary(), late = Diary()
  for day in 1..=364 {
    answer = daily.puzzle_for(day).rack.answer
    on_time.note_pair(day, answer, day)
    late.note_pair(day, answer, day + 1)
    lines = (result_line(on_time, day, 3) + result_line(late, day, 3)).lower_ascii()
    expect not lines.contains(answer.middle) and not lines.contains(answer.edge)
  }
}
