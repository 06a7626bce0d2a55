fn date(written: Str) -> Date { Date.parse(written) else panic("that's no date") }

test "days are numbered from 4 January 2027, through leap days" {
  (written, day) =
    each(("2027-01-04", 1), ("2027-03-01", 57), ("2028-01-03", 365), ("2028-03-01", 423))
  expect on(date(written)) == day and "{date_of(day)}" == written
}

expect on(date("2027-01-03")) is none and on(date("9999-12-31")) is not none

test "a day's weekday is its date's" (day: Day) {
  expect Int(weekday(day)) + 1 == date_of(day).weekday()
}

test "only a date from day 1 to today can be opened" {
  today = date("2027-03-01")
  expect to_open("2027-01-04", today) == 1 and to_open("2027-03-01", today) == 57
  expect to_open("2027-03-02", today) fails :still_to_come(58)
  expect to_open("2027-01-03", today) fails :too_early
  expect to_open("2027-01-04", date("2026-12-25")) fails :still_to_come(1)
  for written in ["2027-02-30", "2027-3-1", "", "57", "today", "2027-03-01T00:00"] {
    expect to_open(written, today) fails :not_a_date
  }
}
