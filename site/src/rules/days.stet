// The days of the daily rack: their numbers, their dates and their places in the week.
import time { Date }
import ./puzzle { DecoyChoice }

// Monday 4 January 2027 is day 1. This counts from 1970, as a Date's `day_number` does.
const day_zero = 20_821

// The last day that has a date, which is in the year 9999.
const last = 2_932_896 - day_zero

pub type Day = Int where 1 <= it <= last

// A date before day 1 has a number too, which is 0 or less.
pub fn number_of(date: Date) -> Int { date.day_number() - day_zero }

pub fn on(date: Date) -> Day? { Day.of(number_of(date)) }

pub fn date_of(day: Day) -> Date {
  claim number_of(result) == day

  Date.from_day_number(day + day_zero)
}

pub table Weekday | title: Str  | decoy: DecoyChoice {
  monday          | "Monday"    | :no_decoy
  tuesday         | "Tuesday"   | :by_page
  wednesday       | "Wednesday" | :no_decoy
  thursday        | "Thursday"  | :by_page
  friday          | "Friday"    | :no_decoy
  saturday        | "Saturday"  | :by_page
  sunday          | "Sunday"    | :by_page
}

pub fn weekday(day: Day) -> Weekday { Weekday.all[(day - 1) % 7] }

pub type Refusal = not_a_date | too_early | still_to_come(Day)

// The day that an address names, if it may be opened.
pub fn to_open(written: Str, today: Date) -> Day {
  claim succeeds == (Date.parse(written) is some(date) and 1 <= number_of(date) <= number_of(today))
  claim if succeeds {
    Date.parse(written) is some(date) and number_of(date) == result
  }

  date = Date.parse(written) else fail Refusal.not_a_date
  day = on(date) else fail Refusal.too_early
  if day > number_of(today) { fail Refusal.still_to_come(day) }
  day
}
