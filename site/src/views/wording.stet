// The sentences that tell the player how things stand.
import time { YearMonth }
import ../rules/bell { Bell, Zone }
import ../rules/days { Day }
import ../rules/pair { Pair }
import ../rules/row { Row }

pub fn capital(letter: u8) -> Text { "{Char(letter)}".upper_ascii() }

pub fn bell_name(bell: Bell) -> Text { "{capital(bell.middle)} and {capital(bell.edge)}" }

// What a screen reader calls a bell.
pub fn bell_label(row: Row, id: Int) -> Text {
  bell = row.bell(id)
  hook = row.hook_of(id) else return "Hang {bell_name(bell)}"
  "Turn {bell_name(bell)} on hook {hook + 1}"
}

pub fn pair_name(pair: Pair) -> Text { "{pair.middle} / {pair.edge}".upper_ascii() }

pub fn month_name(month: YearMonth) -> Text { "{time.month_names[month.month - 1]} {month.year}" }

pub fn long_date(day: Day) -> Text {
  date = days.date_of(day)
  "{days.weekday(day).title} {date.day} {month_name(date.year_month())}"
}

fn spelling(row: Row, zone: Zone) -> Text {
  row.reading(zone).filter_map(letter => letter.map(capital)).join("")
}

pub fn status(row: Row) -> Text {
  if not row.is_full() { return "Spell one word in gold, and another in jade." }

  (middle, edge) = (spelling(row, :middle), spelling(row, :edge))
  match (row.word(:middle), row.word(:edge)) {
    (some(_), some(_)) => "{middle} and {edge} ring true."
    (some(_), none) => "{middle} is a word, but {edge} isn't in the list."
    (none, some(_)) => "{edge} is a word, but {middle} isn't in the list."
    (none, none) => "Neither {middle} nor {edge} is in the word list."
  }
}

pub fn advice(row: Row, unfound_count: Int) -> Text {
  if row.solution() is not none { return what_is_left(unfound_count) }
  if row.is_empty() {
    return if row.rack.decoy is none {
      "Tap a bell to hang it, or drag it to any hook."
    } else {
      "One of these bells doesn't belong, and will stay on the mat."
    }
  }

  if row.is_full() and row.rack.decoy is not none {
    return "To try the bell that's left, drag it onto another, or take one down."
  }

  "Tap a hanging bell to swap its letters, or drag it to move it."
}

fn what_is_left(unfound_count: Int) -> Text {
  if unfound_count == 0 { return "These bells hide no more pairs." }
  "These bells hide {unfound_count.with_noun("more pair", "more pairs")}, if you care to look."
}
