// The daily racks. lists/daily.txt has a line for each, with its two words and then its clue, and a
// paragraph for each week, from Monday to Sunday.
import ./days { Day }
import ./pair { Pair }
import ./puzzle { DecoyChoice, Puzzle }

const rack_count = 364

data Line { answer: Pair, clue: Text }
type Lines = List<Line> where it.size == rack_count

const file: Str = embed "lists/daily.txt"
const lines: Lines = file.lines().filter(line => not line.is_blank()).map(read_line)

// Only the build calls this, so a line that's cut short stops the build.
fn read_line(text: Str) -> Line {
  (middle, some(rest)) = text.cut(' ') else panic("`{text}` has only one word")
  (edge, some(clue)) = rest.cut(' ') else panic("`{text}` has no clue")
  Line { answer: Pair { middle, edge }, clue }
}

fn line_for(day: Day) -> Line { lines[(day - 1) % rack_count] }

// A rack is only cast when it's opened, since the search for a decoy is slow.
pub fn puzzle_for(day: Day) -> Puzzle {
  claim result.source == :daily(day)
  claim result.rack.answer == line_for(day).answer and result.clue == line_for(day).clue
  claim if days.weekday(day).decoy == :no_decoy { result.rack.decoy is none }

  Puzzle { ..cast(day, days.weekday(day).decoy), source: :daily(day) }
}

// A decoy makes no additional pair, so this does without it.
pub fn pair_count(day: Day) -> Int { cast(day, :no_decoy).rack.pairs().size }

fn cast(day: Day, decoy: DecoyChoice) -> Puzzle {
  line = line_for(day)
  Puzzle(line.answer, line.clue, decoy) catch _ { panic("day {day}'s words can't be cast") }
}

// The racks come round again, with the same bells in the same order.
pub proof fn comes_round(day: Day, later: Day) {
  require later == day + 364
  claim if puzzle_for(day) returns first and puzzle_for(later) returns again {
    again.rack == first.rack and again.clue == first.clue
  }
}
