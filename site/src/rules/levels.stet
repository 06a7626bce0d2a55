// The numbered racks, in four halls. Decoys begin in the third.
import ./pair { Pair }
import ./puzzle { DecoyChoice, Puzzle }

pub table Hall | title: Str       | about: Str                     | decoy: DecoyChoice {
  courtyard    | "The Courtyard"  | "Three bells, then four"       | :no_decoy
  garden       | "The Garden"     | "Four bells, then five"        | :no_decoy
  workshop     | "The Workshop"   | "One bell doesn't belong"      | :by_page
  great_hall   | "The Great Hall" | "Up to six bells, and a decoy" | :by_page
}

pub data Level { key number: Int, hall: Hall, puzzle: Puzzle } where puzzle.source == :numbered

const racks: List<(Hall, Text, Text, Text)> = [
  (:courtyard, "cat", "dog", "Two pets"),
  (:courtyard, "wet", "dry", "Before and after the towel"),
  (:courtyard, "owl", "bat", "They fly by night"),
  (:courtyard, "warm", "cold", "What you're getting, in a guessing game"),
  (:courtyard, "bell", "gong", "Both are made to be struck"),
  (:courtyard, "moon", "tide", "One pulls the other"),

  (:garden, "plum", "pear", "From the orchard"),
  (:garden, "salt", "lime", "On the rim of a glass"),
  (:garden, "river", "ocean", "One ends in the other"),
  (:garden, "bread", "honey", "What the queen ate in the parlor"),
  (:garden, "tiger", "crane", "Two animals that teach kung fu"),
  (:garden, "flute", "cello", "One is blown, and one is bowed"),

  (:workshop, "old", "new", "Rung out, and rung in"),
  (:workshop, "jade", "gold", "An emperor's treasures"),
  (:workshop, "silk", "loom", "The thread, and where it's woven"),
  (:workshop, "fire", "wood", "Two of the five elements"),
  (:workshop, "paper", "brush", "On a calligrapher's desk"),
  (:workshop, "sword", "spear", "Bronze, cast for war"),

  (:great_hall, "storm", "cloud", "Trouble overhead"),
  (:great_hall, "light", "heavy", "The least bell, and the greatest"),
  (:great_hall, "hammer", "chisel", "One strikes the other"),
  (:great_hall, "bronze", "silver", "Not quite first"),
  (:great_hall, "spring", "autumn", "The age when Confucius lived"),
  (:great_hall, "melody", "rhythm", "What the bells have been making all along"),
]

pub const all = numbered()

fn numbered() -> List<Level> {
  var levels = List<Level>()
  for index, (hall, middle, edge, clue) in racks {
    var puzzle = Puzzle(Pair { middle, edge }, clue, hall.decoy)
    puzzle.source = :numbered
    levels.push(Level { number: index + 1, hall, puzzle })
  }

  levels
}

pub fn find(number: Int) -> Level? { all.first_where(level => level.number == number) }
