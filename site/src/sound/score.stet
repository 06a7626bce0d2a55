// Turns a row into music. The bells give the tune, and the letters give the rhythm.
import ../rules/bell { Zone }
import ../rules/row { Row }

pub type Part = alone(Zone) | together

pub data Beat { hook: Int, part: Part, length: Duration }

const consonant = 300ms
const vowel = 600ms
const chord = 520ms
const ending = 1100ms

pub fn Part.has(self, zone: Zone) -> Bool { self == :together or self == :alone(zone) }

pub fn Beat.strikes(self, hook: Int, zone: Zone) -> Bool { @hook == hook and @part.has(zone) }

// One reading, from left to right. An empty hook is a rest.
pub fn melody(row: Row, zone: Zone) -> List<Beat> {
  letters = row.reading(zone)
  List.filled_by(letters.size, hook => Beat {
    hook,
    part: :alone(zone),
    length: length_of(letters, hook),
  })
}

fn length_of(letters: [u8?], hook: Int) -> Duration {
  if hook == letters.size - 1 { return ending }
  if letters[hook] is some('a' | 'e' | 'i' | 'o' | 'u') { vowel } else { consonant }
}

fn duet(row: Row) -> List<Beat> {
  last = row.hooks.size - 1
  List.filled_by(row.hooks.size, hook => Beat {
    hook,
    part: :together,
    length: if hook == last { ending } else { chord },
  })
}

// What a solved rack plays: one word, then the other, and then both.
pub fn finale(row: Row) -> List<Beat> {
  spec count = row.hooks.size
  claim result.size == 3 * count
  claim every hook in 0..count {
    (result[hook].hook, result[hook].part) == (hook, :alone(:middle))
      and (result[count + hook].hook, result[count + hook].part) == (hook, :alone(:edge))
      and (result[2 * count + hook].hook, result[2 * count + hook].part) == (hook, :together)
  }

  melody(row, :middle) + melody(row, :edge) + duet(row)
}
