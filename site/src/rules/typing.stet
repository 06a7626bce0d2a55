// Chooses the bells for the letters that the player types. Those that were typed earlier may be
// chosen again, so nobody has to guess which of two bells with the same letter is the right one.
import ./fitting
import ./pair { Pair }
import ./row { Row }

part proofs/typing

// Shows the letter in the middle of an empty hook, and returns the bell that gives it.
pub fn hang_letter(edit row: Row, hook: Int, letter: u8) -> Int? {
  require 0 <= hook < row.hooks.size, row.hooks[hook] is none
  spec before = old row
  spec wanted = before.reading(:middle).with_item_at(hook, some(letter))
  claim never panics
  claim row.rack == before.rack and row.placed == before.placed and result == row.hooks[hook]

  // The key does nothing only if no exchange would free a bell for it.
  claim (result is not none) == any way: List<Int?> { before.is_choice(way, wanted) }
  claim if result is none { row == before } else { row.reading(:middle) == wanted }

  // A bell that the player or a hint placed is never moved or turned.
  claim every at, held in before.hooks {
    if before.placed[at] and held is some(id) {
      row.hooks[at] == id and row.turns[id] == before.turns[id]
    }
  }

  // If any choice of bells would solve the rack, it's solved.
  claim every way: List<Int?> {
    if before.is_choice(way, wanted) and before.retyped(way, wanted).solution() is not none {
      row.solution() is not none
    }
  }

  var letters = row.reading(:middle)
  letters[hook] = letter
  rows = choices(row, letters).map(way => row.retyped(way, letters))
  prove letters == wanted
  prove every way: List<Int?> {
    if row.is_choice(way, letters) { rows.has(row.retyped(way, letters)) }
  }

  row = try best(rows, row, hook)
  row.hooks[hook]
}

// Every way of hanging bells to show these letters that leaves the placed ones alone.
fn choices(row: Row, letters: [u8?]) -> List<List<Int?>> {
  proved require letters.size == row.hooks.size
  claim never panics
  claim every way: List<Int?> { result.has(way) == row.is_choice(way, letters) }

  var ways: List<List<Int?>> = [[]]
  for hook in 0..letters.size {
    // These are all of the choices for the hooks so far, so none ever has to be taken back.
    invariant every way: List<Int?> { ways.has(way) == row.is_choice(way, letters[..hook]) }

    ways = one_hook_further(row, ways, letters[..hook + 1])
  }

  ways
}

fn one_hook_further(row: Row, starts: [List<Int?>], letters: [u8?]) -> List<List<Int?>> {
  proved require 1 <= letters.size <= row.hooks.size
  proved require every way: List<Int?> {
    starts.has(way) == row.is_choice(way, letters[..letters.size - 1])
  }

  claim never panics
  claim every way: List<Int?> { result.has(way) == row.is_choice(way, letters) }

  hook = letters.size - 1
  allowed = offers(row, hook, letters[hook])
  ways = starts.flat_map(start => continuations(start, allowed))
  prove every way in ways { row.is_choice(way, letters) }

  prove every way: List<Int?> {
    if row.is_choice(way, letters) { ways.has(way) }
  } by {
    choice_by_last_hook(row, way, letters)
  }

  ways
}

// The bells that typing may leave on this hook, or just none if it's to stay empty.
fn offers(row: Row, hook: Int, letter: u8?) -> List<Int?> {
  proved require 0 <= hook < row.hooks.size
  claim never panics
  claim every held: Int? { result.has(held) == row.allows(hook, held, letter) }

  var allowed = List<Int?>()
  if row.allows(hook, none, letter) { allowed.push(none) }
  for id in 0..row.rack.bells.size {
    invariant every held: Int? {
      allowed.has(held) == (row.allows(hook, held, letter) and (held else -1) < id)
    }

    if row.allows(hook, id, letter) { allowed.push(id) }
  }

  allowed
}

// Each way to add one of these to `start`, without using a bell twice.
fn continuations(start: [Int?], allowed: [Int?]) -> List<List<Int?>> {
  claim every way: List<Int?> {
    result.has(way)
      == (way.size == start.size + 1
        and way[..start.size] == start
        and allowed.has(way[start.size])
        and (way[start.size] is none or not start.has(way[start.size])))
  }

  allowed.filter(held => held is none or not start.has(held)).map(held => start + [held])
}

fn best(rows: [Row], before: Row, hook: Int) -> Row? {
  proved require every after in rows {
    0 <= hook < after.hooks.size and after.hooks[hook] is not none
  }

  claim never panics
  claim if result is some(row) { rows.has(row) } else { rows.is_empty() }
  claim every other in rows {
    if other.solution() is not none { result is some(row) and row.solution() is not none }
  }

  rows.min_by(after => (merit(after), disturbance(before, after, hook)))
}

// The clue's pair comes first, then the others by their edge words, and then all that isn't solved.
// Rows with an empty hook are all alike here, so the choice among them gives nothing away.
fn merit(row: Row) -> (Int, Text) {
  claim (result.0 < 2) == (row.solution() is not none)

  pair = row.solution() else return (2, "")
  (if pair.is_same_as(row.rack.answer) { 0 } else { 1 }, pair.edge)
}

// The least is to take the first bell on the mat that bears the letter, and exchange none.
fn disturbance(before: Row, after: Row, hook: Int) -> (Int, Int) {
  changed = before.rack.ids().count(id => before.hook_of(id) != after.hook_of(id))
  (changed, after.hooks[hook] else never)
}
