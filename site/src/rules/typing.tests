import ./bell { Bell }
import ./helpers { rack_of, rack_with_decoy, shown, some_pair }
import ./hint
import ./words

fn after_typing(take row: Row, word: Str) -> Row {
  for letter in word.bytes {
    if row.hooks.find(none) is some(hook) { _ = hang_letter(edit row, hook, letter) }
  }

  row
}

test "either word of any pair solves any rack" (extra: u8, first: u16, gap: u16, seed: u8) {
  answer = some_pair(3 + extra % 4, first, gap)
  empty = Row(rack_with_decoy(answer.middle, answer.edge, seed))
  for pair in empty.pairs.flat_map(pair => [pair, pair.turned()]) {
    expect after_typing(empty, pair.middle).solution()?.middle == pair.middle
  }
}

test "a word whose partner isn't the clue's gets the one that's first in the alphabet" {
  row = Row(rack_of("tarp", "wool", each(0..8)))

  // These bells ring TOOL with both WARP and WRAP.
  expect shown(after_typing(row, "tool").reading(:edge)) == "warp"
}

// A slow, plain model of typing. Until the last hook, it looks only at letters and places.
data Model { bells: List<Bell>, hooks: List<Int?>, typed: Set<Int> }

// Each way to hang the bells so that the hooks have these middles, in the order of the mat.
fn Model.arrangements(self, middles: [u8?], start: [Int?]) -> List<List<Int?>> {
  hook = start.size
  if hook == middles.size { return [start] }
  letter = middles[hook] else return @arrangements(middles, start + [none])

  var found = List<List<Int?>>()
  for id, bell in @bells {
    is_loose = @typed.has(id) or not @hooks.has(some(id))
    is_kept = @hooks[hook] is some(held) and not @typed.has(held)
    may_hang = if is_kept { @hooks[hook] == id } else { is_loose }
    if may_hang and not start.has(some(id)) and (bell.middle == letter or bell.edge == letter) {
      found += @arrangements(middles, start + [some(id)])
    }
  }

  found
}

// The two words that these hooks would ring, if both are listed.
fn Model.words_of(self, hooks: [Int?], middles: [u8?]) -> Pair? {
  var middle = "", edge = ""
  for hook, held in hooks {
    (bell, letter) = (@bells[try held], try middles[hook])
    middle.push(letter)
    edge.push(if bell.middle == letter { bell.edge } else { bell.middle })
  }

  if words.has(middle) and words.has(edge) { Pair { middle, edge } } else { none }
}

fn Model.type_letter(edit self, hook: Int, letter: u8, clued: Pair) {
  var middles = @hooks.map(held => held.map(id => @bells[id].middle))
  middles[hook] = letter
  var ways = @arrangements(middles, [])
  pairs = ways.filter_map(way => @words_of(way, middles)).sorted_by(pair => pair.edge[..])
  if (pairs.first_where(pair => pair == clued or pair.turned() == clued) else pairs.first())
      is some(goal) {
    ways.retain(way => @words_of(way, middles) == goal)
  }

  hooks = ways.min_by(way => (differences(way, @hooks), way[hook] else -1)) else return
  for at, held in hooks {
    id = held else continue
    if not @hooks.has(held) { @typed.add(id) }
    if middles[at] != @bells[id].middle { @bells[id] = @bells[id].turned() }
  }

  @hooks = hooks
}

// How many bells would have to move to get from one of these to the other.
fn differences(one: [Int?], other: [Int?]) -> Int {
  var moved = Set<Int?>()
  for hook, held in one {
    if held != other[hook] {
      moved.add(held)
      moved.add(other[hook])
    }
  }

  moved.keys().count(held => held is not none)
}

fn bells_of(row: Row) -> List<Bell> { row.rack.ids().map(id => row.bell(id)) }

// The model copies the other moves from the row, and works out which bells are still typed.
fn Model.follow(edit self, row: Row) {
  for id, bell in bells_of(row) {
    if @hooks.find(some(id)) != row.hook_of(id) or @bells[id] != bell { _ = @typed.swap_remove(id) }
  }

  @bells = bells_of(row)
  @hooks = row.hooks
}

// The numbers pick a hook, a bell or a letter, counting round.
type Move =
  | any_letter(u8, u8)
  | right_letter(u8)
  | right_word(u8)
  | hang(u8, u8)
  | turn(u8)
  | take_down(u8)
  | hint

fn type_in_both(edit row: Row, edit model: Model, hook: Int, letter: u8) {
  if row.hooks[hook] is not none { return }
  id = hang_letter(edit row, hook, letter)
  model.type_letter(hook, letter, row.rack.answer)
  expect row.hooks == model.hooks and bells_of(row) == model.bells and id == model.hooks[hook]
}

fn make(move: Move, edit row: Row, edit model: Model) {
  (hook_count, bell_count) = (row.hooks.size, row.rack.bells.size)
  known = row.pairs.flat_map(pair => [pair.middle, pair.edge])
  match move {
    :any_letter(hook, n) => {
      letters = row.rack.bells.flat_map(bell => [bell.middle, bell.edge]) + ['z']
      type_in_both(edit row, edit model, hook % hook_count, letters[n % letters.size])
    }
    :right_letter(hook) =>
      type_in_both(edit row, edit model, hook % hook_count, known[0][hook % hook_count])
    :right_word(n) => for hook, letter in known[n % known.size].bytes {
      type_in_both(edit row, edit model, hook, letter)
    }
    :hang(id, hook) => {
      row.hang(id % bell_count, hook % hook_count)
      _ = model.typed.swap_remove(id % bell_count)
    }
    :turn(id) => {
      row.turn(id % bell_count)
      _ = model.typed.swap_remove(id % bell_count)
    }
    :take_down(id) => row.take_down(id % bell_count)
    :hint => { _ = hint.give(edit row, []) }
  }

  model.follow(row)
}

// These have twin bells, bells with one letter twice, and words with several partners.
const tangles = [
  ("moon", "wrap"), ("salt", "lime"), ("river", "ocean"), ("tote", "test"), ("eel", "ooh"),
  ("banana", "cabana"), ("pint", "tool"), ("steel", "least"),
]

test "typing among other moves agrees with a plain model" (n: u8, seed: u8, moves: List<Move>) {
  (middle, edge) = tangles[n % tangles.size]
  var row = Row(rack_with_decoy(middle, edge, seed))
  var model = Model { bells: row.rack.bells, hooks: row.hooks, typed: Set() }
  for move in moves { make(move, edit row, edit model) }
}

test "a bell that has one letter twice is left alone once it's turned, though it looks the same" {
  var row = Row(rack_with_decoy("tote", "test"))
  expect row.bell(0) == Bell { middle: 't', edge: 't' }
  var model = Model { bells: row.rack.bells, hooks: row.hooks, typed: Set() }
  moves: List<Move> = [:right_word(0), :turn(1), :turn(0), :take_down(2), :take_down(4)]
  for move in moves { make(move, edit row, edit model) }
  expect row.hook_of(0) == 2
  make(:right_word(1), edit row, edit model)
  expect row.hook_of(0) == 2 and row.is_full()
}
