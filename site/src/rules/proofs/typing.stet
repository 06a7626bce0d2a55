part of typing

// Someone who knows one word of any pair can solve the rack by typing it, however the bells were
// left on the mat. The page never calls this.
pub fn type_word(edit row: Row, pair: Pair) {
  proved require row.is_empty(), row.rack.rings(pair)
  claim never panics
  claim row.solution() is some(found) and found.middle == pair.middle

  way = fitting.find_way(row.rack.bells, pair) else never
  for hook in 0..row.hooks.size {
    invariant row.rack == old row.rack and row.placed == old row.placed
    invariant every at, letter in row.reading(:middle) {
      letter == if at < hook { some(pair.middle[at]) } else { none }
    }

    invariant hook < row.hooks.size or row.solution() is not none

    spec wanted = row.reading(:middle).with_item_at(hook, some(pair.middle[hook]))
    spec start = range_list(0, way.size).map(at => if at <= hook { way[at] } else { none })
    prove row.is_choice(start, wanted)
    prove if hook == way.size - 1 { row.retyped(start, wanted).rings(pair.middle, pair.edge) }
    _ = hang_letter(edit row, hook, pair.middle[hook])
  }
}

proof fn choice_by_last_hook(row: Row, way: [Int?], letters: [u8?]) {
  require 1 <= letters.size <= row.hooks.size

  spec last = letters.size - 1
  claim row.is_choice(way, letters)
    == (way.size == letters.size
      and row.is_choice(way[..last], letters[..last])
      and row.allows(last, way[last], letters[last])
      and (way[last] is none or not way[..last].has(way[last])))
}
