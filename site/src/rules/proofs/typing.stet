part of typing

// Someone who knows one word of any pair can solve the rack by typing it, however the bells were
// left on the mat. The page never calls this.
pub fn type_word(edit row: Row, pair: Pair) {
  proved require row.is_empty(), row.rack.rings(pair)
  claim never panics
  claim row.solution() is some(found) and found.middle == pair.middle

  for hook in 0..row.hooks.size { _ = hang_letter(edit row, hook, pair.middle[hook]) }
}
