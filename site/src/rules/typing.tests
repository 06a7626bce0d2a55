import ./helpers { rack_with_decoy, some_pair }

fn after_typing(take row: Row, word: Str) -> Row {
  for letter in word.bytes {
    if row.hooks.find(none) is some(hook) { _ = hang_letter(edit row, hook, letter) }
  }

  row
}

test "either word of any pair solves any rack" (extra: u8, first: u16, gap: u16, seed: u8) {
  answer = some_pair(3 + extra % 4, first, gap)
  empty = Row(rack_with_decoy(answer.middle, answer.edge, seed))
  for pair in empty.pairs.flat_map(pair => [pair, pair.turned()]) {
    expect after_typing(empty, pair.middle).solution()?.middle == pair.middle
  }
}
