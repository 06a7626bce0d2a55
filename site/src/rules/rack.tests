fn cast_words(middle: Str, edge: Str, seed: Int = 1) -> Rack {
  var rng = random.new(seed)
  cast(Pair { middle, edge }, edit rng)
}

fn faces(rack: Rack) -> List<Text> { rack.bells.map(it => "{Char(it.middle)}{Char(it.edge)}") }

test "each bell bears the two words' letters from one position" (seed: u16) {
  rack = cast_words("warm", "cold", seed)
  expect rack.hook_count == 4
  expect faces(rack).sorted() == ["ao", "cw", "dm", "lr"]
}

test "the bells never start in the answer's order" {
  expect faces(cast_words("cat", "dog", each(0..40))) != ["cd", "ao", "gt"]
}

expect cast_words("at", "to") fails :wrong_length
expect cast_words("ringing", "singing") fails :wrong_length
expect cast_words("cat", "bird") fails :different_lengths
expect cast_words("bell", "bell") fails :same_word
expect cast_words("blel", "gong") fails :unlisted("blel")
expect cast_words("bell", "gnog") fails :unlisted("gnog")
