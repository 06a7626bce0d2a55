import ./helpers { rack_of }

fn faces(rack: Rack) -> List<Text> { rack.bells.map(it => "{Char(it.middle)}{Char(it.edge)}") }

test "each bell bears the two words' letters from one position" (seed: u16) {
  rack = rack_of("warm", "cold", seed)
  expect rack.hook_count == 4
  expect faces(rack).sorted() == ["ao", "cw", "dm", "lr"]
}

test "the bells never start in the answer's order" {
  expect faces(rack_of("cat", "dog", each(0..40))) != ["cd", "ao", "gt"]
}

expect rack_of("at", "to") fails :wrong_length
expect rack_of("ringing", "singing") fails :wrong_length
expect rack_of("cat", "bird") fails :different_lengths
expect rack_of("bell", "bell") fails :same_word
expect rack_of("blel", "gong") fails :unlisted("blel")
expect rack_of("bell", "gnog") fails :unlisted("gnog")
