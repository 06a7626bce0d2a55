import ../rules/helpers { rack_of, spell }

test "vowels are held, so each word has a rhythm of its own" {
  var row = Row(rack_of("moon", "tide"))
  spell(edit row, "moon", "tide")
  expect melody(row, :middle).map(beat => beat.length) == [300ms, 600ms, 600ms, 1100ms]
  expect melody(row, :edge).map(beat => beat.length) == [300ms, 600ms, 300ms, 1100ms]
}
