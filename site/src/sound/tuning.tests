test "each bell is higher than the last, and its edge is a third above its middle" {
  count = each(3..8)
  for id in 0..count {
    (middle, edge) = (note(id, count, :middle), note(id, count, :edge))
    expect edge.pitch - middle.pitch is 3 | 4
    expect middle.other_pitch == edge.pitch and edge.other_pitch == middle.pitch
    if id > 0 { expect middle.pitch > note(id - 1, count, :middle).pitch }
  }
}

// The A that orchestras tune to is four semitones above F.
expect (hertz(4) - 440.0).abs() < 0.01
