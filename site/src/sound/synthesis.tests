import ../rules/bell { Zone }

const rate = 16_000.0

// How much of this frequency the first half second has.
fn strength(samples: [F32], hertz: F64) -> F64 {
  var x = 0.0, y = 0.0
  for i, sample in samples[..8000] {
    x += F64(sample) * (tau * hertz * F64(i) / rate).cos()
    y += F64(sample) * (tau * hertz * F64(i) / rate).sin()
  }

  x * x + y * y
}

fn peak(samples: [F32]) -> F64 {
  var highest = 0.0
  for sample in samples { highest = max(highest, F64(sample).abs()) }
  highest
}

test "the strongest pitch in a strike is its own note" {
  note = tuning.note(each(0, 3, 6), 7, each(Zone.middle, Zone.edge))
  samples = strike(note, rate)
  own = strength(samples, tuning.hertz(note.pitch))
  for pitch in -15..36 {
    if pitch != note.pitch { expect strength(samples, tuning.hertz(pitch)) < own / 10.0 }
  }
}

test "a strike is loud without clipping, and starts and ends in silence" {
  samples = strike(tuning.note(each(0..7), 7, each(Zone.middle, Zone.edge)), 44_100.0)
  expect 0.4 < peak(samples) < 1.0
  expect samples[0] == 0.0 and peak(samples[samples.size - 100..]) < 0.001
}

test "the echo fades, and differs from ear to ear" {
  left = echo(1, rate)
  expect peak(left[..100]) > 0.9 and peak(left[left.size - 100..]) < 0.001
  expect left != echo(2, rate)
}
