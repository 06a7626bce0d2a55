// Works out the sound of a bell, and of the hall that it hangs in, sample by sample.
import math { tau }
import random
import ./tuning { Note }

const ring_seconds = 2.8
const attack_seconds = 0.002
const echo_seconds = 1.6

// One of the ways in which bronze vibrates. It takes `life` seconds to fade to about a third.
data Partial { ratio: F64, loudness: F64, life: F64 }

// The overtones aren't whole multiples of the note, which is what makes them sound like metal. The
// second partial is a little out of tune with the first, so that the note shimmers.
const middle_partials = [
  Partial { ratio: 1.0, loudness: 0.42, life: 0.75 },
  Partial { ratio: 1.006, loudness: 0.08, life: 0.9 },
  Partial { ratio: 2.01, loudness: 0.08, life: 0.4 },
  Partial { ratio: 2.76, loudness: 0.13, life: 0.22 },
  Partial { ratio: 4.07, loudness: 0.06, life: 0.12 },
  Partial { ratio: 5.43, loudness: 0.05, life: 0.06 },
  Partial { ratio: 8.21, loudness: 0.03, life: 0.02 },
]

// The edge is brighter, and dies away sooner.
const edge_partials = [
  Partial { ratio: 1.0, loudness: 0.38, life: 0.6 },
  Partial { ratio: 1.005, loudness: 0.06, life: 0.7 },
  Partial { ratio: 2.42, loudness: 0.12, life: 0.28 },
  Partial { ratio: 3.01, loudness: 0.12, life: 0.24 },
  Partial { ratio: 4.62, loudness: 0.08, life: 0.13 },
  Partial { ratio: 6.27, loudness: 0.06, life: 0.07 },
  Partial { ratio: 9.13, loudness: 0.04, life: 0.02 },
]

// No strike is perfectly placed, so the bell's other note sounds faintly too.
const sympathy = Partial { ratio: 1.0, loudness: 0.025, life: 0.4 }
const mallet = Partial { ratio: 0.41, loudness: 0.1, life: 0.012 }

pub fn strike(note: Note, sample_rate: F64) -> List<F32> {
  var wave = List.filled(sample_count(ring_seconds, sample_rate), 0.0)
  hertz = tuning.hertz(note.pitch)
  partials = if note.zone == :middle { middle_partials } else { edge_partials }
  for partial in partials { add(edit wave, partial, hertz, sample_rate) }
  add(edit wave, mallet, hertz, sample_rate)
  add(edit wave, sympathy, tuning.hertz(note.other_pitch), sample_rate)

  // Easing in and out keeps the ends from clicking.
  List.filled_by(wave.size, i => {
    seconds = F64(i) / sample_rate
    F32(wave[i] * min(seconds / attack_seconds, 1.0) * min(ring_seconds - seconds, 1.0))
  })
}

// A fading sine wave is the height of a point that spirals inward. Turning that point a step at a
// time is far quicker than working out a sine for each sample.
fn add(edit wave: [F64], partial: Partial, note_hertz: F64, sample_rate: F64) {
  hertz = note_hertz * partial.ratio
  if hertz >= sample_rate / 2.0 { return }

  angle = tau * hertz / sample_rate
  fade = (-1.0 / (partial.life * sample_rate)).exp()
  (cosine, sine) = (angle.cos() * fade, angle.sin() * fade)
  var x = partial.loudness, y = 0.0
  for edit sample in wave {
    sample += y
    (x, y) = (x * cosine - y * sine, x * sine + y * cosine)
  }
}

// How the hall answers a click: with noise that fades. Each ear should get a seed of its own.
pub fn echo(seed: Int, sample_rate: F64) -> List<F32> {
  var rng = random.new(seed)
  count = sample_count(echo_seconds, sample_rate)
  List.filled_by(count, i => {
    left = 1.0 - F64(i) / F64(count)
    F32((rng.float() * 2.0 - 1.0) * left * left * left)
  })
}

fn sample_count(seconds: F64, sample_rate: F64) -> Int {
  (seconds * sample_rate).to_int() else panic("the sample rate isn't a finite number")
}
