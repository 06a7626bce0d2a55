// Which notes the bells sound. Their middles make a pentatonic scale, and each edge is a third
// above its middle, as on the bells of Marquis Yi.
import ../rules/bell { Zone }

// One of a bell's two notes. Pitches are in semitones above the tonic.
pub data Note { pitch: Int, other_pitch: Int, zone: Zone }

const tonic_hertz = 349.23

// A bell's pitch goes by its place on the mat, so it says nothing about where the bell belongs.
table scale(bell_count: Int) -> List<Int> {
  3    => [0, 4, 9]
  4    => [0, 4, 7, 9]
  5    => [0, 2, 4, 7, 9]
  6    => [0, 2, 4, 7, 9, 12]
  else => [-3, 0, 2, 4, 7, 9, 12]
}

// The third is major or minor, whichever stays in the key.
fn third_above(pitch: Int) -> Int {
  pitch + if pitch.floor_mod(12) is 0 | 7 { 4 } else { 3 }
}

pub fn note(bell: Int, bell_count: Int, zone: Zone) -> Note {
  middle = scale(bell_count)[bell]
  edge = third_above(middle)
  match zone {
    :middle => Note { pitch: middle, other_pitch: edge, zone }
    :edge => Note { pitch: edge, other_pitch: middle, zone }
  }
}

pub fn hertz(pitch: Int) -> F64 { tonic_hertz * (2.0).pow(F64(pitch) / 12.0) }
