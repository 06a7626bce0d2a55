// What the tests of the rules share.
import random
import ./pair { Pair }
import ./rack { Rack }
import ./row { Row }

pub fn rack_of(middle: Str, edge: Str, seed: Int = 1) -> Rack {
  var rng = random.new(seed)
  rack.cast(Pair { middle, edge }, edit rng)
}

// Hangs bells from the mat on the first hooks, so that they give these letters.
pub fn spell(edit hanging: Row, middle: Str, edge: Str) {
  for hook in 0..middle.size {
    id = hanging.on_mat().first_where(id => hanging.bell(id).bears(middle[hook], edge[hook]))
      else panic("no bell is left that has those letters")
    hanging.hang(id, hook)
    if hanging.bell(id).middle != middle[hook] { hanging.turn(id) }
  }
}

// The reading, with a dot for each empty hook.
pub fn shown(reading: [u8?]) -> Text { reading.map(letter => "{Char(letter else '.')}").join("") }
