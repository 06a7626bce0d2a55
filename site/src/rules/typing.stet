// Chooses the bells for the letters that the player types.
import ./bell { Zone }
import ./pair { Pair }
import ./row { Row }

part proofs/typing

// Hangs a bell from the mat with this letter in its middle, and returns the bell.
pub fn hang_letter(edit row: Row, hook: Int, letter: u8) -> Int? {
  require 0 <= hook < row.hooks.size

  id = try row.on_mat().first_where(id => Zone.all.any(zone => row.bell(id).letter(zone) == letter))
  if row.bell(id).middle != letter { row.turn(id) }
  row.hang(id, hook)
  id
}
