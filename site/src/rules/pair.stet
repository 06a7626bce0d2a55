// Two words that a row of bells can ring.
import json { Json }
import ./bell { Bell, Zone }

pub data Pair { middle: Text, edge: Text }
pub Pair is Json

pub fn Pair.word(self, zone: Zone) -> Str {
  match zone {
    :middle => @middle
    :edge => @edge
  }
}

// What the same row rings once every bell is turned.
pub fn Pair.turned(self) -> Pair { Pair { middle: @edge, edge: @middle } }

// A pair is the same discovery whichever word is in the middle.
pub fn Pair.is_same_as(self, other: Pair) -> Bool {
  claim result
    == ((@middle, @edge) == (other.middle, other.edge)
      or (@middle, @edge) == (other.edge, other.middle))

  self == other or self == other.turned()
}

pub fn Pair.is_among(self, pairs: [Pair]) -> Bool {
  claim result == (pairs.has(self) or pairs.has(Pair { middle: @edge, edge: @middle }))

  pairs.any(other => other.is_same_as(self))
}

// The bells that ring this pair, in their order along the row.
pub fn Pair.bells(self) -> List<Bell> {
  require @middle.size == @edge.size
  claim result.size == @middle.size
  claim every i, made in result { made.bears(@middle[i], @edge[i]) }

  List.filled_by(@middle.size, i => bell.cast(@middle[i], @edge[i]))
}

pub fn Pair.has_place_for(self, offered: Bell) -> Bool {
  require @middle.size == @edge.size
  claim result == any i in 0..@middle.size { offered.bears(@middle[i], @edge[i]) }

  for i in 0..@middle.size {
    if offered.bears(@middle[i], @edge[i]) { return true }
  }

  false
}
