part of row

// A rack's pairs are exactly those that a row accepts. This is one half of that.
pub proof fn every_solution_is_counted(row: Row) {
  claim if row.solution() is some(found) { row.pairs.has(found) or row.pairs.has(found.turned()) }

  if row.solution() is some(found) { prove fitting.is_way(row.hooks, row.rack.bells, found) }
}

// This is the other half: the player's own moves lead to each of them. The page never calls it.
pub fn solve_as(rack: Rack, pair: Pair) -> Row {
  proved require rack.rings(pair)
  claim never panics
  claim result.rack == rack and result.solution() == pair

  way = fitting.find_way(rack.bells, pair) else never
  var row = Row(rack)
  for hook, held in way {
    invariant every at, hung in row.hooks {
      hung == if at < hook { way[at] } else { none }
    }

    invariant every at in 0..hook {
      way[at] is some(id) and row.bell(id) == Bell { middle: pair.middle[at], edge: pair.edge[at] }
    }

    id = held else never
    row.hang(id, hook)
    if row.bell(id).middle != pair.middle[hook] { row.turn(id) }
  }

  prove row.rings(pair.middle, pair.edge)
  row
}
