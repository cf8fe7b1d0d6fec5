// Lemmas about how many of a key's records a worker gets, if they have consecutive turns.

import ./counts { Side }
import ./routing { Routing, hashed_worker }

// How many of the turns `0..count` fall to one of the parts.
pub spec fn turns_taken(count: Int, parts: Int, part: Int) -> Int {
  if parts < 1 { 0 } else { count / parts + Int(part < count % parts) }
}

proof fn one_more_turn(count: Int, parts: Int, part: Int) {
  require count >= 0, 0 <= part < parts

  claim turns_taken(count + 1, parts, part)
    == turns_taken(count, parts, part) + Int(count.floor_mod(parts) == part)
}

pub proof fn deliveries_to_tile(
  routing: Routing,
  side: Side,
  key: [u8],
  from: Int,
  to: Int,
  row: Int,
  column: Int,
) {
  require routing.grids.has(key), 0 <= from <= to
  require 0 <= row < routing.grids[key].rows(), 0 <= column < routing.grids[key].columns()
  decreases to - from

  spec tiles = routing.grids[key].tiles
  spec parts = if side is :left { tiles.size } else { tiles[0].size }
  spec part = if side is :left { row } else { column }

  claim routing.deliveries(side, key, from, to, tiles[row][column])
    == turns_taken(to, parts, part) - turns_taken(from, parts, part)

  if from < to {
    deliveries_to_tile(routing, side, key, from, to - 1, row, column)
    one_more_turn(to - 1, parts, part)
    prove routing.reaches(side, key, to - 1, tiles[row][column])
        == ((to - 1).floor_mod(parts) == part) by {
      cases side
    }
  }
}

pub proof fn deliveries_if_hashed(routing: Routing, key: [u8], from: Int, to: Int) {
  require not routing.grids.has(key), from <= to

  claim every side: Side, worker: Int {
    routing.deliveries(side, key, from, to, worker)
      == if worker == hashed_worker(key, routing.workers, routing.seed) { to - from } else { 0 }
  }
}
