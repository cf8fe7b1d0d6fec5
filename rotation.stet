// Lemmas about how many of a key's records a worker gets, if they have consecutive turns.

import ./counts { Side }
import ./routing { Routing, hashed_worker }

// How many of the turns `0..count` fall to one of the parts.
pub spec fn turns_taken(count: Int, parts: Int, part: Int) -> Int {
  if parts < 1 { 0 } else { count / parts + Int(part < count % parts) }
}

proof fn one_more_turn(count: Int, parts: Int, part: Int) {
  require count >= 0, 0 <= part < parts

  claim turns_taken(count + 1, parts, part)
    == turns_taken(count, parts, part) + Int(count.floor_mod(parts) == part)
}

pub proof fn deliveries_to_tile(
  routing: Routing,
  side: Side,
  key: [u8],
  from: Int,
  to: Int,
  row: Int,
  column: Int,
) {
  require routing.grids.has(key), 0 <= from <= to
  require 0 <= row < routing.grids[key].rows(), 0 <= column < routing.grids[key].columns()
  decreases to - from

  spec tiles = routing.grids[key].tiles
  spec parts = if side is :left { tiles.size } else { tiles[0].size }
  spec part = if side is :left { row } else { column }

  claim routing.deliveries(side, key, from, to, tiles[row][column])
    == turns_taken(to, parts, part) - turns_taken(from, parts, part)

  if from < to {
    deliveries_to_tile(routing, side, key, from, to - 1, row, column)
    one_more_turn(to - 1, parts, part)
    prove routing.reaches(side, key, to - 1, tiles[row][column])
      == ((to - 1).floor_mod(parts) == part)
  }
}

pub proof fn deliveries_if_hashed(routing: Routing, key: [u8], from: Int, to: Int) {
  require not routing.grids.has(key), from <= to

  claim every side: Side, worker: Int {
    routing.deliveries(side, key, from, to, worker)
      == if worker == hashed_worker(key, routing.workers, routing.seed) { to - from } else { 0 }
  }
}

// How many turns it takes for a key's rotation on this side to come round.
pub spec fn period(routing: Routing, side: Side, key: [u8]) -> Int {
  claim result >= 1

  routing.fan_out(side.other(), key)
}

pub spec fn has_key(routing: Routing, key: [u8], worker: Int) -> Bool {
  grid =
    routing.grids.get(key) else return worker == hashed_worker(key, routing.workers, routing.seed)
  any row in grid.tiles { row.has(worker) }
}

// Wherever the turns start, a worker gets less than one record more or fewer than an even share.
pub proof fn deliveries_are_even(
  routing: Routing,
  side: Side,
  key: [u8],
  from: Int,
  to: Int,
  worker: Int,
) {
  require 0 <= from <= to

  spec parts = period(routing, side, key)
  spec shared = if has_key(routing, key, worker) { to - from } else { 0 }

  claim -parts < routing.deliveries(side, key, from, to, worker) * parts - shared < parts

  if routing.grids.get(key) is some(grid) {
    if grid.tiles.find_where(workers => workers.has(worker)) is some(row) {
      if grid.tiles[row].find(worker) is some(column) {
        deliveries_to_tile(routing, side, key, from, to, row, column)
        turns_are_even(from, to, parts, if side is :left { row } else { column })
      }
    }
  } else {
    deliveries_if_hashed(routing, key, from, to)
  }
}

proof fn turns_are_even(from: Int, to: Int, parts: Int, part: Int) {
  require 0 <= from <= to, 0 <= part < parts

  claim -parts
    < (turns_taken(to, parts, part) - turns_taken(from, parts, part)) * parts - (to - from)
    < parts
}
