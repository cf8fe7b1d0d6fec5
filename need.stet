// How many records a worker must have room for.

import ./counts { Count, Counts, Side, Tally }
import ./forecast { Forecast, KeyCount, arrivals }
import ./rotation { deliveries_if_hashed, has_key, period }
import ./routing { Routing, WorkerCount, hashed_worker }
import ./work { CopyCost, Shape, load }

pub const max_senders = 1_000_000

pub type SenderCount = Int where 1 <= it <= max_senders

// What some records take up on a worker, in time and in memory.
pub data Usage { load: Count = 0, need: Count = 0 }

pub fn Usage.of(records: Tally, copy_cost: CopyCost, spare: Count = 0) -> Usage {
  Usage { load: load(records, copy_cost), need: records.left + records.right + spare }
}

pub fn Usage.plus(self, other: Usage) -> Usage {
  Usage { load: @load + other.load, need: @need + other.need }
}

pub fn Usage.minus(self, other: Usage) -> Usage {
  Usage { load: @load - other.load, need: @need - other.need }
}

// Returns the most that's within both.
pub fn Usage.common(self, other: Usage) -> Usage {
  Usage { load: min(@load, other.load), need: min(@need, other.need) }
}

pub fn Usage.is_within(self, room: Usage) -> Bool { @load <= room.load and @need <= room.need }

// Returns the room that each of a grid's tiles needs beyond its forecast. Senders don't coordinate,
// so each may give a tile one record too many, on each side that's dealt out.
pub fn spare_room(shape: Shape, senders: SenderCount) -> Count {
  if senders == 1 { 0 } else { senders * (Int(shape.rows > 1) + Int(shape.columns > 1)) }
}

// The spare room that a worker needs for one side of a key.
pub spec fn spare_for(routing: Routing, side: Side, key: [u8], senders: Int, worker: Int) -> Int {
  if senders > 1 and has_key(routing, key, worker) and period(routing, side, key) > 1 {
    senders
  } else {
    0
  }
}

pub spec fn worker_need(routing: Routing, keys: [KeyCount], senders: Int, worker: Int) -> Int {
  keys.sum(counted => arrivals(routing, counted, :left, worker))
    + keys.sum(counted => arrivals(routing, counted, :right, worker))
    + spare_for_all(routing, keys, senders, worker)
}

spec fn spare_for_all(routing: Routing, keys: [KeyCount], senders: Int, worker: Int) -> Int {
  keys.sum(
    counted => spare_for(routing, :left, counted.key, senders, worker)
      + spare_for(routing, :right, counted.key, senders, worker)
  )
}

pub spec fn is_largest_need(need: Int, routing: Routing, keys: [KeyCount], senders: Int) -> Bool {
  (every worker in 0..routing.workers { worker_need(routing, keys, senders, worker) <= need })
    and any worker in 0..routing.workers { worker_need(routing, keys, senders, worker) == need }
}

// A worker's records if every key were hashed, whole, to one worker.
pub spec fn records_if_hashed(
  keys: [KeyCount],
  workers: WorkerCount,
  seed: u64,
  worker: Int,
) -> Int {
  keys.sum(counted => if hashed_worker(counted.key, workers, seed) == worker {
    counted.value.left + counted.value.right
  } else {
    0
  })
}

pub spec fn is_hashed_need(need: Int, keys: [KeyCount], workers: WorkerCount, seed: u64) -> Bool {
  (every worker in 0..workers { records_if_hashed(keys, workers, seed, worker) <= need })
    and any worker in 0..workers { records_if_hashed(keys, workers, seed, worker) == need }
}

pub proof fn no_grids_needs_hashed_records(routing: Routing, keys: [KeyCount], senders: Int) {
  require routing.grids.is_empty()

  claim every worker: Int {
    worker_need(routing, keys, senders, worker)
      == records_if_hashed(keys, routing.workers, routing.seed, worker)
  }

  if keys.last() is some(last) {
    no_grids_needs_hashed_records(routing, keys[..keys.size - 1], senders)
    deliveries_if_hashed(routing, last.key, 0, last.value.left)
    deliveries_if_hashed(routing, last.key, 0, last.value.right)
  }
}

// Returns the largest of the workers' needs, given the forecast for this routing and these counts.
// If the routing was made for other counts, its spare room can take that past an Int.
pub fn largest_need(
  routing: Routing,
  counts: Counts,
  forecast: Forecast,
  senders: SenderCount,
) -> i128 {
  require forecast.workers.size == routing.workers

  spec keys = counts.tallies.entry_list()

  claim every worker, given in forecast.workers {
    given.received.left + given.received.right + spare_for_all(routing, keys, senders, worker)
      <= result
  }

  claim any worker, given in forecast.workers {
    given.received.left + given.received.right + spare_for_all(routing, keys, senders, worker)
      == result
  }

  var needs = forecast.workers.map(worker => i128(worker.received.left) + worker.received.right)
  if senders > 1 {
    for key, _ in counts.tallies {
      invariant every worker, given in forecast.workers {
        needs[worker]
          == given.received.left
            + given.received.right
            + spare_for_all(routing, keys[..keys.size - _rest.size()], senders, worker)
      }

      add_spare_room(edit needs, routing, key, senders)
    }
  }

  needs.max() else 0
}

fn add_spare_room(edit needs: [i128], routing: Routing, key: [u8], senders: SenderCount) {
  require needs.size == routing.workers

  spec before = old needs

  claim every worker, need in needs {
    need
      == before[worker]
        + spare_for(routing, :left, key, senders, worker)
        + spare_for(routing, :right, key, senders, worker)
  }

  grid = routing.grids.get(key) else return
  spare = spare_room(Shape { rows: grid.rows(), columns: grid.columns() }, senders)
  for row, workers in grid.tiles {
    for column, worker in workers {
      invariant every other, need in needs {
        need
          == before[other]
            + if workers[..column].has(other) or any done in grid.tiles[..row] { done.has(other) } {
              spare
            } else {
              0
            }
      }

      needs[worker] += spare
    }
  }
}
