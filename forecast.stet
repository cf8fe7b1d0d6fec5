// Predicts what a routing will ask of each worker.

import ./counts { Counts, Side, Tally }
import ./grid { Grid }
import ./rotation { deliveries_if_hashed, deliveries_to_tile }
import ./routing { Routing, WorkerCount, hashed_worker }
import ./work { CopyCost, Shape, exact_load, load }

// The records that one worker receives, the pairs that it finds, and the load that those add up to.
pub data Assignment { received: Tally = Tally {}, pairs: Int = 0, load: Int = 0 }

pub data Forecast {
  // One for each worker.
  workers: List<Assignment>,

  // The deliveries beyond the one that every record needs.
  copies: Tally,
}

// Returns the busiest worker's load, which decides how long the join takes.
pub fn Forecast.peak_load(self) -> Int {
  claim every worker in @workers { worker.load <= result }
  claim @workers.is_empty() or any worker in @workers { worker.load == result }

  @workers.map(worker => worker.load).max() else 0
}

pub type KeyCount = MapEntry<List<u8>, Tally>

// Whether this is what the routing does with these records, if each key's turns start at 0.
pub spec fn Forecast.is_right(self, routing: Routing, keys: [KeyCount], copy_cost: Int) -> Bool {
  @workers.size == routing.workers
    and @copies.left == routed_copies(routing, keys, :left)
    and @copies.right == routed_copies(routing, keys, :right)
    and every worker, given in @workers {
      given.received.left == keys.sum(key => arrivals(routing, key, :left, worker))
        and given.received.right == keys.sum(key => arrivals(routing, key, :right, worker))
        and given.pairs == keys.sum(key => pairs_of(routing, key, worker))
        and given.load == routed_load(routing, keys, copy_cost, worker)
    }
}

pub spec fn routed_copies(routing: Routing, keys: [KeyCount], side: Side) -> Int {
  keys.sum(counted => counted.value.on(side) * (routing.fan_out(side, counted.key) - 1))
}

pub spec fn arrivals(routing: Routing, counted: KeyCount, side: Side, worker: Int) -> Int {
  routing.deliveries(side, counted.key, 0, counted.value.on(side), worker)
}

pub spec fn pairs_of(routing: Routing, counted: KeyCount, worker: Int) -> Int {
  arrivals(routing, counted, :left, worker) * arrivals(routing, counted, :right, worker)
}

// A worker's load if every key were hashed, whole, to one worker.
pub spec fn load_if_hashed(
  keys: [KeyCount],
  workers: WorkerCount,
  seed: u64,
  copy_cost: Int,
  worker: Int,
) -> Int {
  keys.sum(counted => if hashed_worker(counted.key, workers, seed) == worker {
    exact_load(counted.value, copy_cost)
  } else {
    0
  })
}

pub spec fn is_hashed_peak(
  peak: Int,
  keys: [KeyCount],
  workers: WorkerCount,
  seed: u64,
  copy_cost: Int,
) -> Bool {
  (every worker in 0..workers {
    load_if_hashed(keys, workers, seed, copy_cost, worker) <= peak
  })
    and any worker in 0..workers {
      load_if_hashed(keys, workers, seed, copy_cost, worker) == peak
    }
}

// A worker's load if it's sent these records, with each key's turns starting at 0.
pub spec fn routed_load(routing: Routing, keys: [KeyCount], copy_cost: Int, worker: Int) -> Int {
  left = keys.sum(key => arrivals(routing, key, :left, worker))
  right = keys.sum(key => arrivals(routing, key, :right, worker))
  keys.sum(key => pairs_of(routing, key, worker)) + (left + right) * (1 + copy_cost)
}

pub proof fn no_grids_is_hashing(routing: Routing, keys: [KeyCount], copy_cost: Int) {
  require routing.grids.is_empty()

  claim every worker: Int {
    routed_load(routing, keys, copy_cost, worker)
      == load_if_hashed(keys, routing.workers, routing.seed, copy_cost, worker)
  }

  if keys.last() is some(last) {
    no_grids_is_hashing(routing, keys[..keys.size - 1], copy_cost)
    deliveries_if_hashed(routing, last.key, 0, last.value.left)
    deliveries_if_hashed(routing, last.key, 0, last.value.right)
  }
}

pub spec fn grid_copies(grids: [MapEntry<List<u8>, Grid>], counts: Counts, side: Side) -> Int {
  grids.sum(entry => {
    fan_out = if side is :left { entry.value.columns() } else { entry.value.rows() }
    counts.of(entry.key).on(side) * (fan_out - 1)
  })
}

// Whether `predict` can count the copies. A grid that was made for other counts can copy a record
// more often than it has partners, so the join's load is no bound on them.
pub fn copies_fit(routing: Routing, counts: Counts) -> Bool {
  spec grids = routing.grids.entry_list()

  claim result
    == (grid_copies(grids, counts, :left) <= Int.max_value()
      and grid_copies(grids, counts, :right) <= Int.max_value())

  var left: i128 = 0, right: i128 = 0
  for key, grid in routing.grids {
    invariant left == grid_copies(grids[..grids.size - _rest.size()], counts, :left)
    invariant right == grid_copies(grids[..grids.size - _rest.size()], counts, :right)

    if not grid.is_cut() { continue }

    records = counts.of(key)
    left += i128(records.left) * (grid.columns() - 1)
    right += i128(records.right) * (grid.rows() - 1)
  }

  max(left, right) <= Int.max_value()
}

pub fn predict(routing: Routing, counts: Counts, copy_cost: CopyCost) -> Forecast {
  spec keys = counts.tallies.entry_list()

  claim result.is_right(routing, keys, copy_cost)

  var forecast = Forecast { workers: List.filled(routing.workers, Assignment {}), copies: Tally {} }
  for key, records in counts.tallies {
    invariant forecast.is_right(routing, keys[..keys.size - _rest.size()], copy_cost)

    forecast.add_key(routing, key, records, copy_cost)
  }

  forecast
}

fn Forecast.add_key(edit self, routing: Routing, key: [u8], records: Tally, copy_cost: CopyCost) {
  require @workers.size == routing.workers

  spec before = old @workers

  claim @workers.size == routing.workers
  claim @copies.left == old @copies.left + records.left * (routing.fan_out(:left, key) - 1)
  claim @copies.right == old @copies.right + records.right * (routing.fan_out(:right, key) - 1)
  claim every worker, after in @workers {
    has_key_added(after, before[worker], routing, key, records, copy_cost, worker)
  }

  grid = routing.grids.get(key) else {
    proof deliveries_if_hashed(routing, key, 0, records.left)
    proof deliveries_if_hashed(routing, key, 0, records.right)
    assign(edit @workers[hashed_worker(key, routing.workers, routing.seed)], records, copy_cost)
    return
  }

  shape = Shape { rows: grid.rows(), columns: grid.columns() }
  add(edit @copies, shape.copies(records))
  for row, row_workers in grid.tiles {
    invariant every other, after in @workers {
      if any done in grid.tiles[..row] { done.has(other) } {
        has_key_added(after, before[other], routing, key, records, copy_cost, other)
      } else {
        after == before[other]
      }
    }

    for column, worker in row_workers {
      invariant every other, after in @workers {
        if row_workers[..column].has(other) or any done in grid.tiles[..row] { done.has(other) } {
          has_key_added(after, before[other], routing, key, records, copy_cost, other)
        } else {
          after == before[other]
        }
      }

      proof deliveries_to_tile(routing, :left, key, 0, records.left, row, column)
      proof deliveries_to_tile(routing, :right, key, 0, records.right, row, column)
      assign(edit @workers[worker], shape.tile(records, row, column), copy_cost)
    }
  }
}

spec fn has_key_added(
  after: Assignment,
  before: Assignment,
  routing: Routing,
  key: [u8],
  records: Tally,
  copy_cost: Int,
  worker: Int,
) -> Bool {
  left = routing.deliveries(:left, key, 0, records.left, worker)
  right = routing.deliveries(:right, key, 0, records.right, worker)
  after.received.left == before.received.left + left
    and after.received.right == before.received.right + right
    and after.pairs == before.pairs + left * right
    and after.load == before.load + left * right + (left + right) * (1 + copy_cost)
}

fn assign(edit worker: Assignment, records: Tally, copy_cost: CopyCost) {
  add(edit worker.received, records)
  worker.pairs += records.left * records.right
  worker.load += load(records, copy_cost)
}

fn add(edit total: Tally, more: Tally) {
  total.left += more.left
  total.right += more.right
}
