// Makes a plan from the counts: finds the heavy keys, has them cut and placed, and predicts the
// rest.

import ./balance { balance }
import ./counts { Count, Counts }
import ./forecast { Forecast, no_grids_is_hashing, predict }
import ./grid { Grid }
import ./routing { Routing, WorkerCount, hashed_worker }
import ./work { CopyCost, checked_load, exact_load, load }

// By default, a key is heavy if this many like it would fill a worker. Hashing evens out keys that
// are smaller than that, and there can be at most this many heavy keys for each worker.
const heavy_keys_per_worker = 64

// Planning takes memory for each worker, and running out would stop the caller's whole program.
const max_workers = 1_000_000

pub data Plan {
  routing: Routing,
  forecast: Forecast,

  // A key whose load is below this is hashed to one worker.
  heavy_threshold: Int,

  // What the busiest worker's load would be if every key were hashed.
  peak_load_if_hashed: Int,
}

pub type PlanError =
  | no_workers
  | negative_copy_cost
  | negative_threshold
  | too_much_work
  | too_many_workers

pub PlanError is Shown {
  fn text(self) -> Text {
    match self {
      :no_workers => "a join needs at least one worker"
      :negative_copy_cost => "the cost of copying a record can't be negative"
      :negative_threshold => "the heaviness threshold can't be negative"
      :too_much_work => "the join's total load doesn't fit in an Int"
      :too_many_workers => "a join can have at most {max_workers.with_commas()} workers"
    }
  }
}

pub fn plan(counts: Counts, workers: Int, copy_cost: Int, heavy_threshold: Int?, seed: u64) -> Plan
    fails PlanError {
  if workers < 1 { fail :no_workers }
  if workers > max_workers { fail :too_many_workers }
  if copy_cost < 0 { fail :negative_copy_cost }
  if heavy_threshold is some(given) and given < 0 { fail :negative_threshold }

  // A worker has at most one tile of each key, so no worker's load can be more than this.
  total = total_load(counts, copy_cost) else fail :too_much_work
  threshold = heavy_threshold else default_threshold(total, workers)

  hashed = Routing.of(workers, seed, Map()) else panic("a routing with no grids is valid")
  if_hashed = predict(hashed, counts, copy_cost)
  proof no_grids_is_hashing(hashed, counts.tallies.entry_list(), copy_cost)

  tiled = tile_heavy_keys(counts, threshold, workers, copy_cost, seed)
  if_tiled = predict(tiled, counts, copy_cost)

  // Placing is greedy, so on a small join the hash can be luckier.
  peak_load_if_hashed = if_hashed.peak_load()
  if if_tiled.peak_load() < peak_load_if_hashed {
    Plan { routing: tiled, forecast: if_tiled, heavy_threshold: threshold, peak_load_if_hashed }
  } else {
    Plan { routing: hashed, forecast: if_hashed, heavy_threshold: threshold, peak_load_if_hashed }
  }
}

fn total_load(counts: Counts, copy_cost: CopyCost) -> Count? {
  spec exact = counts.tallies.values().sum(records => exact_load(records, copy_cost))

  claim (result is none) == (exact > Int.max_value())
  claim if result is some(sum) { sum == exact }

  var total = 0
  tallies = counts.tallies.values()
  for at, records in tallies {
    invariant total == tallies[..at].sum(done => exact_load(done, copy_cost))

    total = try total.checked_add(try checked_load(records, copy_cost))
  }

  total
}

fn default_threshold(total: Count, workers: WorkerCount) -> Int {
  claim result * heavy_keys_per_worker * workers >= max(total, 1)
  claim (result - 1) * heavy_keys_per_worker * workers < max(total, 1)

  max(total.ceil_div(workers).ceil_div(heavy_keys_per_worker), 1)
}

spec fn is_heavy(counts: Counts, key: [u8], threshold: Int, copy_cost: Int) -> Bool {
  counts.tallies.has(key) and exact_load(counts.of(key), copy_cost) >= threshold
}

fn tile_heavy_keys(
  counts: Counts,
  threshold: Int,
  workers: WorkerCount,
  copy_cost: CopyCost,
  seed: u64,
) -> Routing {
  claim result.workers == workers and result.seed == seed
  claim every key, _ in result.grids { is_heavy(counts, key, threshold, copy_cost) }

  var heavy_keys = List<List<u8>>(), hashed_loads = List.filled(workers, 0)
  for key, records in counts.tallies {
    invariant every found in heavy_keys { is_heavy(counts, found, threshold, copy_cost) }

    key_load = load(records, copy_cost)
    if key_load >= threshold {
      heavy_keys.push(key)
    } else {
      hashed_loads[hashed_worker(key, workers, seed)] += key_load
    }
  }

  // The plan mustn't depend on the order in which the keys were counted.
  heavy_keys.sort()

  placement = balance(heavy_keys.map(key => counts.of(key)), hashed_loads, copy_cost)

  var grids = Map<List<u8>, Grid>()
  for at, key in heavy_keys {
    invariant every tiled, _ in grids { is_heavy(counts, tiled, threshold, copy_cost) }

    grids[key] = Grid.of(placement.tiles[at]) else panic("a key's tiles are on different workers")
  }

  Routing.of(workers, seed, grids) else panic("tiles are only placed on workers that exist")
}
