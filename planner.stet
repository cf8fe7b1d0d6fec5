// Makes a plan from the counts: finds the heavy keys, has them cut and placed, and predicts the
// rest.

import ./balance { balance }
import ./counts { Count, Counts }
import ./forecast { Forecast, no_grids_is_hashing, predict }
import ./grid { Grid }
import ./need { SenderCount, largest_need, max_senders }
import ./routing { Routing, WorkerCount, hashed_worker }
import ./work { CopyCost, checked_load, exact_load, load }

// By default, a key is heavy if this many like it would fill a worker. Hashing evens out keys that
// are smaller than that, and there can be at most this many heavy keys for each worker.
const heavy_keys_per_worker = 64

// Planning takes memory for each worker, and running out would stop the caller's whole program.
const max_workers = 1_000_000

pub data Plan {
  routing: Routing,
  forecast: Forecast,

  // A key whose load is below this is hashed to one worker.
  heavy_threshold: Int,

  // What the busiest worker's load would be if every key were hashed.
  peak_load_if_hashed: Int,

  // If the counts are right, no worker is sent more records than this. It's the most that any
  // worker is forecast to get, with spare room for the senders.
  need: Int,
}

pub type PlanError =
  | no_workers
  | negative_copy_cost
  | negative_threshold
  | too_much_work
  | too_many_workers
  | negative_limit
  | senders_out_of_range

  // It holds the least limit that would be planned for.
  | limit_too_low(Int)

pub PlanError is Shown {
  fn text(self) -> Text {
    match self {
      :no_workers => "a join needs at least one worker"
      :negative_copy_cost => "the cost of copying a record can't be negative"
      :negative_threshold => "the heaviness threshold can't be negative"
      :too_much_work => "the join's total load doesn't fit in an Int"
      :too_many_workers => "a join can have at most {max_workers.with_commas()} workers"
      :negative_limit => "the limit on a worker's records can't be negative"
      :senders_out_of_range => "a join must have 1 to {max_senders.with_commas()} senders"
      :limit_too_low(least) =>
        "the limit on a worker's records must be at least {least.with_commas()}"
    }
  }
}

// The counts, and the settings that all of the plans for them share.
type Join {
  counts: read Counts,
  workers: WorkerCount,
  copy_cost: CopyCost,
  seed: u64,
  senders: SenderCount,
}

pub fn plan(
  counts: Counts,
  workers: Int,
  copy_cost: Int,
  heavy_threshold: Int?,
  seed: u64,
  record_limit: Int?,
  senders: Int,
) -> Plan fails PlanError {
  if workers < 1 { fail :no_workers }
  if workers > max_workers { fail :too_many_workers }
  if copy_cost < 0 { fail :negative_copy_cost }
  if heavy_threshold is some(given) and given < 0 { fail :negative_threshold }

  // A worker has at most one tile of each key, so no worker's load can be more than this.
  total = total_load(counts, copy_cost) else fail :too_much_work
  if record_limit is some(limit) and limit < 0 { fail :negative_limit }
  if senders < 1 or senders > max_senders { fail :senders_out_of_range }

  join = Join { counts, workers, copy_cost, seed, senders }
  threshold = heavy_threshold else default_threshold(total, workers)
  hashed = join.hashed_plan(threshold)
  tiled = join.plan_for(tile_heavy_keys(counts, threshold, workers, copy_cost, seed), hashed)

  // Placing is greedy, so on a small join the hash can be luckier.
  unlimited = if tiled.forecast.peak_load() < hashed.peak_load_if_hashed { tiled } else { hashed }
  limit = record_limit else return unlimited
  if unlimited.need <= limit { return unlimited }

  least_limit = min(unlimited.need, hashed.need)
  if limit < least_limit { fail :limit_too_low(least_limit) }

  hashed
}

fn Join.hashed_plan(self, heavy_threshold: Int) -> Plan {
  routing = Routing.of(@workers, @seed, Map()) else panic("a routing with no grids is valid")
  forecast = predict(routing, @counts, @copy_cost)
  proof no_grids_is_hashing(routing, @counts.tallies.entry_list(), @copy_cost)

  need = largest_need(routing, forecast, @senders)
  peak_load_if_hashed = forecast.peak_load()
  Plan { routing, forecast, heavy_threshold, peak_load_if_hashed, need }
}

// Returns the plan that has this routing in place of the hashed plan's.
fn Join.plan_for(self, take routing: Routing, hashed: Plan) -> Plan {
  forecast = predict(routing, @counts, @copy_cost)
  need = largest_need(routing, forecast, @senders)
  Plan { ..hashed, routing, forecast, need }
}

fn total_load(counts: Counts, copy_cost: CopyCost) -> Count? {
  spec exact = counts.tallies.values().sum(records => exact_load(records, copy_cost))

  claim (result is none) == (exact > Int.max_value())
  claim if result is some(sum) { sum == exact }

  var total = 0
  tallies = counts.tallies.values()
  for at, records in tallies {
    invariant total == tallies[..at].sum(done => exact_load(done, copy_cost))

    total = try total.checked_add(try checked_load(records, copy_cost))
  }

  total
}

fn default_threshold(total: Count, workers: WorkerCount) -> Int {
  claim result * heavy_keys_per_worker * workers >= max(total, 1)
  claim (result - 1) * heavy_keys_per_worker * workers < max(total, 1)

  max(total.ceil_div(workers).ceil_div(heavy_keys_per_worker), 1)
}

spec fn is_heavy(counts: Counts, key: [u8], threshold: Int, copy_cost: Int) -> Bool {
  counts.tallies.has(key) and exact_load(counts.of(key), copy_cost) >= threshold
}

fn tile_heavy_keys(
  counts: Counts,
  threshold: Int,
  workers: WorkerCount,
  copy_cost: CopyCost,
  seed: u64,
) -> Routing {
  claim result.workers == workers and result.seed == seed
  claim every key, _ in result.grids { is_heavy(counts, key, threshold, copy_cost) }

  var heavy_keys = List<List<u8>>(), hashed_loads = List.filled(workers, 0)
  for key, records in counts.tallies {
    invariant every found in heavy_keys { is_heavy(counts, found, threshold, copy_cost) }

    key_load = load(records, copy_cost)
    if key_load >= threshold {
      heavy_keys.push(key)
    } else {
      hashed_loads[hashed_worker(key, workers, seed)] += key_load
    }
  }

  // The plan mustn't depend on the order in which the keys were counted.
  heavy_keys.sort()

  placement = balance(heavy_keys.map(key => counts.of(key)), hashed_loads, copy_cost)

  var grids = Map<List<u8>, Grid>()
  for at, key in heavy_keys {
    invariant every tiled, _ in grids { is_heavy(counts, tiled, threshold, copy_cost) }

    grids[key] = Grid.of(placement.tiles[at]) else panic("a key's tiles are on different workers")
  }

  Routing.of(workers, seed, grids) else panic("tiles are only placed on workers that exist")
}
