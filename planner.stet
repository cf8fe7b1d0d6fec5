// Makes a plan from the counts: finds the heavy keys, has them cut and placed, and predicts the
// rest.

import ./counts { Count, Counts }
import ./forecast { Forecast, is_hashed_peak, no_grids_is_hashing, predict }
import ./fresh { plan_with_limit, plan_without_limit }
import ./keeping { keep_as_last_resort, keep_if_nearly_as_good }
import ./need {
  SenderCount, is_hashed_need, is_largest_need, largest_need, max_senders,
  no_grids_needs_hashed_records, records_if_hashed,
}
import ./routing { Routing, WorkerCount }
import ./threshold { is_heavy }
import ./work { CopyCost, checked_load, exact_load }

// Planning takes memory for each worker, and running out would stop the caller's whole program.
const max_workers = 1_000_000

pub data Plan {
  routing: Routing,
  forecast: Forecast,

  // A key whose load is below this is hashed to one worker.
  heavy_threshold: Int,

  // What the busiest worker's load would be if every key were hashed.
  peak_load_if_hashed: Int,

  // If the counts are right, no worker is sent more records than this. It's the most that any
  // worker is forecast to get, with spare room for the senders.
  need: Int,

  // Whether `routing` is the earlier routing that the caller gave. If not, this is the fresh plan.
  kept_earlier_routing: Bool = false,
}

pub type PlanError =
  | no_workers
  | negative_copy_cost
  | negative_threshold
  | too_much_work
  | too_many_workers
  | negative_limit
  | senders_out_of_range

  // It holds the least limit that would be planned for.
  | limit_too_low(Int)

pub PlanError is Shown {
  fn text(self) -> Text {
    match self {
      :no_workers => "a join needs at least one worker"
      :negative_copy_cost => "the cost of copying a record can't be negative"
      :negative_threshold => "the heaviness threshold can't be negative"
      :too_much_work => "the join's total load doesn't fit in an Int"
      :too_many_workers => "a join can have at most {max_workers.with_commas()} workers"
      :negative_limit => "the limit on a worker's records can't be negative"
      :senders_out_of_range => "a join must have 1 to {max_senders.with_commas()} senders"
      :limit_too_low(least) =>
        "the limit on a worker's records must be at least {least.with_commas()}"
    }
  }
}

// The counts, and the settings that all of the plans for them share.
pub data Join {
  counts: read Counts,
  workers: WorkerCount,
  copy_cost: CopyCost,
  seed: u64,
  senders: SenderCount,

  // The load of the whole join, with no copies.
  total_load: Count,
}

// Whether the plan is a fresh one for this join and threshold, gives grids only to heavy keys, and
// has true figures.
pub spec fn Join.is_right(self, made: Plan, threshold: Int) -> Bool {
  not made.kept_earlier_routing
    and made.heavy_threshold == threshold
    and @can_use(made.routing, threshold)
    and @has_true_figures(made)
}

pub spec fn Join.has_true_figures(self, made: Plan) -> Bool {
  keys = @counts.tallies.entry_list()
  made.forecast.is_right(made.routing, keys, @copy_cost)
    and is_largest_need(made.need, made.routing, keys, @senders)
    and is_hashed_peak(made.peak_load_if_hashed, keys, @workers, @seed, @copy_cost)
}

pub spec fn Join.can_use(self, routing: Routing, threshold: Int) -> Bool {
  routing.workers == @workers
    and routing.seed == @seed
    and every key, _ in routing.grids { is_heavy(@counts, key, threshold, @copy_cost) }
}

pub spec fn Join.is_hashing(self, made: Plan) -> Bool {
  @is_right(made, made.heavy_threshold)
    and made.forecast.peak_load() == made.peak_load_if_hashed
    and is_hashed_need(made.need, @counts.tallies.entry_list(), @workers, @seed)
}

// What holds of every plan that a caller gets, whether it's fresh or kept.
pub spec fn Join.keeps_promises(self, made: Plan, limit: Int?) -> Bool {
  opaque
  keys = @counts.tallies.entry_list()
  hashing_fits = every worker in 0..@workers {
    limit is none or records_if_hashed(keys, @workers, @seed, worker) <= (limit else 0)
  }

  made.routing.workers == @workers
    and made.routing.seed == @seed
    and @has_true_figures(made)
    and made.need <= (limit else made.need)
    and (made.forecast.peak_load() <= made.peak_load_if_hashed or not hashing_fits)
    and every key: List<u8> {
      if made.routing.is_cut(key) { is_heavy(@counts, key, made.heavy_threshold, @copy_cost) }
    }
}

pub fn plan(
  counts: Counts,
  workers: Int,
  copy_cost: Int,
  heavy_threshold: Int?,
  seed: u64,
  record_limit: Int?,
  senders: Int,
  earlier_routing: Routing?,
) -> Plan fails PlanError {
  if workers < 1 { fail :no_workers }
  if workers > max_workers { fail :too_many_workers }
  if copy_cost < 0 { fail :negative_copy_cost }
  if heavy_threshold is some(given) and given < 0 { fail :negative_threshold }

  // A worker has at most one tile of each key, so no worker's load can be more than this.
  total = total_load(counts, copy_cost) else fail :too_much_work
  if record_limit is some(limit) and limit < 0 { fail :negative_limit }
  if senders < 1 or senders > max_senders { fail :senders_out_of_range }

  join = Join { counts, workers, copy_cost, seed, senders, total_load: total }
  fresh = match record_limit {
    none => plan_without_limit(join, heavy_threshold)
    some(limit) => plan_with_limit(join, heavy_threshold, limit) catch :limit_too_low(least) {
      earlier = earlier_routing else fail :limit_too_low(least)
      return keep_as_last_resort(join, earlier, heavy_threshold, limit, least)
    }
  }

  earlier = earlier_routing else return fresh
  keep_if_nearly_as_good(join, earlier, fresh, heavy_threshold, record_limit) else fresh
}

pub fn Join.hashed_plan(self, heavy_threshold: Int) -> Plan {
  claim @is_hashing(result) and result.heavy_threshold == heavy_threshold

  routing = Routing.of(@workers, @seed, Map()) else panic("a routing with no grids is valid")
  forecast = predict(routing, @counts, @copy_cost)
  proof no_grids_is_hashing(routing, @counts.tallies.entry_list(), @copy_cost)
  proof no_grids_needs_hashed_records(routing, @counts.tallies.entry_list(), @senders)

  need = Int(largest_need(routing, @counts, forecast, @senders))
  peak_load_if_hashed = forecast.peak_load()
  Plan { routing, forecast, heavy_threshold, peak_load_if_hashed, need }
}

// Returns the plan that has this routing in place of the hashed plan's.
pub fn Join.plan_for(self, take routing: Routing, hashed: Plan) -> Plan {
  proved require @is_right(hashed, hashed.heavy_threshold)
    and @can_use(routing, hashed.heavy_threshold)

  claim @is_right(result, hashed.heavy_threshold)
  claim result.peak_load_if_hashed == hashed.peak_load_if_hashed

  forecast = predict(routing, @counts, @copy_cost)
  need = Int(largest_need(routing, @counts, forecast, @senders))
  Plan { ..hashed, routing, forecast, need }
}

pub fn total_load(counts: Counts, copy_cost: CopyCost) -> Count? {
  spec exact = counts.tallies.values().sum(records => exact_load(records, copy_cost))

  claim (result is none) == (exact > Int.max_value())
  claim if result is some(sum) { sum == exact }

  var total = 0
  tallies = counts.tallies.values()
  for at, records in tallies {
    invariant total == tallies[..at].sum(done => exact_load(done, copy_cost))

    total = try total.checked_add(try checked_load(records, copy_cost))
  }

  total
}
