// A join that's ready to be planned, the plans for it, and what has to be true of them.

import ./counts { Count, Counts }
import ./forecast { Forecast, is_hashed_peak, no_grids_is_hashing, predict }
import ./need {
  SenderCount, is_hashed_need, is_largest_need, largest_need, no_grids_needs_hashed_records,
  records_if_hashed,
}
import ./routing { Routing, WorkerCount }
import ./threshold { is_heavy }
import ./work { CopyCost }

pub data Plan {
  routing: Routing,
  forecast: Forecast,

  // A key whose load is below this is hashed to one worker.
  heavy_threshold: Int,

  // What the busiest worker's load would be if every key were hashed.
  peak_load_if_hashed: Int,

  // If the counts are right, no worker is sent more records than this. It's the most that any
  // worker is forecast to get, with spare room for the senders.
  need: Int,

  // Whether `routing` is the earlier routing that the caller gave. If not, this is the fresh plan.
  kept_earlier_routing: Bool = false,
}

// The counts, and the settings that all of the plans for them share.
pub data Join {
  counts: read Counts,
  workers: WorkerCount,
  copy_cost: CopyCost,
  seed: u64,
  senders: SenderCount,

  // The load of the whole join, with no copies.
  total_load: Count,
}

pub fn Join.hashed_plan(self, heavy_threshold: Int) -> Plan {
  claim @is_hashing(result) and result.heavy_threshold == heavy_threshold

  routing = Routing.of(@workers, @seed, Map()) else panic("a routing with no grids is valid")
  forecast = predict(routing, @counts, @copy_cost)
  proof no_grids_is_hashing(routing, @counts.tallies.entry_list(), @copy_cost)
  proof no_grids_needs_hashed_records(routing, @counts.tallies.entry_list(), @senders)

  need = Int(largest_need(routing, @counts, forecast, @senders))
  peak_load_if_hashed = forecast.peak_load()
  Plan { routing, forecast, heavy_threshold, peak_load_if_hashed, need }
}

// Returns the plan that has this routing in place of the hashed plan's.
pub fn Join.plan_with_routing(self, take routing: Routing, hashed: Plan) -> Plan {
  proved require @is_candidate(hashed, hashed.heavy_threshold)
    and @can_use(routing, hashed.heavy_threshold)

  claim @is_candidate(result, hashed.heavy_threshold)
  claim result.peak_load_if_hashed == hashed.peak_load_if_hashed

  forecast = predict(routing, @counts, @copy_cost)
  need = Int(largest_need(routing, @counts, forecast, @senders))
  Plan { ..hashed, routing, forecast, need }
}

// Whether the search for a fresh plan may choose this one, at this threshold. It gives grids only
// to heavy keys and has true figures, but may be over a limit, or busier than plain hashing.
pub spec fn Join.is_candidate(self, made: Plan, threshold: Int) -> Bool {
  not made.kept_earlier_routing
    and made.heavy_threshold == threshold
    and @can_use(made.routing, threshold)
    and @has_true_figures(made)
}

spec fn Join.has_true_figures(self, made: Plan) -> Bool {
  keys = @counts.tallies.entry_list()
  made.forecast.is_right(made.routing, keys, @copy_cost)
    and is_largest_need(made.need, made.routing, keys, @senders)
    and is_hashed_peak(made.peak_load_if_hashed, keys, @workers, @seed, @copy_cost)
}

pub spec fn Join.can_use(self, routing: Routing, threshold: Int) -> Bool {
  routing.workers == @workers
    and routing.seed == @seed
    and every key, _ in routing.grids { is_heavy(@counts, key, threshold, @copy_cost) }
}

pub spec fn Join.is_hashing(self, made: Plan) -> Bool {
  @is_candidate(made, made.heavy_threshold)
    and made.forecast.peak_load() == made.peak_load_if_hashed
    and is_hashed_need(made.need, @counts.tallies.entry_list(), @workers, @seed)
}

// Whether a caller may be given this plan, fresh or kept. Unlike a candidate, it's within any
// limit, and is no busier than plain hashing if that fits.
pub spec fn Join.is_fit_to_return(self, made: Plan, limit: Int?) -> Bool {
  opaque
  keys = @counts.tallies.entry_list()
  hashing_fits = every worker in 0..@workers {
    limit is none or records_if_hashed(keys, @workers, @seed, worker) <= (limit else 0)
  }

  made.routing.workers == @workers
    and made.routing.seed == @seed
    and @has_true_figures(made)
    and made.need <= (limit else made.need)
    and (made.forecast.peak_load() <= made.peak_load_if_hashed or not hashing_fits)
    and every key: List<u8> {
      if made.routing.is_cut(key) { is_heavy(@counts, key, made.heavy_threshold, @copy_cost) }
    }
}
