// Decides whether to keep an earlier routing. The spec functions at the end say when that should
// happen, and share no code with the decision.

import ./counts { Counts }
import ./forecast { Forecast, copies_fit, grid_copies, predict, routed_load }
import ./join { Join, Plan }
import ./need { is_largest_need, largest_need, records_if_hashed, worker_need }
import ./refusals { PlanError }
import ./routing { Routing }
import ./threshold { finest_threshold, is_heavy, is_kept_threshold, least_cut_load, lower_for_cuts }
import ./work { load }

// An earlier routing is kept while its peak load is at most this many percent of the fresh plan's.
const max_kept_peak_percent = 103

// Returns the plan that has the earlier routing in place of the fresh plan's, or none if that
// routing can't be kept.
pub fn keep_if_nearly_as_good(
  join: Join,
  earlier: Routing,
  fresh: Plan,
  given_threshold: Int?,
  record_limit: Int?,
) -> Plan? {
  proved require join.is_fit_to_return(fresh, record_limit) and fresh.heavy_threshold >= 0

  claim (result is not none) == should_keep(
    earlier, fresh, join.counts, join.copy_cost, given_threshold, record_limit, join.senders,
  )

  claim if result is some(kept) {
    kept.forecast.peak_load() * 100 <= fresh.forecast.peak_load() * 103
  }

  claim if result is some(kept) {
    join.is_fit_to_return(kept, record_limit)
      and kept.kept_earlier_routing
      and identical(kept.routing, earlier)
      and kept.peak_load_if_hashed == fresh.peak_load_if_hashed
      and is_kept_threshold(
        kept.heavy_threshold, fresh.heavy_threshold, earlier, join.counts, join.copy_cost,
      )
  }

  least_load = given_threshold else least_cut_load(fresh.heavy_threshold)
  max_peak = i128(fresh.forecast.peak_load()) * max_kept_peak_percent / 100
  Figures { forecast, need } = try figures_if_reusable(join, earlier, least_load, max_peak)
  if record_limit is some(limit) and need > limit { return none }

  // Only a limit that plain hashing doesn't fit can excuse a higher peak than hashing's.
  if forecast.peak_load() > fresh.peak_load_if_hashed {
    limit = try record_limit
    if join.hashed_plan(fresh.heavy_threshold).need <= limit { return none }
  }

  heavy_threshold = lower_for_cuts(fresh.heavy_threshold, earlier, join.counts, join.copy_cost)
  Plan { ..fresh, routing: earlier, forecast, heavy_threshold, need, kept_earlier_routing: true }
}

// Returns the plan that keeps the earlier routing, whatever its peak, for a limit that's below the
// least that a fresh plan needs.
pub fn keep_as_last_resort(
  join: Join,
  earlier: Routing,
  given_threshold: Int?,
  limit: Int,
  fresh_least: Int,
) -> Plan fails PlanError {
  spec keys = join.counts.tallies.entry_list()
  spec is_allowed = is_reusable(
    earlier,
    join.counts,
    join.workers,
    join.copy_cost,
    given_threshold else 1,
    join.seed,
  )

  proved require any worker in 0..join.workers {
    records_if_hashed(keys, join.workers, join.seed, worker) > limit
  }

  claim if succeeds { is_allowed and join.is_fit_to_return(result, limit) }

  // A reusable routing lowers the least limit to its own need.
  claim if fails :limit_too_low(least) {
    least <= fresh_least
      and (least == fresh_least
        or (is_allowed and is_largest_need(least, earlier, keys, join.senders)))
      and not (is_allowed and every worker in 0..earlier.workers {
        worker_need(earlier, keys, join.senders, worker) < least
      })
  }

  threshold = given_threshold else finest_threshold
  Figures { forecast, need } = figures_if_reusable(
    join,
    earlier,
    threshold,
    max_peak: Int.max_value(),
  ) else fail :limit_too_low(fresh_least)
  if need > limit { fail :limit_too_low(min(need, fresh_least)) }

  hashed = join.hashed_plan(threshold)
  Plan { ..hashed, routing: earlier, forecast, need, kept_earlier_routing: true }
}

// What an earlier routing would do with the new counts.
type Figures { forecast: Forecast, need: Int }

// Returns none if the routing can't be reused, its peak is over `max_peak`, or its need doesn't fit
// in an Int. The peak is looked at first, since the need can take another pass over the keys.
fn figures_if_reusable(join: Join, earlier: Routing, least_load: Int, max_peak: i128) -> Figures? {
  if not can_reuse(join, earlier, least_load) { return none }

  forecast = predict(earlier, join.counts, join.copy_cost)
  if forecast.peak_load() > max_peak { return none }

  need = try Int.of(largest_need(earlier, join.counts, forecast, join.senders))
  Figures { forecast, need }
}

fn can_reuse(join: Join, earlier: Routing, threshold: Int) -> Bool {
  claim result
    == is_reusable(earlier, join.counts, join.workers, join.copy_cost, threshold, join.seed)

  earlier.workers == join.workers
    and earlier.seed == join.seed
    and cuts_only_heavy_keys(join, earlier, threshold)
    and copies_fit(earlier, join.counts)
}

// A key that was cut for other counts may now be light or missing, and then mustn't be copied.
fn cuts_only_heavy_keys(join: Join, routing: Routing, threshold: Int) -> Bool {
  claim result == every key, _ in routing.grids {
    if routing.is_cut(key) { is_heavy(join.counts, key, threshold, join.copy_cost) }
  }

  routing.grids.all((key, grid) => {
    not grid.is_cut()
      or (join.counts.tallies.get(key) is some(records)
        and load(records, join.copy_cost) >= threshold)
  })
}

// What every kept routing has to meet. That keeps rules 2 and 5 of NOTES.md true.
pub spec fn is_reusable(
  earlier: Routing,
  counts: Counts,
  workers: Int,
  copy_cost: Int,
  threshold: Int,
  seed: u64,
) -> Bool {
  earlier.workers == workers
    and earlier.seed == seed
    and grid_copies(earlier.grids.entry_list(), counts, :left) <= Int.max_value()
    and grid_copies(earlier.grids.entry_list(), counts, :right) <= Int.max_value()
    and every key, _ in earlier.grids {
      if earlier.is_cut(key) { is_heavy(counts, key, threshold, copy_cost) }
    }
}

// Whether the routing is to be kept in place of this fresh plan's.
pub spec fn should_keep(
  earlier: Routing,
  fresh: Plan,
  counts: Counts,
  copy_cost: Int,
  given_threshold: Int?,
  limit: Int?,
  senders: Int,
) -> Bool {
  opaque
  keys = counts.tallies.entry_list()
  (workers, seed) = (fresh.routing.workers, fresh.routing.seed)

  is_nearly_as_good = every worker in 0..workers {
    routed_load(earlier, keys, copy_cost, worker) * 100 <= fresh.forecast.peak_load() * 103
  }

  fits = every worker in 0..workers {
    worker_need(earlier, keys, senders, worker) <= (limit else Int.max_value())
  }

  // These two keep rule 4 of NOTES.md true.
  is_no_busier_than_hashing = every worker in 0..workers {
    routed_load(earlier, keys, copy_cost, worker) <= fresh.peak_load_if_hashed
  }

  hashing_fits = every worker in 0..workers {
    limit is none or records_if_hashed(keys, workers, seed, worker) <= (limit else 0)
  }

  least_load = given_threshold else (fresh.heavy_threshold * 90).ceil_div(100)

  is_reusable(earlier, counts, workers, copy_cost, least_load, seed)
    and is_nearly_as_good
    and fits
    and (is_no_busier_than_hashing or not hashing_fits)
}
