// Says, for claims, when an earlier routing is to be kept.

import ./counts { Counts }
import ./forecast { grid_copies, routed_load }
import ./need { records_if_hashed, worker_need }
import ./planner { Plan }
import ./routing { Routing }
import ./threshold { is_heavy }

// What every kept routing has to meet. That keeps rules 2 and 5 of NOTES.md true.
pub spec fn is_reusable(
  earlier: Routing,
  counts: Counts,
  workers: Int,
  copy_cost: Int,
  threshold: Int,
  seed: u64,
) -> Bool {
  earlier.workers == workers
    and earlier.seed == seed
    and grid_copies(earlier.grids.entry_list(), counts, :left) <= Int.max_value()
    and grid_copies(earlier.grids.entry_list(), counts, :right) <= Int.max_value()
    and every key, _ in earlier.grids {
      if earlier.is_cut(key) { is_heavy(counts, key, threshold, copy_cost) }
    }
}

// Whether it's to be kept in place of this fresh plan's.
pub spec fn should_keep(
  earlier: Routing,
  fresh: Plan,
  counts: Counts,
  copy_cost: Int,
  given_threshold: Int?,
  limit: Int?,
  senders: Int,
) -> Bool {
  opaque
  keys = counts.tallies.entry_list()
  (workers, seed) = (fresh.routing.workers, fresh.routing.seed)

  is_nearly_as_good = every worker in 0..workers {
    routed_load(earlier, keys, copy_cost, worker) * 100 <= fresh.forecast.peak_load() * 103
  }

  fits = every worker in 0..workers {
    worker_need(earlier, keys, senders, worker) <= (limit else Int.max_value())
  }

  // These two keep rule 4 true.
  is_no_busier_than_hashing = every worker in 0..workers {
    routed_load(earlier, keys, copy_cost, worker) <= fresh.peak_load_if_hashed
  }

  hashing_fits = every worker in 0..workers {
    limit is none or records_if_hashed(keys, workers, seed, worker) <= (limit else 0)
  }

  least_cut_load = given_threshold else (fresh.heavy_threshold * 90).ceil_div(100)

  is_reusable(earlier, counts, workers, copy_cost, least_cut_load, seed)
    and is_nearly_as_good
    and fits
    and (is_no_busier_than_hashing or not hashing_fits)
}
