// Plans how two keyed collections are divided among workers for a join.

pub module

import ./counts
import ./forecast { load_if_hashed }
import ./fresh { plan_with_limit, plan_without_limit }
import ./grid
import ./join
import ./keeping { keep_as_last_resort, keep_if_nearly_as_good }
import ./need { is_largest_need, records_if_hashed }
import ./receiver
import ./refusals { checked_join }
import ./router
import ./routing
import ./work { exact_load }

// What a plan is made from.
pub type Side = counts.Side
pub type Count = counts.Count
pub type Tally = counts.Tally
pub type Counts = counts.Counts
pub type CountError = counts.CountError

// The plan.
pub type Plan = join.Plan
pub type PlanError = refusals.PlanError
pub type Routing = routing.Routing
pub type WorkerCount = routing.WorkerCount
pub type Grid = grid.Grid
pub type Forecast = forecast.Forecast
pub type Assignment = forecast.Assignment

// Carrying it out.
pub type Router = router.Router
pub type Summary = router.Summary
pub type Receiver = receiver.Receiver
pub type UnknownSender = receiver.UnknownSender
pub type SendersUnfinished = receiver.SendersUnfinished
pub type ConflictingSummaries = receiver.ConflictingSummaries

// Plans a join of the counted records on `workers` workers, of which there can be 1 to 1,000,000.
//
// Load is measured in pairs. A worker's load is 1 for each pair that it finds, and 1 + `copy_cost`
// for each record that's sent to it. A key is heavy if its own load, uncut, is `heavy_threshold` or
// more. The default is 1/64 of an even share of the whole join. `seed` changes the hash.
//
// If the counts are right, no worker is sent more than `record_limit` records. A limit that's too
// low is refused, with the least that isn't. If the plan without a limit doesn't fit, the default
// threshold is lowered until keys with 1/64 of an even share of the records are heavy too. If the
// limit is too low even then, a threshold of 1 is tried. A threshold that's given always stands.
// `senders` is how many Routers will send the records, from 1 to 1,000,000.
//
// `earlier_routing` is kept, unchanged, if it has these workers and this seed, fits any limit, and
// has a peak load at most 3% above that of the fresh plan, which is the one made without it.
// Otherwise the result is the fresh plan, as it is if the routing would copy a key that's now light
// or uncounted, or be busier than plain hashing where that fits. `kept_earlier_routing` says which.
// With no threshold given, a cut key only needs 90% of the fresh plan's, and the kept plan's
// threshold is lowered to that key's load.
//
// If the limit is too low for any fresh plan, the routing is kept whatever its peak, with the given
// threshold or else 1. If only its need stops that, the least limit is no more than that need.
pub fn plan(
  key_counts: Counts,
  workers: Int,
  copy_cost: Int,
  heavy_threshold: Int? = none,
  seed: u64 = 0,
  record_limit: Int? = none,
  senders: Int = 1,
  earlier_routing: Routing? = none,
) -> Plan fails PlanError {
  spec keys = key_counts.tallies.entry_list()
  spec total = key_counts.tallies.values().sum(records => exact_load(records, copy_cost))
  spec has_bad_setting = workers < 1 or copy_cost < 0 or (heavy_threshold else 0) < 0
  spec is_bad_join = workers > 1_000_000 or has_bad_setting or total > Int.max_value()
  spec is_bad_limit = (record_limit else 0) < 0
  spec is_bad_senders = senders < 1 or senders > 1_000_000

  // laws/comparisons.stet says when a limit is too low.
  claim (fails and not (fails :limit_too_low(_))) == (is_bad_join or is_bad_limit or is_bad_senders)
  claim if record_limit is none { never (fails :limit_too_low(_)) }
  claim (fails :negative_limit) == (not is_bad_join and is_bad_limit)
  claim (fails :senders_out_of_range) == (not is_bad_join and not is_bad_limit and is_bad_senders)
  claim (fails :too_many_workers) == (workers > 1_000_000)
  claim if succeeds {
    result.routing.workers == workers and result.routing.seed == seed
  }

  claim if succeeds and heavy_threshold is some(given) { result.heavy_threshold == given }

  // The default is the least load, above 0, that's 1/64 of an even share or more.
  // laws/comparisons.stet says what a limit or a kept routing does to it.
  claim if succeeds
      and heavy_threshold is none
      and record_limit is none
      and not result.kept_earlier_routing {
    result.heavy_threshold * 64 * workers >= max(total, 1)
      and (result.heavy_threshold - 1) * 64 * workers < max(total, 1)
  }

  // A key that's light, or wasn't counted, is never copied.
  claim if succeeds {
    every key: List<u8>, side: Side, turn: Int {
      if not key_counts.tallies.has(key)
          or exact_load(key_counts.of(key), copy_cost) < result.heavy_threshold {
        result.routing.route(side, key, turn).size == 1
      }
    }
  }

  // laws/deliveries.stet goes on to show that these numbers are what real workers get.
  claim if succeeds { result.forecast.is_right(result.routing, keys, copy_cost) }
  claim if succeeds {
    peak = result.peak_load_if_hashed
    (every worker in 0..workers {
      load_if_hashed(keys, workers, seed, copy_cost, worker) <= peak
    })
      and any worker in 0..workers {
        load_if_hashed(keys, workers, seed, copy_cost, worker) == peak
      }
  }

  claim if succeeds { is_largest_need(result.need, result.routing, keys, senders) }
  claim if succeeds and record_limit is some(limit) { result.need <= limit }

  // A limit only makes the peak higher than hashing's if hashing doesn't fit.
  spec hashing_fits = every worker in 0..workers {
    record_limit is none or records_if_hashed(keys, workers, seed, worker) <= (record_limit else 0)
  }

  claim if succeeds and hashing_fits { result.forecast.peak_load() <= result.peak_load_if_hashed }

  // laws/comparisons.stet says when it's kept, and how the result compares with the fresh plan.
  claim if succeeds and result.kept_earlier_routing {
    earlier_routing is some(earlier) and identical(result.routing, earlier)
  }

  checked =
    checked_join(key_counts, workers, copy_cost, heavy_threshold, seed, record_limit, senders)
  fresh = match record_limit {
    none => plan_without_limit(checked, heavy_threshold)
    some(limit) => plan_with_limit(checked, heavy_threshold, limit) catch :limit_too_low(least) {
      earlier = earlier_routing else fail :limit_too_low(least)
      return keep_as_last_resort(checked, earlier, heavy_threshold, limit, least)
    }
  }

  earlier = earlier_routing else return fresh
  keep_if_nearly_as_good(checked, earlier, fresh, heavy_threshold, record_limit) else fresh
}
