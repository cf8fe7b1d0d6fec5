// Searches for the fresh plan, which is the one that the caller gets with no earlier routing. It
// finds the heavy keys, has them cut and placed, and compares the result with plain hashing.
//
// There are two ways to cut and place them. without_limit/ only has to even out the load, so each
// tile can go to the least busy worker. with_limit/ has to fit the records too, and no one order of
// the workers suits both, so it tries several tactics against a budget. The two give different
// plans, and the second is only used if the first one's plan doesn't fit. What they share is in
// tiling.stet and tolerance.stet.

import ./grid { Grid }
import ./join { Join, Plan }
import ./need { Usage, records_if_hashed }
import ./refusals { PlanError }
import ./routing { Routing, hashed_worker }
import ./threshold { finest_threshold, heavy_part, is_heavy, lower_for_floods }
import ./with_limit/fitting
import ./with_limit/packing { Packer, Packing }
import ./without_limit/balance { balance }

pub fn plan_without_limit(join: Join, given_threshold: Int?) -> Plan {
  claim join.is_candidate(result, given_threshold else heavy_part(join.total_load, join.workers))
  claim join.is_fit_to_return(result, none) and result.need >= 0
  claim result.forecast.peak_load() <= result.peak_load_if_hashed

  threshold = given_threshold else heavy_part(join.total_load, join.workers)
  hashed = join.hashed_plan(threshold)
  tiled = join.plan_with_routing(balanced_routing(join, threshold), hashed)

  // Placing is greedy, so on a small join the hash can be luckier.
  if beats_hashing(tiled) { tiled } else { hashed }
}

// Tries the given threshold. If there's none, it tries the default and then the finest.
pub fn plan_with_limit(join: Join, given_threshold: Int?, limit: Int) -> Plan fails PlanError {
  claim if succeeds {
    join.is_fit_to_return(result, limit) and not result.kept_earlier_routing
  }

  try_threshold(join, given_threshold, limit) catch :limit_too_low(least) {
    if given_threshold is not none { fail :limit_too_low(least) }

    // The hash can pile up light keys on one worker. Placing every key avoids that, but is slow.
    try_threshold(join, finest_threshold, limit) catch :limit_too_low(fine_least) {
      fail :limit_too_low(min(least, fine_least))
    }
  }
}

// Makes one try at the limit, with this threshold. If there's none, it takes the default, and
// lowers it for floods unless the plan without a limit fits.
fn try_threshold(join: Join, threshold: Int?, limit: Int) -> Plan fails PlanError {
  claim if succeeds {
    join.is_fit_to_return(result, limit) and not result.kept_earlier_routing
  }

  claim if fails :limit_too_low(least) {
    any worker in 0..join.workers {
      least <= records_if_hashed(join.counts.tallies.entry_list(), join.workers, join.seed, worker)
    }
  }

  unlimited = plan_without_limit(join, threshold)
  if unlimited.need <= limit { return unlimited }

  // The least limit is settled without looking at the limit. A search within a lower one might be
  // lucky, but then the caller couldn't tell which limits will be planned for.
  lowered = threshold
    else lower_for_floods(unlimited.heavy_threshold, join.counts, join.workers, join.copy_cost)
  fallbacks = find_fallbacks(join, lowered, unlimited.need)
  if limit < fallbacks.least_limit { fail :limit_too_low(fallbacks.least_limit) }

  lowest_peak_that_fits(join, limit, fallbacks, unlimited.forecast.peak_load())
}

// What there is to fall back on when the plan without a limit doesn't fit, and to search further
// with.
type Fallbacks {
  hashed: Plan,
  tightest: Packing?,
  least_limit: Int,
  heavy_keys: List<List<u8>>,
  packer: Packer,
}

fn find_fallbacks(join: Join, threshold: Int, unlimited_need: Int) -> Fallbacks {
  claim join.is_hashing(result.hashed) and result.hashed.heavy_threshold == threshold
  claim every key in result.heavy_keys { is_heavy(join.counts, key, threshold, join.copy_cost) }
  claim result.least_limit <= min(unlimited_need, result.hashed.need)
  claim result.tightest is not none or result.least_limit == min(unlimited_need, result.hashed.need)

  hashed = join.hashed_plan(threshold)
  split = split_keys(join, threshold)
  heavy = split.heavy.map(key => join.counts.of(key))
  packer = Packer.new(heavy, split.hashed, join.copy_cost, join.senders)

  var least_limit = min(unlimited_need, hashed.need)
  tightest = fitting.tightest(packer, to_beat: least_limit)
  if tightest is some(packing) { least_limit = min(least_limit, packing.peak().need) }

  Fallbacks { hashed, tightest, least_limit, heavy_keys: split.heavy, packer }
}

// Returns the plan with the lowest peak that's found within the limit, which is likely to be near
// `guess`.
fn lowest_peak_that_fits(join: Join, limit: Int, fallbacks: Fallbacks, guess: Int) -> Plan {
  spec threshold = fallbacks.hashed.heavy_threshold

  proved require join.is_hashing(fallbacks.hashed)
  proved require every key in fallbacks.heavy_keys {
    is_heavy(join.counts, key, threshold, join.copy_cost)
  }

  proved require fallbacks.tightest is not none or fallbacks.hashed.need <= limit

  claim join.is_candidate(result, threshold) and result.need <= limit
  claim if fallbacks.hashed.need <= limit {
    result.forecast.peak_load() <= result.peak_load_if_hashed
  }

  Fallbacks { hashed, tightest, heavy_keys, packer, .. } = fallbacks
  var to_beat = tightest.map(packing => packing.peak().load) else Int.max_value()
  if hashed.need <= limit { to_beat = min(to_beat, hashed.peak_load_if_hashed) }

  best = (fitting.fastest(packer, limit, guess, to_beat) else tightest) else return hashed
  packed = join.plan_with_routing(routing_of_tiles(join, heavy_keys, best.tiles()), hashed)
  if packed.need > limit { panic("each tile goes to a worker that has room for it") }

  if hashed.need <= limit and not beats_hashing(packed) { hashed } else { packed }
}

fn beats_hashing(made: Plan) -> Bool { made.forecast.peak_load() < made.peak_load_if_hashed }

// The heavy keys in order, and what the others put on each worker.
type Split { heavy: List<List<u8>>, hashed: List<Usage> }

fn split_keys(join: Join, threshold: Int) -> Split {
  claim every key in result.heavy { is_heavy(join.counts, key, threshold, join.copy_cost) }

  var heavy = List<List<u8>>(), hashed = List.filled(join.workers, Usage {})
  for key, records in join.counts.tallies {
    size = Usage.of(records, join.copy_cost)
    if size.load >= threshold {
      heavy.push(key)
    } else {
      worker = hashed_worker(key, join.workers, join.seed)
      hashed[worker] = hashed[worker].plus(size)
    }
  }

  // The plan mustn't depend on the order in which the keys were counted.
  heavy.sort()

  Split { heavy, hashed }
}

fn balanced_routing(join: Join, threshold: Int) -> Routing {
  claim join.can_use(result, threshold)

  Split { heavy, hashed } = split_keys(join, threshold)
  hashed_loads = hashed.map(used => used.load)
  placement = balance(heavy.map(key => join.counts.of(key)), hashed_loads, join.copy_cost)
  routing_of_tiles(join, heavy, placement.tiles)
}

fn routing_of_tiles(join: Join, keys: [List<u8>], tiles: [List<List<Int>>]) -> Routing {
  claim result.workers == join.workers and result.seed == join.seed
  claim every key, _ in result.grids { keys.has(key) }

  var grids = Map<List<u8>, Grid>()
  for at, key in keys {
    grids[key] = Grid.of(tiles[at]) else panic("a key's tiles are on different workers")
  }

  Routing.of(join.workers, join.seed, grids)
    else panic("tiles are only placed on workers that exist")
}
