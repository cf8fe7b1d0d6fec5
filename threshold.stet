// Says how much load makes a key heavy. Only a heavy key may be cut, and so copied.

import ./counts { Count, Counts, Tally }
import ./routing { Routing, WorkerCount }
import ./work { CopyCost, exact_load, load }

// By default, a key is heavy if this many like it would fill a worker. Hashing evens out keys that
// are smaller than that. Unless the threshold is lowered, there can be at most this many heavy keys
// for each worker.
const heavy_keys_per_worker = 64

// At this threshold, every key that has a record is heavy.
pub const finest_threshold = 1

// The default threshold moves with the other keys' counts, so a key that an earlier routing cuts
// only needs this many percent of it.
const min_cut_load_percent = 90

pub spec fn is_heavy(counts: Counts, key: [u8], threshold: Int, copy_cost: Int) -> Bool {
  counts.tallies.has(key) and exact_load(counts.of(key), copy_cost) >= threshold
}

// Returns the least part of a total, of load or of records, that makes a key heavy by default.
pub fn heavy_part(total: Count, workers: WorkerCount) -> Int {
  claim result * heavy_keys_per_worker * workers >= max(total, 1)
  claim (result - 1) * heavy_keys_per_worker * workers < max(total, 1)

  max(total.ceil_div(workers).ceil_div(heavy_keys_per_worker), 1)
}

// A flood of records with no partners can be light in load, and still fill a worker. Returns the
// highest threshold, up to `threshold`, at which each key that has many of the records is heavy.
pub fn lower_for_floods(
  threshold: Int,
  counts: Counts,
  workers: WorkerCount,
  copy_cost: CopyCost,
) -> Int {
  claim is_lowered_for_floods(result, threshold, counts.tallies.values(), workers, copy_cost)

  tallies = counts.tallies.values()
  many = heavy_part(tallies.sum(records => records.left + records.right), workers)

  var lowered = threshold
  for at, records in tallies {
    invariant lowered <= threshold
    invariant every done in tallies[..at] {
      if done.left + done.right >= many { exact_load(done, copy_cost) >= lowered }
    }

    invariant lowered == threshold or any done in tallies[..at] {
      done.left + done.right >= many and exact_load(done, copy_cost) == lowered
    }

    if records.left + records.right >= many { lowered = min(lowered, load(records, copy_cost)) }
  }

  lowered
}

pub spec fn is_lowered_for_floods(
  lowered: Int,
  threshold: Int,
  tallies: [Tally],
  workers: Int,
  copy_cost: Int,
) -> Bool {
  total = tallies.sum(records => records.left + records.right)
  lowered <= threshold
    and (every records in tallies {
      if is_flood(records, total, workers) { exact_load(records, copy_cost) >= lowered }
    })
    and (lowered == threshold or any records in tallies {
      is_flood(records, total, workers) and exact_load(records, copy_cost) == lowered
    })
}

spec fn is_flood(records: Tally, total: Int, workers: Int) -> Bool {
  records.left + records.right > 0 and (records.left + records.right) * 64 * workers >= total
}

// Returns the least load at which an earlier routing may still cut a key, if the caller gave no
// threshold. It's rounded up.
pub fn least_cut_load(fresh_threshold: Int) -> Int {
  Int((i128(fresh_threshold) * min_cut_load_percent + 99) / 100)
}

// Returns the highest threshold, up to `threshold`, at which each key that's cut is heavy.
pub fn lower_for_cuts(
  threshold: Int,
  routing: Routing,
  counts: Counts,
  copy_cost: CopyCost,
) -> Int {
  claim is_kept_threshold(result, threshold, routing, counts, copy_cost)

  var lowered = threshold
  for key, grid in routing.grids {
    if grid.is_cut() { lowered = min(lowered, load(counts.of(key), copy_cost)) }
  }

  lowered
}

// Whether `kept` is the lower of the fresh threshold and the load of the lightest key that's cut.
pub spec fn is_kept_threshold(
  kept: Int,
  fresh: Int,
  earlier: Routing,
  counts: Counts,
  copy_cost: Int,
) -> Bool {
  kept <= fresh
    and (every key, _ in earlier.grids {
      if earlier.is_cut(key) { exact_load(counts.of(key), copy_cost) >= kept }
    })
    and (kept == fresh or any key, _ in earlier.grids {
      earlier.is_cut(key) and exact_load(counts.of(key), copy_cost) == kept
    })
}
