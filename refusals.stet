// Says why a join can't be planned, and refuses bad settings before any planning is done.

import ./counts { Count, Counts }
import ./join { Join }
import ./need { max_senders }
import ./work { CopyCost, checked_load, exact_load }

// Planning takes memory for each worker, and running out would stop the caller's whole program.
const max_workers = 1_000_000

pub type PlanError =
  | no_workers
  | negative_copy_cost
  | negative_threshold
  | too_much_work
  | too_many_workers
  | negative_limit
  | senders_out_of_range

  // It holds the least limit that would be planned for.
  | limit_too_low(Int)

pub PlanError is Shown {
  fn text(self) -> Text {
    match self {
      :no_workers => "a join needs at least one worker"
      :negative_copy_cost => "the cost of copying a record can't be negative"
      :negative_threshold => "the heaviness threshold can't be negative"
      :too_much_work => "the join's total load doesn't fit in an Int"
      :too_many_workers => "a join can have at most {max_workers.with_commas()} workers"
      :negative_limit => "the limit on a worker's records can't be negative"
      :senders_out_of_range => "a join must have 1 to {max_senders.with_commas()} senders"
      :limit_too_low(least) =>
        "the limit on a worker's records must be at least {least.with_commas()}"
    }
  }
}

// Returns the join, or the first thing that's wrong with it. Only planning can show that a limit is
// too low, so that comes later.
pub fn checked_join(
  counts: Counts,
  workers: Int,
  copy_cost: Int,
  heavy_threshold: Int?,
  seed: u64,
  record_limit: Int?,
  senders: Int,
) -> Join fails PlanError {
  if workers < 1 { fail :no_workers }
  if workers > max_workers { fail :too_many_workers }
  if copy_cost < 0 { fail :negative_copy_cost }
  if heavy_threshold is some(given) and given < 0 { fail :negative_threshold }

  // A worker has at most one tile of each key, so no worker's load can be more than this.
  total = total_load(counts, copy_cost) else fail :too_much_work
  if record_limit is some(limit) and limit < 0 { fail :negative_limit }
  if senders < 1 or senders > max_senders { fail :senders_out_of_range }

  Join { counts, workers, copy_cost, seed, senders, total_load: total }
}

fn total_load(counts: Counts, copy_cost: CopyCost) -> Count? {
  spec exact = counts.tallies.values().sum(records => exact_load(records, copy_cost))

  claim (result is none) == (exact > Int.max_value())
  claim if result is some(sum) { sum == exact }

  var total = 0
  tallies = counts.tallies.values()
  for at, records in tallies {
    invariant total == tallies[..at].sum(done => exact_load(done, copy_cost))

    total = try total.checked_add(try checked_load(records, copy_cost))
  }

  total
}
