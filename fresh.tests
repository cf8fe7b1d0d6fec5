// A caller can't see the least limit of the default threshold alone, so these tests are here.

import ./counts { Counts }
import ./helpers { KeyNumber, Workers, least_limit, numbered_counts }
import ./models { load_of }
import ./refusals { checked_join }

fn join_of(counts: Counts, workers: Int, copy_cost: Int, seed: u64) -> Join {
  checked_join(
    counts,
    workers,
    copy_cost,
    heavy_threshold: none,
    seed: seed,
    record_limit: none,
    senders: 1,
  )
}

test "the threshold is the highest that makes every key with many records heavy" (
  rows: List<(KeyNumber, u8, u8)>,
  workers: Workers,
  copy_cost: u8,
) {
  counts = numbered_counts(rows)
  join = join_of(counts, workers, copy_cost, seed: 0)
  unlimited = plan_without_limit(join, none)
  least = least_limit(() => try_threshold(join, none, limit: 0)) else 0

  var expected = unlimited.heavy_threshold
  all_records = rows.sum(((_, left, right)) => Int(left) + right)
  for _, key in counts.tallies {
    records = key.left + key.right
    if least < unlimited.need and records > 0 and records * 64 * workers >= all_records {
      expected = min(expected, load_of(key, copy_cost))
    }
  }

  expect plan_with_limit(join, none, least).heavy_threshold == expected
}

test "a threshold of 1 is used just for the limits that are too low for the default" (
  rows: List<(KeyNumber, u8, u8)>,
  light_keys: u8,
  workers: Workers,
  copy_cost: u8,
  seed: u64,
) {
  var counts = numbered_counts(rows)
  for number in 0..light_keys { counts.add(:left, "light {number}") }
  join = join_of(counts, workers, copy_cost, seed)

  least = least_limit(() => try_threshold(join, none, limit: 0)) else return
  expect plan_with_limit(join, none, least) == try_threshold(join, none, least)

  fine_least = try least_limit(() => plan_with_limit(join, given_threshold: 1, limit: 0))
  expect least_limit(() => plan_with_limit(join, none, limit: 0)) == min(least, fine_least)
  if fine_least < least {
    expect plan_with_limit(join, none, least - 1)
      == plan_with_limit(join, given_threshold: 1, limit: least - 1)
  }
}
