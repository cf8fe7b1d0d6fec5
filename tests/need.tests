// Every plan says how many records a worker must have room for.

import skewjoin { Counts, Plan, PlanError, Tally, plan }
import ../helpers {
  FewSenders, KeyNumber, Workers, alike_counts, counts_of, numbered_counts, zipf_counts,
}
import ../models { need_of }
import ./dealing { Record, deal, records_with }

test "with one sender, the need is the most records that a worker is forecast to get" {
  flooded = plan(counts_of([("hot", 100_000, 100_000), ("null", 100_000_000, 0)]), 200, 1)
  expect flooded.need == 25_000_000 and flooded.forecast.peak_load() == 51_317_951

  light = plan(counts_of([("hot", 1_000_000, 1_000_000), ("null", 10_000_000, 0)]), 200, 1)
  expect light.need == 10_150_000 and light.heavy_threshold == 78_126_875

  zipf = plan(zipf_counts(), 64, 10)
  expect zipf.need == 345_192 and zipf.forecast.peak_load() == 2_587_737_669

  expect plan(alike_counts(33, 100_000, 100_000), 32, 1).need == 1_040_000
  expect plan(Counts.new(), 4, 1).need == 0
}

test "several senders add spare room for each side of a tile that's dealt out" {
  (left, right, workers, senders, need) = each(
    (1000, 1000, 4, 1, 1000),
    (1000, 1000, 4, 10, 1020),
    (1000, 1000, 4, 1_000_000, 2_001_000),
    (1000, 0, 4, 10, 260),
    (0, 1000, 4, 2, 252),
    (1000, 1000, 1, 10, 2000),
  )

  expect plan(counts_of([("hot", left, right)]), workers, 2, senders: senders).need == need
}

test "senders outside 1 to 1,000,000 are refused, unless the workers or the load are at fault" {
  senders = each(0, -1, 1_000_001, Int.max_value())
  expect plan(Counts.new(), 4, 1, senders: senders) fails :senders_out_of_range
  expect plan(Counts.new(), 0, 1, senders: senders) fails :no_workers
  expect plan(counts_of([("a", 1 << 32, 1 << 31)]), 1, 0, senders: senders) fails :too_much_work
}

expect "{PlanError.senders_out_of_range}" == "a join must have 1 to 1,000,000 senders"

test "the number of senders changes only the need" (
  rows: List<(KeyNumber, u8, u8)>,
  workers: Workers,
  senders: FewSenders,
) {
  alone = plan(numbered_counts(rows), workers, 1)
  several = plan(numbered_counts(rows), workers, 1, senders: senders)
  expect Plan { ..several, need: alone.need } == alone
  expect several.need == need_of(alone.routing, alone.forecast, senders)
}

test "however the records are divided among the senders, no worker gets more than the need" (
  shares: List<(u8, (KeyNumber, u8, u8))>,
  workers: Workers,
  senders: FewSenders,
) {
  made = plan(numbered_counts(shares.map(share => share.1)), workers, 1, senders: senders)
  var shards = List.filled(senders, List<Record>())
  for (sender, (number, left, right)) in shares {
    shards[sender % senders].append(records_with("key {number}", Tally { left, right }))
  }

  expect deal(made.routing, shards).inboxes.all(inbox => inbox.size <= made.need)
}
