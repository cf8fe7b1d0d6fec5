// Plans a million keys for a thousand workers, with the least limit. Floods lower the threshold so
// far that most of the keys are heavy, and the hot keys don't fit until they're cut coarsely.

import random
import skewjoin { Counts }

const keys = 1_000_000
const workers = 1000

fn main() -> u8 {
  var counts = Counts.new(), rng = random.new(1)
  for number in 0..keys {
    counts.add(:left, "key {number}", if number < 3 { 300_000 } else { rng.below(2000) })
    counts.add(:right, "key {number}", if number < 3 { 300_000 } else { rng.below(2000) })
  }

  counts.add(:left, "null", 3_000_000)
  counts.add(:left, "empty", 40_000)

  var least = 0
  _ = skewjoin.plan(counts, workers, 10, record_limit: 0) catch :limit_too_low(limit) {
    least = limit
  }

  started = Clock.monotonic()
  plan = skewjoin.plan(counts, workers, 10, record_limit: least)
  elapsed = Clock.monotonic() - started
  Console.print("Planned {plan.routing.grids.size} heavy keys in {elapsed}")

  if plan.forecast.workers.any(worker => worker.received.left + worker.received.right > least) {
    Log.line("a worker is over the limit")
    return 1
  }

  total = counts.tallies.values().sum(records => records.left + records.right)
  if least > total / workers * 102 / 100 {
    Log.line("the least limit is more than 2% over an even share of the records")
    return 1
  }

  // It takes about 1.5 s, so this leaves room for a slow or busy machine.
  if elapsed > 20s {
    Log.line("planning took far more than a few seconds")
    return 1
  }

  0
}
