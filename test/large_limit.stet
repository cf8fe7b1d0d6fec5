// Plans a million keys for a thousand workers, with tight limits. Floods lower the threshold so far
// that most of the keys are heavy, and the hot keys don't fit until they're cut coarsely.

import random
import skewjoin { Counts }

const keys = 1_000_000
const workers = 1000

// The least limit that the lowered threshold can meet. A threshold of 1 meets a slightly lower one.
const least_for_default = 2_022_398

fn main() -> u8 {
  var counts = Counts.new(), rng = random.new(1)
  for number in 0..keys {
    counts.add(:left, "key {number}", if number < 3 { 300_000 } else { rng.below(2000) })
    counts.add(:right, "key {number}", if number < 3 { 300_000 } else { rng.below(2000) })
  }

  counts.add(:left, "null", 3_000_000)
  counts.add(:left, "empty", 40_000)

  var least = 0
  _ = skewjoin.plan(counts, workers, 10, record_limit: 0) catch :limit_too_low(limit) {
    least = limit
  }

  total = counts.tallies.values().sum(records => records.left + records.right)
  if least > total / workers * 102 / 100 {
    Log.line("the least limit is more than 2% over an even share of the records")
    return 1
  }

  // These take about 1.5 s and 4.5 s, which leaves room for a slow or busy machine.
  for (limit, threshold, allowed) in [(least_for_default, 440_000, 20s), (least, 1, 40s)] {
    started = Clock.monotonic()
    plan = skewjoin.plan(counts, workers, 10, record_limit: limit)
    elapsed = Clock.monotonic() - started
    Console.print("Planned {plan.routing.grids.size} heavy keys in {elapsed}")

    if plan.forecast.workers.any(worker => worker.received.left + worker.received.right > limit) {
      Log.line("a worker is over the limit")
      return 1
    }

    if plan.heavy_threshold != threshold {
      Log.line("the threshold is {plan.heavy_threshold}, and not {threshold}")
      return 1
    }

    if elapsed > allowed {
      Log.line("planning took far more than a few seconds")
      return 1
    }
  }

  0
}
