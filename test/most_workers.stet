// Plans for the most workers that are allowed.

import skewjoin { Counts }

const workers = 1_000_000

fn main() -> u8 {
  var counts = Counts.new()
  counts.add(:left, "hot", 1000)
  counts.add(:right, "hot", 1000)

  started = Clock.monotonic()
  plan = skewjoin.plan(counts, workers, copy_cost: 1)
  Console.print("Planned in {Clock.monotonic() - started}")

  if plan.forecast.peak_load() != 5 {
    Log.line("each worker should have one pair and its two records")
    return 1
  }

  0
}
