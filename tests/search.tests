// Compares the search within a limit with trying every plan.

import random
import skewjoin { Counts, Tally, plan }
import ../helpers { least_limit_for }
import ../models { Used, every_outcome }

test "on nine small joins in ten, the least limit and the peak are within 5% of the best possible" {
  (workers, key_count) = each((2, 4), (3, 2), (4, 2))
  var rng = random.new(1), close_joins = 0
  for _ in 0..30 {
    keys = List.filled_by(key_count, _ => if rng.below(3) == 0 {
      Tally { left: 1 + rng.below(1000) }
    } else {
      Tally { left: 1 + rng.below(100), right: rng.below(100) }
    })

    var counts = Counts.new()
    for number, key in keys {
      counts.add(:left, "{number}", key.left)
      counts.add(:right, "{number}", key.right)
    }

    copy_cost = rng.below(4).pow(2)
    outcomes = every_outcome(keys, List.filled(workers, Used {}), copy_cost)
    least = try least_limit_for(counts, workers, copy_cost, heavy_threshold: 0)
    best_need = try outcomes.map(outcome => outcome.records).min()

    limit = (least + plan(counts, workers, copy_cost, heavy_threshold: 0).need) / 2
    peak =
      plan(counts, workers, copy_cost, heavy_threshold: 0, record_limit: limit).forecast.peak_load()
    fitting = outcomes.filter(outcome => outcome.records <= limit)
    best_peak = try fitting.map(outcome => outcome.load).min()

    expect best_need <= least and best_peak <= peak
    if least * 100 <= best_need * 105 and peak * 100 <= best_peak * 105 { close_joins += 1 }
  }

  expect close_joins >= 27
}
