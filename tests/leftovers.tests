// When keys of about one size don't go evenly round the workers, those left over are shared out.

import skewjoin { Counts, Side, Tally, plan }
import ../helpers { alike_counts }

test "a key that's left over is shared out" {
  (keys, size, workers, copy_cost, allowed) = each(
    (101, 1000, 100, 1000, 3_372_810),
    (101, 1000, 100, 100, 1_293_810),
    (9, 100, 8, 100, 40_976),
    (201, 1000, 100, 1000, 6_524_910),
  )

  expect plan(alike_counts(keys, size, size), workers, copy_cost).forecast.peak_load() <= allowed
}

test "a key that's left over is shared out when the keys are only nearly alike" {
  var counts = Counts.new()
  for number in 0..=32 {
    counts.add(:left, "k{number}", 1000 + number)
    counts.add(:right, "k{number}", 1000 - number)
  }

  expect plan(counts, 32, 1000).forecast.peak_load() <= 3_570_000
}

test "a key that's left over is shared out beside light keys, which aren't copied" {
  var counts = alike_counts(101, 1000, 1000)
  for number in 0..10_000 {
    for side in Side.all { counts.add(side, "u{number}") }
  }

  made = plan(counts, 100, 1000)
  expect made.forecast.peak_load() <= 3_640_000
  for number in 0..10_000 {
    for side in Side.all { expect made.routing.route(side, "u{number}", 0).size == 1 }
  }
}

test "nothing is copied if no key is left over" {
  forecast = plan(alike_counts(100, 1000, 1000), 100, 1000).forecast
  expect forecast.peak_load() == 3_002_000 and forecast.copies == Tally {}
}
