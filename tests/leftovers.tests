// When keys of about one size don't go evenly round the workers, those left over are shared out.

import random
import skewjoin { Counts, Side, Tally, plan }
import ../helpers { ManyWorkers, alike_counts }
import ../models { load_of }

test "a key that's left over is shared out" {
  (keys, size, workers, copy_cost, allowed) = each(
    (101, 1000, 100, 1000, 3_372_810),
    (101, 1000, 100, 100, 1_293_810),
    (9, 100, 8, 100, 40_976),
    (201, 1000, 100, 1000, 6_524_910),
  )

  expect plan(alike_counts(keys, size, size), workers, copy_cost).forecast.peak_load() <= allowed
}

test "a key that's left over is shared out when the keys are only nearly alike" {
  var counts = Counts.new()
  for number in 0..=32 {
    counts.add(:left, "k{number}", 1000 + number)
    counts.add(:right, "k{number}", 1000 - number)
  }

  expect plan(counts, 32, 1000).forecast.peak_load() <= 3_570_000
}

test "a key that's left over is shared out beside light keys, which aren't copied" {
  var counts = alike_counts(101, 1000, 1000)
  for number in 0..10_000 {
    for side in Side.all { counts.add(side, "u{number}") }
  }

  made = plan(counts, 100, 1000)
  expect made.forecast.peak_load() <= 3_640_000
  for number in 0..10_000 {
    for side in Side.all { expect made.routing.route(side, "u{number}", 0).size == 1 }
  }
}

test "nothing is copied if no key is left over" {
  forecast = plan(alike_counts(100, 1000, 1000), 100, 1000).forecast
  expect forecast.peak_load() == 3_002_000 and forecast.copies == Tally {}
}

// The slow model. Every worker takes the same number of whole keys. Each key that's left over is
// cut into the grid with the lightest largest tile that fits an equal group of the workers.
fn plain_peak(keys: Int, left: Int, right: Int, workers: Int, copy_cost: Int) -> Int {
  plain_peak_and_need(keys, left, right, workers, copy_cost).0
}

// If several grids have equally light tiles, this takes the one with the lowest need.
fn plain_peak_and_need(
  keys: Int,
  left: Int,
  right: Int,
  workers: Int,
  copy_cost: Int,
) -> (Int, Int) {
  whole_load = keys / workers * load_of(Tally { left, right }, copy_cost)
  whole_need = keys / workers * (left + right)
  if keys % workers == 0 { return (whole_load, whole_need) }

  group = workers / (keys % workers)
  var lightest = (Int.max_value(), 0)
  for rows in 1..=group {
    for columns in 1..=group / rows {
      (height, width) = (left.ceil_div(rows), right.ceil_div(columns))
      tile = (load_of(Tally { left: height, right: width }, copy_cost), height + width)
      if tile < lightest { lightest = tile }
    }
  }

  (whole_load + lightest.0, whole_need + lightest.1)
}

test plain_peak {
  101, 1000, 1000, 100, 1000 => 3_212_200
  101, 1000, 1000, 100, 100  => 1_232_200
  201, 1000, 1000, 100, 1000 => 6_214_200
  9, 100, 100, 8, 100        => 39_025
}

type Keys = Int where 0 <= it <= 200

test "with heavy keys that are alike, the peak is at most 5% above the plain plan's" (
  keys: Keys,
  left: u16,
  right: u16,
  workers: ManyWorkers,
  copy_cost: u32,
  seed: u64,
) {
  made = plan(alike_counts(keys, left, right), workers, copy_cost, heavy_threshold: 0, seed: seed)
  expect made.forecast.peak_load() * 100 <= plain_peak(keys, left, right, workers, copy_cost) * 105
}

test "tiny, lopsided or one-sided keys are within 5% of the plain plan, with any left over" {
  (left, right) = each((1, 1), (3, 2), (1, 50), (0, 7), (7, 0), (100, 100), (5000, 30))
  copy_cost = each(0, 30, 10_000)
  for workers in [1, 2, 3, 7, 12] {
    for keys in 0..=3 * workers {
      peak = plan(alike_counts(keys, left, right), workers, copy_cost).forecast.peak_load()
      expect peak * 100 <= plain_peak(keys, left, right, workers, copy_cost) * 105
    }
  }
}

test "with a limit, a key that's left over is shared out and the others stay whole" {
  expect plain_peak_and_need(33, 100_000, 100_000, 32, 1) == (10_312_975_000, 237_500)

  made = plan(alike_counts(33, 100_000, 100_000), 32, 1, record_limit: 250_000)
  expect made.need <= 250_000 and made.forecast.peak_load() <= 10_828_623_750
}

test "a limit from 5% above the plain plan's need is planned, within 5% of its peak" (
  keys: Keys,
  left: u16,
  right: u16,
  workers: ManyWorkers,
  copy_cost: u16,
  extra_percent: u8,
  seed: u64,
) {
  (peak, need) = plain_peak_and_need(keys, left, right, workers, copy_cost)
  for percent in [105, 105 + Int(extra_percent)] {
    limit = (need * percent).ceil_div(100)
    made = plan(
      alike_counts(keys, left, right),
      workers,
      copy_cost,
      heavy_threshold: 0,
      seed: seed,
      record_limit: limit,
    )
    expect made.need <= limit and made.forecast.peak_load() * 100 <= peak * 105
  }
}

test "5% over the plain plan's need is enough for tiny or lopsided keys, with any left over" {
  (left, right) = each((1, 1), (3, 2), (1, 50), (0, 7), (100, 100), (5000, 30), (9999, 9999))
  copy_cost = each(0, 30, 10_000)
  for workers in [1, 2, 3, 7, 12] {
    for keys in 0..=3 * workers {
      (peak, need) = plain_peak_and_need(keys, left, right, workers, copy_cost)
      limit = (need * 105).ceil_div(100)
      made = plan(alike_counts(keys, left, right), workers, copy_cost, record_limit: limit)
      expect made.need <= limit and made.forecast.peak_load() * 100 <= peak * 105
    }
  }
}

// A kept routing may be 3% above the fresh plan, and still has to be within 5% of the plain plan.
test "the fresh peak for alike keys leaves room for any earlier routing that's kept" (
  keys: Keys,
  left: u16,
  right: u16,
  workers: ManyWorkers,
  copy_cost: u16,
  extra_percent: u8?,
  seed: u64,
) {
  (peak, need) = plain_peak_and_need(keys, left, right, workers, copy_cost)
  limit = extra_percent.map(extra => (need * (105 + Int(extra))).ceil_div(100))
  fresh = plan(
    alike_counts(keys, left, right),
    workers,
    copy_cost,
    heavy_threshold: 0,
    seed: seed,
    record_limit: limit,
  )
  expect fresh.forecast.peak_load() * 103 <= peak * 105
}

// The plain plan would work for these too, if each heavy key were treated as one of full size.
test "smaller keys do no worse than the plain plan, and light keys add only their own peak" (
  keys: Keys,
  light_keys: u8,
  workers: ManyWorkers,
  copy_cost: u16,
  spread: u8,
  seed: u64,
) {
  var rng = random.new(seed), counts = Counts.new()
  for number in 0..light_keys {
    for side in Side.all { counts.add(side, "u{number}", rng.below(100)) }
  }

  light_peak = plan(counts, workers, copy_cost, seed: seed).peak_load_if_hashed
  for number in 0..keys {
    for side in Side.all {
      counts.add(side, "k{number}", 1000 - rng.below(Int(spread) + 1))
    }
  }

  made = plan(
    counts,
    workers,
    copy_cost,
    heavy_threshold: load_of(Tally { left: 100, right: 100 }, copy_cost),
    seed: seed,
  )
  expect made.forecast.peak_load() * 100
    <= (plain_peak(keys, 1000, 1000, workers, copy_cost) + light_peak) * 105
}

// What the joins below get with one cap on every key's tiles, and no sharing out of leftovers.
const peaks_with_one_cap: List<Int> = [
  1_314_439, 1_201_564, 732_600, 363_627, 260_911, 89_990, 746_224, 2_200_837, 692_604, 1_461,
  351_014, 249_859, 632_180, 79_872, 416_843, 297_382, 693_821, 9_881_712, 1_587_952, 343_965,
  478_214, 1_122_348, 1_187_090, 360_814, 351_413, 471_136, 106_006, 248_137, 160_468, 114_547,
  29_233, 170_437, 997_972, 949_236, 741_781, 642_421, 2_254_120, 47_974, 18_955, 890,
]

test "keys of mixed sizes get no higher a peak than with one cap on every key's tiles" {
  seed = each(0..peaks_with_one_cap.size)
  var rng = random.new(u64(seed)), counts = Counts.new()
  for number in 0..=rng.below(60) {
    for side in Side.all { counts.add(side, "k{number}", rng.below(12).pow(3)) }
  }

  workers = 2 + rng.below(40)
  expect plan(counts, workers, rng.below(10).pow(3)).forecast.peak_load()
    <= peaks_with_one_cap[seed]
}
