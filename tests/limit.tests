// A limit on each worker's records is either kept or refused.

import skewjoin { Count, Counts, PlanError, plan }
import ../helpers {
  AnySenders, KeyNumber, ManySenders, Workers, alike_counts, counts_of, counts_that_fit,
  least_limit, least_limit_for, numbered_counts, zipf_counts,
}

fn flooded_counts() -> Counts {
  counts_of([("hot", 100_000, 100_000), ("null", 100_000_000, 0)])
}

test "if the plan without a limit fits, it's the one that's given" {
  limit = each(25_000_000, Int.max_value())
  expect plan(flooded_counts(), 200, 1, record_limit: limit) == plan(flooded_counts(), 200, 1)
  expect plan(Counts.new(), 4, 1, record_limit: 0).need == 0
}

test "a flood and a hot key are both shared among all of the workers" {
  made = plan(flooded_counts(), 200, 1, record_limit: 600_000)
  expect made.need <= 600_000 and made.forecast.peak_load() <= 53_580_000
}

test "the least limit for a flood is near an even share, whichever limit was tried" {
  counts = flooded_counts()
  least = try least_limit(() => plan(counts, 200, 1, record_limit: 500_000))
  expect 501_000 <= least <= 530_000
  expect plan(counts, 200, 1, record_limit: least).need <= least
  expect plan(counts, 200, 1, record_limit: each(least - 1, 0)) fails PlanError.limit_too_low(least)
}

test "the least limit leaves room for the senders" {
  counts = counts_of([("hot", 1000, 1000)])
  (senders, least) = each((1, 1000), (10, 1020))
  made = plan(counts, 4, 2, record_limit: least, senders: senders)
  expect made.need == least and made.routing.grids["hot"].tiles == [[0, 1], [2, 3]]
  expect plan(
    counts,
    4,
    2,
    record_limit: least - 1,
    senders: senders,
  ) fails PlanError.limit_too_low(least)
}

test "if the spare room for tiles is more than the key, it's left whole" {
  counts = counts_of([("hot", 1000, 1000)])
  made = plan(counts, 4, 2, record_limit: 2000, senders: 5000)
  expect made.need == 2000 and made.routing.grids.is_empty()
  expect plan(counts, 4, 2, record_limit: 1999, senders: 5000) fails :limit_too_low(2000)
}

test "the join's own faults are refused first, then a negative limit, senders, and a low limit" {
  counts = counts_of([("hot", 1000, 1000)])
  expect plan(counts, 0, 1, record_limit: -1) fails :no_workers
  expect plan(counts, 1_000_001, 1, record_limit: -1) fails :too_many_workers
  expect plan(counts, 4, -1, record_limit: -1) fails :negative_copy_cost
  expect plan(counts, 4, 1, heavy_threshold: -1, record_limit: -1) fails :negative_threshold
  expect plan(counts, 4, Int.max_value(), record_limit: -1) fails :too_much_work
  expect plan(Counts.new(), 4, 1, record_limit: -1, senders: each(1, 0)) fails :negative_limit
  expect plan(
    counts,
    4,
    2,
    record_limit: 5,
    senders: each(0, 1_000_001),
  ) fails :senders_out_of_range
}

expect "{PlanError.negative_limit}" == "the limit on a worker's records can't be negative"

expect "{PlanError.limit_too_low(502_513)}"
  == "the limit on a worker's records must be at least 502,513"

type Percent = Int where 0 <= it <= 100

test "every limit from the least up is kept, and every lower one is refused" (
  rows: List<(KeyNumber, u8, u8)>,
  workers: Workers,
  copy_cost: u8,
  threshold: u16?,
  seed: u64,
  senders: ManySenders,
  percent: Percent,
) {
  counts = numbered_counts(rows)
  given = threshold.map(load => Int(load))
  unlimited = plan(counts, workers, copy_cost, given, seed, senders: senders)
  hashed =
    plan(counts, workers, copy_cost, heavy_threshold: Int.max_value(), seed: seed, senders: senders)
  least = least_limit_for(counts, workers, copy_cost, given, seed, senders: senders) else 0
  expect least <= unlimited.need and least <= hashed.need

  for limit in [least - 1, least * percent / 101] {
    if 0 <= limit < least {
      expect plan(
        counts, workers, copy_cost, given, seed, limit, senders,
      ) fails PlanError.limit_too_low(least)
    }
  }

  between = least + (unlimited.need - least) * percent / 100
  for limit in [least, between, unlimited.need, hashed.need] {
    made = plan(counts, workers, copy_cost, given, seed, limit, senders)
    expect made.need <= limit and made.peak_load_if_hashed == hashed.forecast.peak_load()
    expect unlimited.need > limit or made == unlimited
    expect hashed.need > limit or made.forecast.peak_load() <= hashed.forecast.peak_load()
  }
}

test "a lower limit on Zipf-distributed keys costs some balance" {
  counts = zipf_counts()
  (limit, allowed) = each((250_000, 2_840_000_000), (185_000, 3_570_000_000))
  made = plan(counts, 64, 10, record_limit: limit)
  expect made.need <= limit and made.forecast.peak_load() <= allowed
  expect try least_limit(() => plan(counts, 64, 10, record_limit: 100_000)) <= 175_000
}

test "the default threshold is lowered to make a flood heavy, and one that's given stands" {
  counts = counts_of([("hot", 1_000_000, 1_000_000), ("null", 10_000_000, 0)])
  made = plan(counts, 200, 1, record_limit: 250_000)
  expect made.need <= 250_000 and made.heavy_threshold == 20_000_000
  expect made.forecast.peak_load() <= 5_250_000_000

  least =
    try least_limit(() => plan(counts, 200, 1, heavy_threshold: 78_126_875, record_limit: 250_000))
  expect 10_000_000 <= least <= 10_150_000
}

test "the threshold is lowered for a key with 1/64 of an even share of records, and no further" {
  // There are 256,000 records for 4 workers, and "none" has none of them.
  counts = counts_of([
    ("hot", 20_000, 20_000),
    ("null", 214_001, 0),
    ("at", 0, 1000),
    ("under", 999, 0),
    ("none", 0, 0),
  ])

  made = plan(counts, 4, 2, record_limit: 100_000)
  expect made.heavy_threshold == 3000
  expect Set.of(made.routing.grids.keys().map(key => key.utf8_lossy()))
    == Set.of(["hot", "null", "at"].map(key => "{key}"))
}

test "the largest joins that fit in an Int are planned with their least limit" {
  (left, right, copy_cost) = each(
    (Int.max_value() - 9, 0, 0),
    ((1 << 32) - 2, (1 << 31) - 1, 0),
    (1, (1 << 62) - 9, 0),
    (4, 3, Int.max_value() / 9 - 3),
  )

  counts = counts_of([("hot", left, right), ("cold", 1, 1), ("none", 0, 0)])
  (workers, senders) = (each(1, 2, 50), each(1, 1_000_000))
  least = try least_limit_for(counts, workers, copy_cost, heavy_threshold: 0, senders: senders)
  expect plan(
    counts,
    workers,
    copy_cost,
    heavy_threshold: 0,
    record_limit: least,
    senders: senders,
  ).need <= least
}

test "any join whose load fits in an Int is planned with its least limit" (
  rows: List<(Count, Count)>,
  workers: Workers,
  copy_cost: Count,
  threshold: Count?,
  senders: AnySenders,
) {
  counts = counts_that_fit(rows, copy_cost)
  least = least_limit_for(counts, workers, copy_cost, threshold, senders: senders) else 0
  made = plan(counts, workers, copy_cost, threshold, record_limit: least, senders: senders)
  expect made.need <= least
  for key, grid in made.routing.grids {
    records = counts.of(key)
    expect grid.rows() <= max(records.left, 1) and grid.columns() <= max(records.right, 1)
  }
}

test "the order of counting doesn't change the least limit or its plan" (
  rows: List<(KeyNumber, u8, u8)>,
  workers: Workers,
) {
  (forward, backward) = (numbered_counts(rows), numbered_counts(rows.reversed()))
  least = least_limit_for(forward, workers, 1)
  expect least == least_limit_for(backward, workers, 1)
  expect plan(forward, workers, 1, record_limit: least)
    == plan(backward, workers, 1, record_limit: least)
}

// With 1,000 workers, each key is just under the default threshold.
fn barely_light_counts() -> Counts { alike_counts(64_001, 1000, 1000) }

test "a limit that's too low for the default threshold is planned with a threshold of 1" {
  (counts, limit) = (barely_light_counts(), each(150_000, 129_000, 177_999))
  made = plan(counts, 1000, 1, record_limit: limit)
  expect made.heavy_threshold == 1 and made.need == 129_000
  expect made.forecast.peak_load() == 64_508_000
  expect made == plan(counts, 1000, 1, heavy_threshold: 1, record_limit: limit)
}

test "the least limit is the lower of those for the default threshold and a threshold of 1" {
  (counts, limit) = (barely_light_counts(), each(128_999, 0))
  expect plan(counts, 1000, 1, record_limit: limit) fails :limit_too_low(129_000)
}

test "the default threshold stays if the limit is enough for it" {
  made = plan(barely_light_counts(), 1000, 1, record_limit: each<Int?>(none, 178_000))
  expect made.routing.grids.is_empty() and made.heavy_threshold == 1_004_016
  expect made.need == 178_000 and made.forecast.peak_load() == 89_356_000
}

test "a threshold that's given stands, even if the limit is then refused" {
  counts = barely_light_counts()
  expect plan(
    counts,
    1000,
    1,
    heavy_threshold: 1_004_016,
    record_limit: 150_000,
  ) fails :limit_too_low(178_000)
}

test "however many light keys there are, no limit is refused that a threshold of 1 would meet" (
  rows: List<(KeyNumber, u8, u8)>,
  light: (u8, u8),
  extra_keys: u8,
  workers: Workers,
  copy_cost: u8,
  seed: u64,
  senders: ManySenders,
) {
  var counts = alike_counts(64 * workers + extra_keys, light.0, light.1)
  for (number, left, right) in rows.first_items(3) {
    counts.add(:left, "k{number}", left)
    counts.add(:right, "k{number}", right)
  }

  least = least_limit_for(counts, workers, copy_cost, seed: seed, senders: senders) else 0
  fine_least = least_limit_for(
    counts,
    workers,
    copy_cost,
    heavy_threshold: 1,
    seed: seed,
    senders: senders,
  ) else 0
  expect least <= fine_least
  for limit in [least, fine_least] {
    expect plan(counts, workers, copy_cost, seed: seed, record_limit: limit, senders: senders).need
      <= limit
  }
}

test "a threshold of 1 places light keys whole, where the hash would pile them up" {
  counts = alike_counts(129, 0, 1)
  hashed = plan(counts, 2, 0)
  expect hashed.routing.grids.is_empty() and hashed.heavy_threshold == 2
  expect hashed.forecast.peak_load() == 70
  expect plan(counts, 2, 0, record_limit: 64) fails :limit_too_low(65)

  placed = plan(counts, 2, 0, record_limit: 65)
  expect placed.heavy_threshold == 1 and placed.forecast.peak_load() == 65
  expect placed.routing.grids.size == 129
  expect placed.routing.grids.all((_, grid) => grid.rows() == 1 and grid.columns() == 1)
}

test "near the least limit, the peak can be far higher" {
  counts = counts_of([
    ("k0", 9000, 30),
    ("k1", 90, 8000),
    ("k2", 800, 600),
    ("k3", 10, 2),
    ("k4", 60_000, 8),
    ("k5", 900, 3),
  ])

  expect plan(counts, 27, 1, record_limit: 3029) fails :limit_too_low(3030)

  (limit, need, peak) = each((3078, 3077, 144_011), (3200, 3200, 82_125))
  made = plan(counts, 27, 1, record_limit: limit)
  expect made.need == need and made.forecast.peak_load() == peak
}
