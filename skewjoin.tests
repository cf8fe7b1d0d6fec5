import ./helpers { KeyNumber, Workers, counts_of, counts_that_fit, numbered_counts }

test "a heavy key is tiled, and a light one is hashed" {
  made = plan(counts_of([("hot", 1000, 1000), ("cold", 2, 3)]), workers: 4, copy_cost: 2)
  expect made.routing.grids.size == 1
  expect made.routing.grids.get("hot")?.rows() == 2
  expect made.forecast.copies == Tally { left: 1000, right: 1000 }
  expect made.forecast.peak_load() == 500 * 500 + 1000 * 3 + (2 * 3 + 5 * 3)
  expect made.peak_load_if_hashed >= 1000 * 1000
}

test "a key is heavy from the threshold up" {
  key_counts = counts_of([("hot", 10, 10)])
  expect plan(key_counts, 4, 0, heavy_threshold: 120).routing.grids.has("hot")
  expect plan(key_counts, 4, 0, heavy_threshold: 121).routing.grids.is_empty()
}

test "by default, a key is heavy from 1/64 of an even share up" {
  made = plan(counts_of([("hot", 25_401, 0), ("at", 100, 0), ("under", 99, 0)]), 4, 0)
  expect made.heavy_threshold == 100
  expect made.routing.grids.has("at") and not made.routing.grids.has("under")

  expect plan(counts_of([("hot", 25_601, 0)]), 4, 0).heavy_threshold == 101
  expect plan(Counts.new(), 4, 0).heavy_threshold == 1
}

test "a heavy key with no partners is shared out without copies" {
  made = plan(counts_of([("null", 0, 1000)]), 4, 0)
  expect made.forecast.workers.all(worker => worker.received == Tally { right: 250 })
  expect made.forecast.copies == Tally {}
}

test "no counts, or one worker, leave every key hashed" {
  expect plan(Counts.new(), 3, 1).forecast.workers == List.filled(3, Assignment {})
  expect plan(counts_of([("hot", 1000, 1000)]), 1, 1).routing.grids.is_empty()
}

test "settings that make no sense are refused" {
  expect plan(Counts.new(), each(0, -1), 1) fails :no_workers
  expect plan(Counts.new(), 1, -1) fails :negative_copy_cost
  expect plan(Counts.new(), 1, 1, heavy_threshold: -1) fails :negative_threshold
  expect plan(counts_of([("a", 1 << 32, 1 << 31)]), 1, 0) fails :too_much_work
  expect plan(counts_of([("a", 1 << 62, 0), ("b", 0, 1 << 62)]), 1, 0) fails :too_much_work
}

test "more than a million workers are refused, whatever the counts and the other settings" {
  workers = each(1_000_001, 1_000_000_000_000, Int.max_value())
  key_counts = counts_of([("hot", 1000, 1000)])
  expect plan(key_counts, workers, each(1, -1)) fails :too_many_workers
  expect plan(Counts.new(), workers, 1) fails :too_many_workers
  expect plan(key_counts, workers, 1, heavy_threshold: -1) fails :too_many_workers
  expect plan(counts_of([("a", 1 << 32, 1 << 31)]), workers, 0) fails :too_many_workers
}

expect "{PlanError.too_many_workers}" == "a join can have at most 1,000,000 workers"

test "any join whose load fits in an Int is planned" (
  rows: List<(Count, Count)>,
  workers: Workers,
  copy_cost: Count,
  threshold: Count?,
) {
  key_counts = counts_that_fit(rows, copy_cost)
  total = key_counts.tallies.values().sum(records => work.load(records, copy_cost))
  made = plan(key_counts, workers, copy_cost, threshold)
  expect made.forecast.peak_load() <= made.peak_load_if_hashed <= total
  for key, grid in made.routing.grids {
    records = key_counts.of(key)
    expect grid.rows() <= max(records.left, 1) and grid.columns() <= max(records.right, 1)
  }
}

test "the order of counting doesn't change the plan" (
  rows: List<(KeyNumber, u8, u8)>,
  workers: Workers,
) {
  forward = plan(numbered_counts(rows), workers, 1)
  expect forward == plan(numbered_counts(rows.reversed()), workers, 1)
}

test "Zipf-distributed keys leave the busiest worker within 5% of an even share" {
  var key_counts = Counts.new(), total = 0
  for rank in 1..=5000 {
    (left, right) = (1_000_000 / rank, 100_000 / rank)
    key_counts.add(:left, "{rank}", left)
    key_counts.add(:right, "{rank}", right)
    total += left * right + (left + right) * 11
  }

  workers = each(2, 7, 64, 251)
  made = plan(key_counts, workers, 10, seed: each(0, 1, 0xfedc_ba98_7654_3210))
  expect made.forecast.peak_load() <= total / workers * 105 / 100
}

test "whatever the seed, tiles avoid the worker that a light key is hashed to" (seed: u64) {
  key_counts = counts_of([("hot", 900, 0), ("warm", 300, 0)])
  made = plan(key_counts, 4, 0, heavy_threshold: 301, seed: seed)
  expect made.forecast.workers.map(worker => worker.load) == [300, 300, 300, 300]
}

test "light keys are weighed with their copy cost" (seed: u64) {
  key_counts = counts_of([("hot", 900, 0), ("warm", 300, 0)])
  made = plan(key_counts, 4, 99, heavy_threshold: 30_001, seed: seed)
  expect made.forecast.workers.all(worker => worker.load == 30_000)
}

test "dear copying makes for a squarer grid, with fewer copies" {
  key_counts = counts_of([("hot", 1000, 1000)])
  expect plan(key_counts, 17, 0).forecast.copies == Tally { left: 16_000 }
  expect plan(key_counts, 17, 100).forecast.copies == Tally { left: 3000, right: 3000 }
}

test "one key is shared among ten thousand workers" {
  (left, right, tile) = each(
    (1_000_000, 0, Tally { left: 100 }),
    (0, 1_000_000, Tally { right: 100 }),
    (1_000_000, 1_000_000, Tally { left: 10_000, right: 10_000 }),
  )

  made = plan(counts_of([("hot", left, right)]), 10_000, 10)
  expect made.forecast.peak_load() <= work.load(tile, 10) * 101 / 100
}

test "the largest joins that fit are shared out" {
  (left, right, copy_cost) = each(
    (Int.max_value(), 0, 0),
    ((1 << 32) - 1, (1 << 31) - 1, 0),
    (1, (1 << 62) - 1, 0),
    (4, 3, Int.max_value() / 7 - 3),
  )

  made = plan(counts_of([("hot", left, right)]), each(2, 1000), copy_cost)
  expect made.peak_load_if_hashed > Int.max_value() - 7
  expect made.forecast.peak_load() < made.peak_load_if_hashed / 4 * 3
}
