import random
import ../models { Used, every_outcome }
import ../work { Shape }

fn tile_counts(placement: Placement) -> List<Int> {
  placement.tiles.map(grid => grid.sum(row => row.size))
}

test "keys that already pack evenly aren't cut" {
  placement = balance(List.filled(4, Tally { left: 100, right: 100 }), [0, 0, 0, 0], 1)
  expect tile_counts(placement) == [1, 1, 1, 1]
}

test "three keys are cut to fill two workers, and only one of them if copying is dear" {
  heavy = List.filled(3, Tally { left: 100, right: 100 })
  expect balance(heavy, [0, 0], 0).peak_load == 3 * (50 * 100 + 150)
  expect tile_counts(balance(heavy, [0, 0], 1000)) == [1, 1, 2]
}

test "tiles avoid a worker that's busy with hashed keys" {
  placement = balance([Tally { left: 900 }], [0, 300, 0, 0], 0)
  expect placement.peak_load == 300
}

test "the average load includes what the copies cost" {
  records = Tally { left: 10, right: 10 }
  job = Job { heavy: [records], hashed_loads: [40, 0], workers: 2, copy_cost: 9 }
  halves = Cut { records, shape: Shape { rows: 2, columns: 1 } }
  expect job.average_load([halves]) == 40 / 2 + 5 * 10 + (5 + 10) * 10
}

test "a peak is good enough within 1% of the average, or of the most that's hashed to one worker" {
  (left, hashed_loads) = each((20_000, [0, 0]), (2, [0, 10_000]))
  job = Job { heavy: [Tally { left }], hashed_loads, workers: 2, copy_cost: 0 }
  cuts = job.cut(Int.max_value())
  expect job.is_good_enough(Placement { tiles: [], peak_load: 10_100 }, cuts)
  expect not job.is_good_enough(Placement { tiles: [], peak_load: 10_101 }, cuts)
}

test "a key is cut only if leaving it whole would be more than 1% over the average" {
  whole = balance([Tally { left: 10_100 }, Tally { left: 9900 }], [0, 0], 0)
  expect tile_counts(whole) == [1, 1] and whole.peak_load == 10_100
  expect balance([Tally { left: 10_101 }, Tally { left: 9899 }], [0, 0], 0).peak_load <= 10_100
}

test "on small joins, the peak is within a quarter of the best possible" {
  var rng = random.new(each(0..100))
  (workers, keys) = each((2, 4), (3, 3), (4, 2))
  heavy = List.filled_by(keys, _ => Tally { left: rng.below(100), right: rng.below(100) })
  hashed_loads = List.filled_by(workers, _ => rng.below(500))
  copy_cost = rng.below(10).pow(3)

  outcomes = every_outcome(heavy, hashed_loads.map(load => Used { load }), copy_cost)
  best = try outcomes.map(outcome => outcome.load).min()
  expect best <= balance(heavy, hashed_loads, copy_cost).peak_load <= best + best / 4
}
