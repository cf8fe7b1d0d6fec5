import ../grid { Grid }

fn one_sided(left: Size, rows: Int) -> Cut {
  Cut { records: Tally { left }, shape: Shape { rows, columns: 1 } }
}

test "the largest tiles go first, to the least busy workers" {
  placement = place([one_sided(4, 1), one_sided(21, 2)], [9, 3, 0], 0)
  expect placement.tiles == [[[0]], [[2], [1]]]
  expect placement.peak_load == 13
}

test "a key's tiles go to different workers, even if one is far busier" {
  expect place([one_sided(2, 2)], [100, 0], 0).tiles == [[[1], [0]]]
}

type Parts = Int where 1 <= it <= 3

test "workers end up no further apart than the largest tile, or than they began" (
  keys: List<(u8, u8, Parts, Parts)>,
  start: [u8; 9],
  copy_cost: u8,
) {
  cuts = keys.map(((left, right, rows, columns)) => {
    Cut { records: Tally { left, right }, shape: Shape { rows, columns } }
  })

  var loads = start.map(start_load => Int(start_load))
  placement = place(cuts, loads, copy_cost)

  var allowed = gap(loads)
  for at, cut in cuts {
    expect Grid.of(placement.tiles[at]) is not none
    for row in 0..cut.shape.rows {
      for column in 0..cut.shape.columns {
        tile_load = load(cut.shape.tile(cut.records, row, column), copy_cost)
        loads[placement.tiles[at][row][column]] += tile_load
        allowed = max(allowed, tile_load)
      }
    }
  }

  expect gap(loads) <= allowed
  expect loads.max() == placement.peak_load
}

fn gap(loads: [Int]) -> Int { (loads.max() else 0) - (loads.min() else 0) }

test "within a ceiling, the largest keys stay whole, and the last is cut no more than it must be" {
  heavy = [Tally { left: 12 }, Tally { left: 20 }, Tally { left: 21 }, Tally { left: 22 }]
  expect place_within(32, heavy, [0, 0, 0], 0)?.tiles == [[[2]], [[2]], [[1]], [[0]]]
  expect place_within(31, heavy, [0, 0, 0], 0)?.tiles == [[[2], [1]], [[2]], [[1]], [[0]]]
  expect place_within(26, heavy, [0, 0, 0], 0)?.tiles == [[[2], [1], [0]], [[2]], [[1]], [[0]]]
  expect place_within(24, heavy, [0, 0, 0], 0) is none
}

test "a placement within a ceiling puts no worker over it, and gives its true peak" (
  keys: List<(u8, u8)>,
  start: [u8; 9],
  copy_cost: u8,
  extra_percent: u8,
) {
  heavy = keys.map(((left, right)) => Tally { left, right })
  var loads = start.map(start_load => Int(start_load))
  even_share = heavy.sum(records => load(records, copy_cost)) / 9
  ceiling = (loads.max() else 0) + even_share * (100 + Int(extra_percent)) / 100
  placement = place_within(ceiling, heavy, loads, copy_cost) else return

  for at, records in heavy {
    grid = Grid.of(placement.tiles[at]) else panic("a key's tiles are on different workers")
    shape = Shape { rows: grid.rows(), columns: grid.columns() }
    for row, workers in grid.tiles {
      for column, worker in workers {
        loads[worker] += load(shape.tile(records, row, column), copy_cost)
      }
    }
  }

  expect loads.max() == placement.peak_load and placement.peak_load <= ceiling
}
