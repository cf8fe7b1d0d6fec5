import ./grid { Grid }

fn one_sided(left: Size, rows: Int) -> Cut {
  Cut { records: Tally { left }, shape: Shape { rows, columns: 1 } }
}

test "the largest tiles go first, to the least busy workers" {
  placement = place([one_sided(4, 1), one_sided(21, 2)], [9, 3, 0], 0)
  expect placement.tiles == [[[0]], [[2], [1]]]
  expect placement.peak_load == 13
}

test "a key's tiles go to different workers, even if one is far busier" {
  expect place([one_sided(2, 2)], [100, 0], 0).tiles == [[[1], [0]]]
}

type Parts = Int where 1 <= it <= 3

test "workers end up no further apart than the largest tile, or than they began" (
  keys: List<(u8, u8, Parts, Parts)>,
  start: [u8; 9],
  copy_cost: u8,
) {
  cuts = keys.map(((left, right, rows, columns)) => {
    Cut { records: Tally { left, right }, shape: Shape { rows, columns } }
  })

  var loads = start.map(start_load => Int(start_load))
  placement = place(cuts, loads, copy_cost)

  var allowed = gap(loads)
  for at, cut in cuts {
    expect Grid.of(placement.tiles[at]) is not none
    for row in 0..cut.shape.rows {
      for column in 0..cut.shape.columns {
        tile_load = load(cut.shape.tile(cut.records, row, column), copy_cost)
        loads[placement.tiles[at][row][column]] += tile_load
        allowed = max(allowed, tile_load)
      }
    }
  }

  expect gap(loads) <= allowed
  expect loads.max() == placement.peak_load
}

fn gap(loads: [Int]) -> Int { (loads.max() else 0) - (loads.min() else 0) }
