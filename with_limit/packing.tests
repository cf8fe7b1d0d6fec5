import ../grid { Grid }
import ../helpers { FewSenders }
import ../models { load_of }

const idle = [Usage {}; 9]

test "a key stays whole if it fits, and is cut if either its load or its records don't" {
  packer = Packer.new([Tally { left: 100, right: 10 }], idle, 0, 1)
  expect packer.pack(Usage { load: 1110, need: 110 })?.tiles() == [[[0]]]
  expect packer.pack(Usage { load: 1109, need: 110 })?.tiles() == [[[0], [1]]]
  expect packer.pack(Usage { load: 1110, need: 59 })?.tiles() == [[[0], [1], [2]]]
  expect packer.pack(Usage { load: 1110, need: 21 }) is none
}

test "a flood goes to the worker with room for records, and a dense key to the one with time" {
  hashed = [Usage { load: 9000, need: 100 }, Usage { load: 900, need: 900 }]
  heavy = [Tally { left: 500 }, Tally { left: 50, right: 50 }]
  packing = try Packer.new(heavy, hashed, 0, 1).pack(Usage { load: 10_000, need: 1000 })
  expect packing.tiles() == [[[0]], [[1]]]
  expect packing.peak() == Usage { load: 9500, need: 1000 }
}

test "keys that leave no place for the next are spread" {
  packer = Packer.new(List.filled(2, Tally { left: 150 }), idle[..3], 0, 1)
  expect packer.pack(Usage { load: 100, need: 100 })?.tiles() == List.filled(2, [[0], [1], [2]])
}

test "tiny keys go a handful at a time, and still fill every gap" {
  packer = Packer.new(List.filled(3000, Tally { left: 1 }), idle[..3], 0, 1)
  packing = try packer.pack(Usage { load: 1000, need: 1000 })
  workers = packing.tiles().map(tiles => tiles[0][0])
  expect workers[..16] == List.filled(15, 0) + [1]
  expect [0, 1, 2].all(worker => workers.count(other => other == worker) == 1000)
}

test "nothing fits if the light keys are over the budget" {
  packer = Packer.new([], [Usage { load: 5, need: 5 }], 0, 1)
  expect packer.pack(each(Usage { load: 4, need: 5 }, Usage { load: 5, need: 4 })) is none
}

test "a packing puts no worker over its budget, and gives its true peak" (
  keys: List<(u8, u8)>,
  start: [(u8, u8); 9],
  copy_cost: u8,
  senders: FewSenders,
  extra_percents: (u8, u8),
) {
  heavy = keys.map(((left, right)) => Tally { left, right })
  var loads = start.map(used => Int(used.0)), needs = start.map(used => Int(used.1))
  hashed = start.map(((load, need)) => Usage { load, need })
  budget = Usage {
    load: 255
      + heavy.sum(key => Usage.of(key, copy_cost).load) * (100 + Int(extra_percents.0)) / 900,
    need: 255 + heavy.sum(key => key.left + key.right) * (100 + Int(extra_percents.1)) / 900,
  }

  packing = Packer.new(heavy, hashed, copy_cost, senders).pack(budget) else return
  for number, records in heavy {
    grid = Grid.of(packing.tiles()[number]) else panic("a key's tiles are on different workers")
    (rows, columns) = (grid.rows(), grid.columns())
    expect rows <= max(records.left, 1) and columns <= max(records.right, 1)
    for row, workers in grid.tiles {
      for column, worker in workers {
        height = (records.left + rows - 1 - row) / rows
        width = (records.right + columns - 1 - column) / columns
        loads[worker] += load_of(Tally { left: height, right: width }, copy_cost)
        needs[worker] += height + width
        if senders > 1 {
          needs[worker] += senders * [rows, columns].count(parts => parts > 1)
        }
      }
    }
  }

  peak = packing.peak()
  expect loads.max() == peak.load and needs.max() == peak.need
  expect peak.load <= budget.load and peak.need <= budget.need
}
