// Gives each tile to a worker for the plan without a limit, going by the workers' loads alone.

import ../counts { Count, Tally }
import ../tiling { fewest_tiles, first_shape_by_doubling, largest_tile_load }
import ../work { CopyCost, Shape, load }

// A heavy key's records, and how they're to be cut.
pub data Cut { records: Tally, shape: Shape }

pub data Placement {
  // For each cut, the worker of each of its tiles, by row and then by column.
  tiles: List<List<List<Int>>>,
  peak_load: Count,
}

data WorkerLoad { load: Int, number: Int }

fn is_less_busy(a: WorkerLoad, b: WorkerLoad) -> Bool { (a.load, a.number) < (b.load, b.number) }

// Adds the cuts' tiles to the loads that the workers already have. The largest tiles are placed
// first, each on the least busy worker that has no tile of the same key. So two workers end up no
// further apart than the largest tile, unless they began that way.
pub fn place(cuts: [Cut], start_loads: [Int], copy_cost: CopyCost) -> Placement {
  require cuts.all(cut => cut.shape.columns <= start_loads.size / cut.shape.rows)

  var waiting = queue_workers(start_loads)
  order = heaviest_first(cuts.map(cut => largest_tile_load(cut.shape, cut.records, copy_cost)))

  var tiles = List.filled(cuts.size, List<List<Int>>())
  for at in order {
    tiles[at] = give_out_tiles(cuts[at], edit waiting, copy_cost)
  }

  Placement { tiles, peak_load: peak_load(waiting) }
}

// Cuts each key only as far as it must be to keep every worker within `ceiling`. The largest keys
// go first, so they stay whole while there's room, and those that are left over are cut to fill the
// gaps. Returns none if one of them doesn't fit however it's cut.
pub fn place_within(
  ceiling: Int,
  heavy: [Tally],
  start_loads: [Int],
  copy_cost: CopyCost,
) -> Placement? {
  require start_loads.size >= 1, start_loads.all(start_load => start_load <= ceiling)

  claim if result is some(placement) { placement.peak_load <= ceiling }

  var waiting = queue_workers(start_loads)
  order = heaviest_first(heavy.map(records => load(records, copy_cost)))

  var tiles = List.filled(heavy.size, List<List<Int>>())
  for at in order {
    shape = try shape_under_ceiling(ceiling, heavy[at], edit waiting, copy_cost)
    tiles[at] = give_out_tiles(Cut { records: heavy[at], shape }, edit waiting, copy_cost)
  }

  peak = peak_load(waiting)
  if peak > ceiling { panic("each tile goes to a worker that has room for it") }

  Placement { tiles, peak_load: peak }
}

// Returns the shape that fits on the fewest of the least busy workers, which leaves the most for
// the keys to come. The heap ends up with the same workers as it began with.
fn shape_under_ceiling(
  ceiling: Int,
  records: Tally,
  edit waiting: Heap<WorkerLoad>,
  copy_cost: CopyCost,
) -> Shape? {
  var least_busy = List<WorkerLoad>()
  shape = first_shape_by_doubling(waiting.size, count => {
    while least_busy.size < count {
      least_busy.push(waiting.pop(is_less_busy) else panic("there are that many workers"))
    }

    fewest_tiles(records, least_busy.map(worker => ceiling - worker.load), copy_cost)
  })

  for worker in least_busy { waiting.push(worker, is_less_busy) }

  shape
}

// Returns the loads' positions, heaviest first.
fn heaviest_first(loads: [Int]) -> List<Int> {
  var order = List.filled_by(loads.size, at => (-loads[at], at))
  order.sort_by_int(item => item.0)
  order.map(item => item.1)
}

fn queue_workers(loads: [Int]) -> Heap<WorkerLoad> {
  Heap.of(
    List.filled_by(loads.size, number => WorkerLoad { load: loads[number], number }),
    is_less_busy,
  )
}

fn peak_load(workers: Heap<WorkerLoad>) -> Int {
  workers.unordered().map(worker => worker.load).max() else 0
}

fn give_out_tiles(
  cut: Cut,
  edit waiting: Heap<WorkerLoad>,
  copy_cost: CopyCost,
) -> List<List<Int>> {
  Shape { rows, columns } = cut.shape

  // With a low threshold, there may be a million whole keys to place on every try.
  if rows * columns == 1 and waiting.peek() is some(worker) {
    number = worker.number
    waiting.replace_first(
      WorkerLoad { number, load: worker.load + load(cut.records, copy_cost) },
      is_less_busy,
    )
    return [[number]]
  }

  var largest_first = List.filled_by(rows * columns, at => {
    (row, column) = (at / columns, at % columns)
    (load(cut.shape.tile(cut.records, row, column), copy_cost), row, column)
  })

  largest_first.sort_by_int(((tile_load, _, _)) => -tile_load)

  // A worker stays out of the heap until the whole key is placed, so it can't get a second tile.
  var tiles = List.filled(rows, List.filled(columns, 0)), chosen = List<WorkerLoad>()
  for (tile_load, row, column) in largest_first {
    worker = waiting.pop(is_less_busy) else panic("a cut has no more tiles than there are workers")
    tiles[row][column] = worker.number
    chosen.push(WorkerLoad { ..worker, load: worker.load + tile_load })
  }

  for worker in chosen { waiting.push(worker, is_less_busy) }

  tiles
}
