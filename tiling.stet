// Chooses how many rows and columns to cut a heavy key into, with or without a limit.

import ./counts { Tally }
import ./routing { WorkerCount }
import ./work { CopyCost, Shape, load }

// Returns the shape that copies the fewest records while keeping each tile's load within
// `tile_cap`. If the cap can't be met, it comes as close as it can. Each tile needs a worker of its
// own.
pub fn choose_shape(
  records: Tally,
  tile_cap: Int,
  workers: WorkerCount,
  copy_cost: CopyCost,
) -> Shape {
  if cheapest_shape(records, tile_cap, workers, copy_cost) is some(shape) { return shape }

  lowest = lowest_cap(records, workers, copy_cost)
  cheapest_shape(records, lowest, workers, copy_cost) else panic("the lowest tile_cap can be met")
}

// `rooms` is how much more load each worker can take, most first. Returns the shape with the fewest
// tiles that each fit on a different worker, and of those, the one that copies the fewest records.
pub fn fewest_tiles(records: Tally, rooms: [Int], copy_cost: CopyCost) -> Shape? {
  require rooms.size >= 1

  fitting = narrowest_shapes(records, rooms.size, shape => {
    largest_tile_load(shape, records, copy_cost) <= rooms[shape.rows * shape.columns - 1]
  })

  fitting.min_by(shape => (shape.rows * shape.columns, copy_count(shape, records)))
}

// Asks for a shape on 1 worker, then 2, 4 and so on up to all of them, and returns the first that's
// found. So a key with few tiles only looks at a few workers.
pub fn first_shape_by_doubling(workers: WorkerCount, shape_on: fn(Int) -> Shape?) -> Shape? {
  var count = 0
  while count < workers {
    decreases workers - count

    count = min(max(count * 2, 1), workers)
    if shape_on(count) is some(shape) { return shape }
  }

  none
}

// For each number of rows, returns the shape with the fewest columns that fits, if there is one.
pub fn narrowest_shapes(
  records: Tally,
  workers: WorkerCount,
  fits: fn(Shape) -> Bool,
) -> List<Shape> {
  var fitting = List<Shape>()
  for rows in 1..=most_rows(records, workers) {
    for columns in 1..=min(workers / rows, max(records.right, 1)) {
      shape = Shape { rows, columns }
      if fits(shape) {
        fitting.push(shape)
        break
      }
    }
  }

  fitting
}

pub fn largest_tile_load(shape: Shape, records: Tally, copy_cost: CopyCost) -> Int {
  load(shape.tile(records, 0, 0), copy_cost)
}

pub fn copy_count(shape: Shape, records: Tally) -> i128 {
  copies = shape.copies(records)
  i128(copies.left) + copies.right
}

fn cheapest_shape(
  records: Tally,
  tile_cap: Int,
  workers: WorkerCount,
  copy_cost: CopyCost,
) -> Shape? {
  var best: Shape? = none
  for rows in 1..=most_rows(records, workers) {
    // From here on, copying the right side alone costs as much as the best shape does.
    if best is some(found) and records.right * (rows - 1) >= copy_count(found, records) { break }

    columns = fewest_columns(records, rows, tile_cap, copy_cost) else continue
    if columns > workers / rows { continue }

    shape = Shape { rows, columns }
    if best is some(found) and copy_count(found, records) <= copy_count(shape, records) { continue }
    best = shape
  }

  best
}

// Returns none if the tiles would be over the cap however narrow they were.
fn fewest_columns(records: Tally, rows: Int, tile_cap: Int, copy_cost: CopyCost) -> Int? {
  // A tile's load grows by the same amount with each right record.
  height = records.left.ceil_div(rows)
  base = load(Tally { left: height }, copy_cost)
  if base > tile_cap { return none }
  if records.right == 0 { return 1 }

  per_right_record = load(Tally { left: height, right: 1 }, copy_cost) - base
  width = (tile_cap - base) / per_right_record
  if width == 0 { none } else { records.right.ceil_div(width) }
}

// Returns the lowest cap that some shape meets.
fn lowest_cap(records: Tally, workers: WorkerCount, copy_cost: CopyCost) -> Int {
  var lowest = load(records, copy_cost)
  for rows in 1..=most_rows(records, workers) {
    shape = Shape { rows, columns: workers / rows }
    lowest = min(lowest, largest_tile_load(shape, records, copy_cost))
  }

  lowest
}

// A row with no left records would only waste copies.
fn most_rows(records: Tally, workers: WorkerCount) -> Int { min(workers, max(records.left, 1)) }
