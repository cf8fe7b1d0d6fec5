// Predicts what a routing will ask of each worker.

import ./counts { Counts, Tally }
import ./routing { Routing, hashed_worker }
import ./work { CopyCost, Shape, load }

// The records that one worker receives, the pairs that it finds, and the load that those add up to.
pub data Assignment { received: Tally = Tally {}, pairs: Int = 0, load: Int = 0 }

pub data Forecast {
  // One for each worker.
  workers: List<Assignment>,

  // The deliveries beyond the one that every record needs.
  copies: Tally,
}

// Returns the busiest worker's load, which decides how long the join takes.
pub fn Forecast.peak_load(self) -> Int {
  claim every worker in @workers { worker.load <= result }
  claim @workers.is_empty() or any worker in @workers { worker.load == result }

  @workers.map(worker => worker.load).max() else 0
}

pub fn predict(routing: Routing, counts: Counts, copy_cost: CopyCost) -> Forecast {
  var workers = List.filled(routing.workers, Assignment {}), copies = Tally {}
  for key, records in counts.tallies {
    grid = routing.grids.get(key) else {
      assign(edit workers[hashed_worker(key, routing.workers, routing.seed)], records, copy_cost)
      continue
    }

    shape = Shape { rows: grid.rows(), columns: grid.columns() }
    add(edit copies, shape.copies(records))
    for row, row_workers in grid.tiles {
      for column, worker in row_workers {
        assign(edit workers[worker], shape.tile(records, row, column), copy_cost)
      }
    }
  }

  Forecast { workers, copies }
}

fn assign(edit worker: Assignment, records: Tally, copy_cost: CopyCost) {
  add(edit worker.received, records)
  worker.pairs += records.left * records.right
  worker.load += load(records, copy_cost)
}

fn add(edit total: Tally, more: Tally) {
  total.left += more.left
  total.right += more.right
}
