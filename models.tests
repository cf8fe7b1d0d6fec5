// The slow models that several tests compare with. They do their own arithmetic, so that a slip in
// the package's can't be in them too.

import ./counts { Tally }
import ./forecast { Forecast }
import ./routing { Routing }

pub fn load_of(records: Tally, copy_cost: Int) -> Int {
  records.left * records.right + (records.left + records.right) * (1 + copy_cost)
}

// Returns the most records that any worker needs room for.
pub fn need_of(routing: Routing, forecast: Forecast, senders: Int) -> Int {
  var needs = forecast.workers.map(worker => worker.received.left + worker.received.right)
  for _, grid in routing.grids {
    for worker in grid.tiles.flat_map(row => row) {
      if senders > 1 and grid.rows() > 1 { needs[worker] += senders }
      if senders > 1 and grid.columns() > 1 { needs[worker] += senders }
    }
  }

  needs.max() else 0
}

pub data Used { load: Int = 0, records: Int = 0 }

// Returns the peak and the need of every way to cut the keys and add them to what the workers have.
pub fn every_outcome(keys: [Tally], workers: [Used], copy_cost: Int) -> List<Used> {
  key = keys.first() else return [
    Used {
      load: workers.map(used => used.load).max() else 0,
      records: workers.map(used => used.records).max() else 0,
    },
  ]

  var outcomes = List<Used>()
  for rows in 1..=workers.size {
    for columns in 1..=workers.size / rows {
      for chosen in arrangements(workers.size, rows * columns) {
        var after = copy workers
        for tile, worker in chosen {
          left = (key.left + tile / columns) / rows
          right = (key.right + tile % columns) / columns
          after[worker].load += load_of(Tally { left, right }, copy_cost)
          after[worker].records += left + right
        }

        outcomes.append(every_outcome(keys[1..], after, copy_cost))
      }
    }
  }

  outcomes
}

// Returns every list of `size` different workers.
fn arrangements(workers: Int, size: Int) -> List<List<Int>> {
  if size == 0 { return [[]] }

  var all = List<List<Int>>()
  for start in arrangements(workers, size - 1) {
    for worker in 0..workers {
      if not start.has(worker) { all.push(start + [worker]) }
    }
  }

  all
}
