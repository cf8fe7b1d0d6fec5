// How many records a worker must have room for.

import ./counts { Count, Tally }
import ./forecast { Forecast }
import ./routing { Routing }
import ./work { CopyCost, Shape, load }

pub const max_senders = 1_000_000

pub type SenderCount = Int where 1 <= it <= max_senders

// What some records take up on a worker, in time and in memory.
pub data Usage { load: Count = 0, need: Count = 0 }

pub fn Usage.of(records: Tally, copy_cost: CopyCost, spare: Count = 0) -> Usage {
  Usage { load: load(records, copy_cost), need: records.left + records.right + spare }
}

pub fn Usage.plus(self, other: Usage) -> Usage {
  Usage { load: @load + other.load, need: @need + other.need }
}

pub fn Usage.minus(self, other: Usage) -> Usage {
  Usage { load: @load - other.load, need: @need - other.need }
}

// Returns the most that's within both.
pub fn Usage.common(self, other: Usage) -> Usage {
  Usage { load: min(@load, other.load), need: min(@need, other.need) }
}

pub fn Usage.is_within(self, room: Usage) -> Bool { @load <= room.load and @need <= room.need }

// Returns the room that each of a grid's tiles needs beyond its forecast. Senders don't coordinate,
// so each may give a tile one record too many, on each side that's dealt out.
pub fn spare_room(shape: Shape, senders: SenderCount) -> Count {
  if senders == 1 { 0 } else { senders * (Int(shape.rows > 1) + Int(shape.columns > 1)) }
}

// Returns the largest of the workers' needs.
pub fn largest_need(routing: Routing, forecast: Forecast, senders: SenderCount) -> Int {
  var needs = forecast.workers.map(worker => worker.received.left + worker.received.right)
  if senders > 1 {
    for _, grid in routing.grids {
      spare = spare_room(Shape { rows: grid.rows(), columns: grid.columns() }, senders)
      for row in grid.tiles {
        for worker in row { needs[worker] += spare }
      }
    }
  }

  needs.max() else 0
}
