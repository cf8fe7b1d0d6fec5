// How many records a worker must have room for.

import ./counts { Count }
import ./forecast { Forecast }
import ./routing { Routing }
import ./work { Shape }

pub const max_senders = 1_000_000

pub type SenderCount = Int where 1 <= it <= max_senders

// Returns the room that each of a grid's tiles needs beyond its forecast. Senders don't coordinate,
// so each may give a tile one record too many, on each side that's dealt out.
pub fn spare_room(shape: Shape, senders: SenderCount) -> Count {
  if senders == 1 { 0 } else { senders * (Int(shape.rows > 1) + Int(shape.columns > 1)) }
}

// Returns the largest of the workers' needs.
pub fn largest_need(routing: Routing, forecast: Forecast, senders: SenderCount) -> Int {
  var needs = forecast.workers.map(worker => worker.received.left + worker.received.right)
  if senders > 1 {
    for _, grid in routing.grids {
      spare = spare_room(Shape { rows: grid.rows(), columns: grid.columns() }, senders)
      for row in grid.tiles {
        for worker in row { needs[worker] += spare }
      }
    }
  }

  needs.max() else 0
}
