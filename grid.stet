// A heavy key's pairs form a grid, which is cut into tiles. Each left record belongs to one row of
// tiles, and each right record to one column, so each pair belongs to one tile.

import ./counts { Side }

// `tiles[row][column]` is the worker that has that tile.
pub type Grid { pub readonly tiles: List<List<Int>> }
  claim @tiles.size > 0 and @tiles[0].size > 0
  claim every row in @tiles { row.size == @tiles[0].size }

  // A worker joins all that it's sent. With two tiles of a grid, it would get some records twice,
  // or find pairs that belong to another worker's tile.
  claim has_no_repeats(@tiles)

spec fn is_rectangle(tiles: [List<Int>]) -> Bool {
  tiles.size > 0 and tiles[0].size > 0 and every row in tiles { row.size == tiles[0].size }
}

spec fn has_no_repeats(tiles: [List<Int>]) -> Bool {
  every row, workers in tiles {
    every column, worker in workers {
      every other_row, others in tiles {
        every other_column, other in others {
          if worker == other { row == other_row and column == other_column }
        }
      }
    }
  }
}

// Returns none unless the tiles form a rectangle, and each has a different worker.
pub fn Grid.of(take tiles: List<List<Int>>) -> Grid? {
  claim (result is not none) == (is_rectangle(old tiles) and has_no_repeats(old tiles))
  claim if result is some(grid) { grid.tiles == old tiles }

  columns = (try tiles.first()).size
  if columns == 0 or tiles.any(row => row.size != columns) { return none }

  var places = Map<Int, (Int, Int)>()
  for row, workers in tiles {
    for column, worker in workers {
      invariant if has_no_repeats(tiles) {
        (every j in 0..column { places.get(workers[j]) == (row, j) }) and every i in 0..row {
          every j, other in tiles[i] { places.get(other) == (i, j) }
        }
      }

      places[worker] = (row, column)
    }
  }

  // A worker that appears twice is only remembered at its last place.
  for row, workers in tiles {
    invariant every i in 0..row {
      every j, worker in tiles[i] { places.get(worker) == (i, j) }
    }

    for column, worker in workers {
      invariant every j in 0..column { places.get(workers[j]) == (row, j) }

      if places.get(worker) != (row, column) { return none }
    }
  }

  Grid { tiles }
}

// Reading a grid goes through Grid.of, since testing the claims as they're written is quadratic.
pub Grid is StandIn {
  fn stand_in(self) -> List<List<Int>> { @tiles }

  rejection = "must be a rectangle of tiles, each with a different worker"

  fn from_stand_in(take tiles: List<List<Int>>) -> Grid? { Grid.of(tiles) }
}

pub fn Grid.rows(self) -> Size { @tiles.size }
pub fn Grid.columns(self) -> Size { @tiles[0].size }
pub fn Grid.is_cut(self) -> Bool { @rows() > 1 or @columns() > 1 }

// Returns the workers along one row for a left record, or along one column for a right record.
// Consecutive turns take the rows, or the columns, in rotation.
pub fn Grid.route(self, side: Side, turn: Int) -> List<Int> {
  match side {
    :left => @tiles[turn.floor_mod(@rows())]
    :right => {
      column = turn.floor_mod(@columns())
      @tiles.map(row => row[column])
    }
  }
}

// Returns the worker at which the records with these turns meet.
pub fn Grid.crossing(self, left_turn: Int, right_turn: Int) -> Int {
  claim every worker: Int {
    (@route(:left, left_turn).has(worker) and @route(:right, right_turn).has(worker))
      == (worker == result)
  }

  @tiles[left_turn.floor_mod(@rows())][right_turn.floor_mod(@columns())]
}
