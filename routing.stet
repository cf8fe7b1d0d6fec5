// Says which workers each record goes to.

import json { Json }
import xxh
import ./counts { Side }
import ./grid { Grid }

pub type WorkerCount = Int where it >= 1

// Workers are numbered from 0. A key that has no grid is hashed to one of them.
pub type Routing {
  pub readonly workers: WorkerCount,
  pub readonly seed: u64,
  pub readonly grids: Map<List<u8>, Grid>,
}
  claim every _, grid in @grids {
    every row in grid.tiles {
      every worker in row { 0 <= worker < @workers }
    }
  }

pub Routing is Json

// Returns none if a grid names a worker that doesn't exist.
pub fn Routing.of(workers: WorkerCount, seed: u64, take grids: Map<List<u8>, Grid>) -> Routing? {
  claim (result is not none) == every _, grid in old grids {
    every row in grid.tiles {
      every worker in row { 0 <= worker < workers }
    }
  }

  claim if result is some(routing) {
    routing.workers == workers and routing.seed == seed and identical(routing.grids, old grids)
  }

  if not grids.all((_, grid) => grid.tiles.all(row => row.all(worker => 0 <= worker < workers))) {
    return none
  }

  Routing { workers, seed, grids }
}

// Whether the key has more than one tile. If not, all of its records go to one worker.
pub spec fn Routing.is_cut(self, key: [u8]) -> Bool {
  @grids.get(key) is some(grid) and (grid.tiles.size > 1 or grid.tiles[0].size > 1)
}

// Whether a record with this turn is sent to the worker.
pub spec fn Routing.reaches(self, side: Side, key: [u8], turn: Int, worker: Int) -> Bool {
  grid = @grids.get(key) else return worker == hashed_worker(key, @workers, @seed)
  match side {
    :left => grid.tiles[turn.floor_mod(grid.tiles.size)].has(worker)
    :right => any row in grid.tiles { row[turn.floor_mod(row.size)] == worker }
  }
}

// How many workers each of a key's records on this side is sent to.
pub spec fn Routing.fan_out(self, side: Side, key: [u8]) -> Int {
  grid = @grids.get(key) else return 1
  if side is :left { grid.tiles[0].size } else { grid.tiles.size }
}

// How many of a key's records on this side the worker gets, if they have the turns `from..to`.
pub spec fn Routing.deliveries(
  self,
  side: Side,
  key: [u8],
  from: Int,
  to: Int,
  worker: Int,
) -> Int {
  range_list(from, to).count(turn => @reaches(side, key, turn, worker))
}

// Every machine has to agree on this, so it can't be a Map's own hash.
pub fn hashed_worker(key: [u8], workers: WorkerCount, seed: u64) -> Int {
  claim 0 <= result < workers
  claim result == Int(xxh.xxh64(key, seed)) % workers

  Int(xxh.xxh64(key, seed) % u64(workers))
}

// Returns the workers that a record has to be sent to. Any `turn` gives a correct join. The loads
// are even if each key's records on each side are given consecutive turns.
pub fn Routing.route(self, side: Side, key: [u8], turn: Int) -> List<Int> {
  claim result.size >= 1 and result.size == @fan_out(side, key)
  claim every worker: Int { result.has(worker) == @reaches(side, key, turn, worker) }
  claim every worker in result { 0 <= worker < @workers }
  claim every i in 0..result.size {
    every j in 0..i { result[i] != result[j] }
  }

  claim if not @grids.has(key) { result == [hashed_worker(key, @workers, @seed)] }

  match @grids.get(key) {
    some(grid) => grid.route(side, turn)
    none => [hashed_worker(key, @workers, @seed)]
  }
}

// Returns the one worker that gets both a key's left record and its right record.
pub fn Routing.meeting_place(self, key: [u8], left_turn: Int, right_turn: Int) -> Int {
  claim every worker: Int {
    (@route(:left, key, left_turn).has(worker) and @route(:right, key, right_turn).has(worker))
      == (worker == result)
  }

  match @grids.get(key) {
    some(grid) => grid.crossing(left_turn, right_turn)
    none => hashed_worker(key, @workers, @seed)
  }
}
