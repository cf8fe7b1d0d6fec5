// Cuts and places the heavy keys so that no worker is over a budget, in its load or in its need.

import ./counts { Tally }
import ./need { SenderCount, Usage, spare_room }
import ./queue { Queue }
import ./tiling { copy_count, narrowest_shapes }
import ./work { CopyCost, Shape }

// `number` is the key's place among the heavy keys, and `size` is what it takes up if it's whole.
data HeavyKey { number: Int, records: Tally, size: Usage }

pub type Packer {
  // Keys whose loads are within a factor of 2, and whose records are too. The heaviest come first.
  classes: List<List<HeavyKey>>,

  // What the light keys have already put on each worker.
  hashed: [Usage],
  copy_cost: CopyCost,
  senders: SenderCount,

  // No packing has a lower peak load than this, or a lower need.
  pub readonly floor: Usage,
}

pub fn Packer.new(
  heavy: [Tally],
  hashed: [Usage],
  copy_cost: CopyCost,
  senders: SenderCount,
) -> Packer {
  from hashed
  require hashed.size >= 1

  var keys = List.filled_by(heavy.size, number => {
    HeavyKey { number, records: heavy[number], size: Usage.of(heavy[number], copy_cost) }
  })

  keys.sort_by_int(key => -key.size.load)
  keys.sort_by_int(key => -size_class(key.size))
  classes = keys.chunks_by(key => size_class(key.size)).map(class => copy class)

  share = Usage {
    load: (hashed.sum(used => used.load) + keys.sum(key => key.size.load)).ceil_div(hashed.size),
    need: (hashed.sum(used => used.need) + keys.sum(key => key.size.need)).ceil_div(hashed.size),
  }

  // Some worker finds an even share of the pairs, and a square tile takes the fewest records.
  for_pairs = 2 * (heavy.sum(records => records.left * records.right) / hashed.size).isqrt()
  floor = Usage {
    load: max(share.load, hashed.map(used => used.load).max() else 0),
    need: max(max(share.need, for_pairs), hashed.map(used => used.need).max() else 0),
  }

  Packer { classes, hashed, copy_cost, senders, floor }
}

fn size_class(size: Usage) -> Int { size.load.bit_width() * 64 + size.need.bit_width() }

pub type Packing {
  budget: Usage,

  // How much of the budget each worker has left.
  rooms: List<Usage>,

  // For each key, the worker of each of its tiles, by row and then by column.
  pub readonly tiles: List<List<List<Int>>>,
}

// Returns the highest load and the highest need, which may be on different workers.
pub fn Packing.peak(self) -> Usage {
  @budget.minus(Usage {
    load: @rooms.map(room => room.load).min() else @budget.load,
    need: @rooms.map(room => room.need).min() else @budget.need,
  })
}

// How to choose among the shapes that fit.
type Preference = fewest_copies | fewest_tiles

// Each key stays whole while there's room, and is otherwise cut no more than it must be. Returns
// none if that leaves a key that doesn't fit.
pub fn Packer.pack(self, budget: Usage) -> Packing? {
  if not @hashed.all(used => used.is_within(budget)) { return none }

  @pack_with(:fewest_copies, budget) else @pack_with(:fewest_tiles, budget)
}

fn Packer.pack_with(self, preference: Preference, budget: Usage) -> Packing? {
  var packing = Packing {
    budget,
    rooms: @hashed.map(used => budget.minus(used)),
    tiles: List.filled(@classes.sum(class => class.size), List<List<Int>>()),
  }

  for class in @classes {
    var queue = Queue.new(packing.rooms, class[0].size)
    for key in class {
      if not @place(key, preference, edit queue, edit packing) { return none }
    }
  }

  packing
}

// Returns false if the key doesn't fit however it's cut.
fn Packer.place(
  self,
  key: HeavyKey,
  preference: Preference,
  edit queue: Queue,
  edit packing: Packing,
) -> Bool {
  // `least_rooms[i]` is the room that all of `workers[..=i]` have.
  var workers = List<Int>(), least_rooms = List<Usage>(), chosen: Shape? = none
  var least = packing.budget
  while chosen is none and workers.size < packing.rooms.size {
    // Each try has twice the workers of the last, so a key with few tiles only looks at a few.
    for _ in 0..max(workers.size, 1) {
      worker = queue.pop() else break
      room = packing.rooms[worker]
      least = Usage { load: min(least.load, room.load), need: min(least.need, room.need) }
      workers.push(worker)
      least_rooms.push(least)
    }

    chosen = @shape_within(least_rooms, key.records, preference)
  }

  shape = chosen else return false
  tiles = workers[..shape.rows * shape.columns].chunks(shape.columns).map(row => copy row)
  for row, row_workers in tiles {
    for column, worker in row_workers {
      packing.rooms[worker] =
        packing.rooms[worker].minus(@tile_size(key.records, shape, row, column))
    }
  }

  packing.tiles[key.number] = tiles
  for worker in workers { queue.push(worker, packing.rooms[worker]) }

  true
}

fn Packer.shape_within(
  self,
  least_rooms: [Usage],
  records: Tally,
  preference: Preference,
) -> Shape? {
  fitting = narrowest_shapes(records, least_rooms.size, shape => {
    @tile_size(records, shape, 0, 0).is_within(least_rooms[shape.rows * shape.columns - 1])
  })

  fitting.min_by(shape => {
    tiles = i128(shape.rows * shape.columns)
    copies = copy_count(shape, records) + tiles * spare_room(shape, @senders)
    if preference is :fewest_tiles { (tiles, copies) } else { (copies, tiles) }
  })
}

fn Packer.tile_size(self, records: Tally, shape: Shape, row: Int, column: Int) -> Usage {
  Usage.of(shape.tile(records, row, column), @copy_cost, spare_room(shape, @senders))
}
