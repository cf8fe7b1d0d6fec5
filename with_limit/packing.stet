// Cuts and places the heavy keys for a plan with a limit, so that no worker is over a budget, in
// its load or in its need.

import ../counts { Tally }
import ../need { SenderCount, Usage, spare_room }
import ../tiling {
  choose_shape, copy_count, first_shape_by_doubling, largest_tile_load, narrowest_shapes,
}
import ../work { CopyCost, Shape }
import ./queue { Queue }

// Each tactic gets this many tries at a budget.
const tries = 4

// An even share is this many handfuls of tiny keys.
const handfuls = 64

// No one way of packing suits every join. A key that's spread has tiles of 1/`parts` of an even
// share.
table Tactic     | parts: Int {
  fewest_copies  | 2

  // This starts with the lopsided keys spread, which costs few copies.
  lopsided_first | 64

  // This leaves the most workers for the keys to come, which the rule on the plain plan relies on.
  fewest_tiles   | 16
}

data HeavyKey {
  // Its place among the heavy keys.
  number: Int,
  records: Tally,

  // What it takes up if it's whole.
  size: Usage,

  // Whether copying its smaller side to every worker would add less than a quarter to its records.
  is_lopsided: Bool,
}

pub type Packer {
  // In a class, the keys' loads are within a factor of 2, and so are their records, and all are
  // lopsided or none. The heaviest come first.
  classes: List<List<HeavyKey>>,

  // What the light keys have already put on each worker.
  hashed: List<Usage>,
  copy_cost: CopyCost,
  senders: SenderCount,

  // An even share of the whole join, with no copies.
  share: Usage,

  // No packing has a lower peak load than this, or a lower need.
  pub readonly floor: Usage,
}

pub fn Packer.new(
  heavy: [Tally],
  hashed: [Usage],
  copy_cost: CopyCost,
  senders: SenderCount,
) -> Packer {
  require hashed.size >= 1

  var keys = List.filled_by(heavy.size, number => {
    records = heavy[number]
    size = Usage.of(records, copy_cost)
    is_lopsided = min(records.left, records.right) < size.need.ceil_div(4 * hashed.size)
    HeavyKey { number, records, size, is_lopsided }
  })

  keys.sort_by_int(key => -key.size.load)
  keys.sort_by_int(key => -key.class_rank())
  classes = keys.chunks_by(key => key.class_rank()).map(class => copy class)

  share = Usage {
    load: (hashed.sum(used => used.load) + keys.sum(key => key.size.load)).ceil_div(hashed.size),
    need: (hashed.sum(used => used.need) + keys.sum(key => key.size.need)).ceil_div(hashed.size),
  }

  // Some worker finds an even share of the pairs, and a square tile takes the fewest records.
  for_pairs = 2 * (heavy.sum(records => records.left * records.right) / hashed.size).isqrt()
  floor = Usage {
    load: max(share.load, hashed.map(used => used.load).max() else 0),
    need: max(max(share.need, for_pairs), hashed.map(used => used.need).max() else 0),
  }

  Packer { classes, hashed, copy_cost, senders, share, floor }
}

// Keys are in one class if they have the same rank. It orders them by the bits in their load, then
// by the bits in their records, which are fewer than 64, and then by whether they're lopsided. It's
// one Int and not a tuple so that `sort_by_int` can take it, which is faster on a million keys.
fn HeavyKey.class_rank(self) -> Int {
  (@size.load.bit_width() * 64 + @size.need.bit_width()) * 2 + Int(@is_lopsided)
}

pub type Packing {
  budget: Usage,

  // How much of the budget each worker has left.
  rooms: List<Usage>,

  // By each key's number. Most keys stay whole, and a grid for each would make every try slow.
  whole_workers: List<Int>,
  cut_tiles: Map<Int, List<List<Int>>> = Map(),
}

// Returns, for each key, the worker of each of its tiles, by row and then by column.
pub fn Packing.tiles(self) -> List<List<List<Int>>> {
  List.filled_by(@whole_workers.size, key => @cut_tiles.get(key) else [[@whole_workers[key]]])
}

// Returns the highest load and the highest need, which may be on different workers.
pub fn Packing.peak(self) -> Usage {
  @budget.minus(Usage {
    load: @rooms.map(room => room.load).min() else @budget.load,
    need: @rooms.map(room => room.need).min() else @budget.need,
  })
}

// Returns none if no tactic makes the keys fit.
//
// A key stays whole while there's room, and is otherwise cut no more than it must be. That can
// fill some workers' time and others' memory, and leave no place for a later key. Then the next try
// starts by spreading that key's class thinly, and fits the others around it.
pub fn Packer.pack(self, budget: Usage) -> Packing? {
  if not @hashed.all(used => used.is_within(budget)) { return none }

  for tactic in Tactic.all {
    var is_spread = @classes.map(class => tactic is :lopsided_first and class[0].is_lopsided)
    for _ in 0..tries {
      match @try_to_pack(budget, tactic, is_spread) {
        :packed(packing) => return packing
        :stuck_at(class) => if replace(edit is_spread[class], true) { break }
      }
    }
  }

  none
}

type Try = packed(Packing) | stuck_at(Int)

fn Packer.try_to_pack(self, budget: Usage, tactic: Tactic, is_spread: [Bool]) -> Try {
  var packing = Packing {
    budget,
    rooms: @hashed.map(used => budget.minus(used)),
    whole_workers: List.filled(@classes.sum(class => class.size), 0),
  }

  var order = List.filled_by(@classes.size, class => class)
  order.sort_by(class => not is_spread[class])
  for class in order {
    var keys = @classes[class][..], queue = Queue.new(packing.rooms, keys[0].size)
    while keys.first() is some(key) {
      tile_cap = if is_spread[class] { @spread_tile_load(key, tactic) } else { budget.load }
      if key.size.load <= tile_cap and key.size.is_within(packing.rooms[queue.first()]) {
        keys = keys[@place_whole(keys, edit queue, edit packing)..]
      } else if @cut_to_fit(key, tile_cap, tactic, edit queue, edit packing) {
        keys = keys[1..]
      } else {
        return :stuck_at(class)
      }
    }
  }

  :packed(packing)
}

// Gives the first key to the first worker, and returns how many keys it took. Tiny keys go a
// handful at a time, since there may be millions of them.
fn Packer.place_whole(self, keys: [HeavyKey], edit queue: Queue, edit packing: Packing) -> Size {
  worker = queue.first()
  edit room = packing.rooms[worker]
  handful = room.common(Usage { load: @share.load / handfuls, need: @share.need / handfuls })

  var taken = Usage {}, count = 0
  for key in keys {
    if count > 0 and not taken.plus(key.size).is_within(handful) { break }

    taken = taken.plus(key.size)
    count += 1
    packing.whole_workers[key.number] = worker
  }

  room = room.minus(taken)
  queue.update_first(room)
  count
}

// Returns the load of a tile that has the tactic's part of an even share, of the load or of the
// records, or as near to that as the key can be cut.
fn Packer.spread_tile_load(self, key: HeavyKey, tactic: Tactic) -> Int {
  by_records = i128(key.size.load) * @share.need / max(key.size.need, 1)
  wanted = Int(min(by_records, @share.load)) / tactic.parts
  if key.size.load <= wanted { return wanted }

  shape = choose_shape(key.records, wanted, @hashed.size, @copy_cost)
  max(wanted, largest_tile_load(shape, key.records, @copy_cost))
}

// No tile's load may be over `tile_cap`. Returns false if the key doesn't fit however it's cut.
fn Packer.cut_to_fit(
  self,
  key: HeavyKey,
  tile_cap: Int,
  tactic: Tactic,
  edit queue: Queue,
  edit packing: Packing,
) -> Bool {
  // `least_rooms[i]` is the room that all of `workers[..=i]` have.
  var workers = List<Int>(), least_rooms = List<Usage>()
  var least = Usage { ..packing.budget, load: tile_cap }
  chosen = first_shape_by_doubling(packing.rooms.size, count => {
    while workers.size < count {
      worker = queue.pop() else panic("every worker is in the queue")
      least = least.common(packing.rooms[worker])
      workers.push(worker)
      least_rooms.push(least)
    }

    @shape_for_rooms(least_rooms, key.records, tactic)
  })

  shape = chosen else return false
  tiles = workers[..shape.rows * shape.columns].chunks(shape.columns).map(row => copy row)
  for row, row_workers in tiles {
    for column, worker in row_workers {
      packing.rooms[worker] =
        packing.rooms[worker].minus(@tile_size(key.records, shape, row, column))
    }
  }

  packing.cut_tiles[key.number] = tiles
  for worker in workers { queue.push(worker, packing.rooms[worker]) }

  true
}

fn Packer.shape_for_rooms(self, least_rooms: [Usage], records: Tally, tactic: Tactic) -> Shape? {
  fitting = narrowest_shapes(records, least_rooms.size, shape => {
    @tile_size(records, shape, 0, 0).is_within(least_rooms[shape.rows * shape.columns - 1])
  })

  fitting.min_by(shape => {
    tiles = i128(shape.rows * shape.columns)
    copies = copy_count(shape, records) + tiles * spare_room(shape, @senders)
    if tactic is :fewest_tiles { (tiles, copies) } else { (copies, tiles) }
  })
}

fn Packer.tile_size(self, records: Tally, shape: Shape, row: Int, column: Int) -> Usage {
  Usage.of(shape.tile(records, row, column), @copy_cost, spare_room(shape, @senders))
}
