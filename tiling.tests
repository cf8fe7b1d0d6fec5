import ./models { load_of }

test "a key within the cap isn't cut" {
  expect choose_shape(Tally { left: 10, right: 10 }, 140, 8, 1) == Shape { rows: 1, columns: 1 }
}

test "even sides are cut into a square, and a small side is copied whole" {
  expect choose_shape(Tally { left: 900, right: 900 }, 0, 9, 5) == Shape { rows: 3, columns: 3 }
  expect choose_shape(Tally { left: 9000, right: 9 }, 0, 9, 5) == Shape { rows: 9, columns: 1 }
  expect choose_shape(Tally { right: 9000 }, 0, 9, 5) == Shape { rows: 1, columns: 9 }
}

test "dear copying makes a squarer shape worth an idle worker" {
  records = Tally { left: 1000, right: 1000 }
  expect choose_shape(records, 0, 17, 0) == Shape { rows: 1, columns: 17 }
  expect choose_shape(records, 0, 17, 100) == Shape { rows: 4, columns: 4 }
}

type Few = Int where 0 <= it <= 40

test "no other shape meets the cap with fewer copies" (
  left: Few,
  right: Few,
  tile_cap: u8,
  spare_workers: Few,
  copy_cost: Few,
) {
  workers = spare_workers + 1

  // Ranks a shape by how far it's over the cap, and then by its copies.
  var ranks = Map<(Int, Int), (Int, Int)>()
  for rows in 1..=workers {
    for columns in 1..=workers / rows {
      tile = Tally { left: left.ceil_div(rows), right: right.ceil_div(columns) }
      excess = max(load_of(tile, copy_cost) - Int(tile_cap) * 8, 0)
      ranks[(rows, columns)] = (excess, left * (columns - 1) + right * (rows - 1))
    }
  }

  shape = choose_shape(Tally { left, right }, Int(tile_cap) * 8, workers, copy_cost)
  expect ranks.get((shape.rows, shape.columns)) == ranks.values().min()
  expect shape.rows <= max(left, 1) and shape.columns <= max(right, 1)
}

test "no other shape fits the workers' room with fewer tiles, or with as few and fewer copies" (
  left: Few,
  right: Few,
  first_room: u8,
  more_rooms: List<u8>,
  copy_cost: Few,
) {
  rooms = (more_rooms.first_items(40) + [first_room]).map(room => Int(room) * 4).sorted().reversed()

  var ranks = Map<(Int, Int), (Int, Int)>()
  for rows in 1..=rooms.size {
    for columns in 1..=rooms.size / rows {
      tile = Tally { left: left.ceil_div(rows), right: right.ceil_div(columns) }
      tile_load = load_of(tile, copy_cost)
      if rooms.count(room => room >= tile_load) >= rows * columns {
        ranks[(rows, columns)] = (rows * columns, left * (columns - 1) + right * (rows - 1))
      }
    }
  }

  chosen = fewest_tiles(Tally { left, right }, rooms, copy_cost)
  expect chosen.map(shape => ranks[(shape.rows, shape.columns)]) == ranks.values().min()
}

test "the workers are doubled until a shape is found, or all of them have been tried" {
  (wanted, expected) = each<(Int, List<Int>)>((1, [1]), (3, [1, 2, 4]), (7, [1, 2, 4, 6]))
  var tried = List<Int>()
  found = first_shape_by_doubling(6, count => {
    tried.push(count)
    if count >= wanted { Shape { rows: count, columns: 1 } } else { none }
  })

  expect tried == expected and (found is none) == (wanted > 6)
}
