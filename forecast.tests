test "a forecast adds up each worker's tiles and hashed keys" {
  var counts = Counts.new()
  counts.add(:left, "hot", 5)
  counts.add(:right, "hot", 3)
  counts.add(:left, "a", 2)
  expect hashed_worker("a", 3, 0) == 2

  var grids = Map<List<u8>, Grid>()
  grids["hot"] = Grid.of([[2], [0]]) else panic("it's a valid grid")
  routing = Routing.of(3, 0, grids) else panic("the grid fits")

  forecast = predict(routing, counts, 1)
  expect forecast.workers == [
    Assignment { received: Tally { left: 2, right: 3 }, pairs: 6, load: 16 },
    Assignment {},
    Assignment { received: Tally { left: 5, right: 3 }, pairs: 9, load: 25 },
  ]

  expect forecast.copies == Tally { left: 0, right: 3 }
  expect forecast.peak_load() == 25
}
