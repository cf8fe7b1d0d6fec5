fn with_hot_key(workers: WorkerCount) -> Routing? {
  var grids = Map<List<u8>, Grid>()
  grids["hot"] = try Grid.of([[0, 1], [2, 3]])
  Routing.of(workers, 0, grids)
}

test "a key with a grid follows it, and any other goes to one worker" {
  routing = with_hot_key(4) else panic("the grid fits")
  expect routing.route(:left, "hot", 1) == [2, 3]
  expect routing.route(:right, "hot", 0) == [0, 2]
  expect routing.meeting_place("hot", 1, 0) == 2
  expect routing.route(each(Side.all), "cold", each(0..3)) == [hashed_worker("cold", 4, 0)]
}

expect with_hot_key(3) is none

// These are published XXH64 values. If the hash changed, two versions would route differently.
test "the hash is XXH64, modulo the number of workers" {
  expect hashed_worker("", 1000, 0) == Int(u64(0xef46_db37_51d8_e999) % 1000)
  expect hashed_worker("a", 1000, 0) == Int(u64(0xd24e_c4f1_a98c_6e5b) % 1000)
  expect hashed_worker("a", 1000, 1) != hashed_worker("a", 1000, 0)
}
