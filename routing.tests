fn with_hot_key(workers: WorkerCount) -> Routing? {
  var grids = Map<List<u8>, Grid>()
  grids["hot"] = try Grid.of([[0, 1], [2, 3]])
  Routing.of(workers, 0, grids)
}

test "a key with a grid follows it, and any other goes to one worker" {
  routing = with_hot_key(4) else panic("the grid fits")
  expect routing.route(:left, "hot", 1) == [2, 3]
  expect routing.route(:right, "hot", 0) == [0, 2]
  expect routing.meeting_place("hot", 1, 0) == 2
  expect routing.route(each(Side.all), "cold", each(0..3)) == [hashed_worker("cold", 4, 0)]
}

expect with_hot_key(3) is none

// These are published XXH64 values. If the hash changed, two versions would route differently.
test "the hash is XXH64, modulo the number of workers" {
  expect hashed_worker("", 1000, 0) == Int(u64(0xef46_db37_51d8_e999) % 1000)
  expect hashed_worker("a", 1000, 0) == Int(u64(0xd24e_c4f1_a98c_6e5b) % 1000)
  expect hashed_worker("a", 1000, 1) != hashed_worker("a", 1000, 0)
}

// These come from the reference implementation, xxHash 0.8.1. The sizes reach each of its loops.
test "the hash uses all of a long key, and all of a large seed" {
  cases: List<(Int, u64, u64)> = [
    (0, 1, 0xd5af_ba13_36a3_be4b),
    (1, 0x1_0000_0000, 0xda5e_8daf_f058_022a),
    (3, 0, 0x6225_2917_7845_a110),
    (4, 0x8000_0000_0000_0000, 0xd068_7caf_03c9_fc51),
    (8, 0xffff_ffff_ffff_ffff, 0x88d6_e4a7_89fd_f4a3),
    (15, 0x0123_4567_89ab_cdef, 0x1b14_aa64_23df_1aff),
    (31, 0, 0xf459_a0b3_c945_5c92),
    (32, 0xfedc_ba98_7654_3210, 0x3b34_b67f_85e3_facf),
    (33, 1, 0xb085_0bde_6d44_ea9c),
    (1000, 0xffff_ffff_ffff_ffff, 0x86fb_b7d0_ad4d_c041),
  ]

  workers = each(7, 1024, Int.max_value())
  for (size, seed, hash) in cases {
    key = List.filled_by(size, at => u8(255 - at % 256))
    expect hashed_worker(key, workers, seed) == Int(hash % u64(workers))
  }
}
