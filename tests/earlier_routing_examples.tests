// Worked examples of the rules on an earlier routing, which is kept while it's nearly as good as
// the fresh plan, or no fresh plan fits. Generated joins go in earlier_routing_model.tests.

import json
import skewjoin { Counts, Grid, Plan, PlanError, Routing, Side, Tally, plan }
import ../helpers { alike_counts, counts_of, least_limit_for, zipf_counts }

fn square_counts() -> Counts { counts_of([("home", 1000, 1000)]) }
fn tall_counts() -> Counts { counts_of([("home", 4000, 250)]) }

// It cuts "home" 2 by 2.
fn square_routing() -> Routing { plan(square_counts(), 4, 2).routing }

fn routing_of(workers: Int, keys: [(Str, List<List<Int>>)]) -> Routing {
  var grids = Map<List<u8>, Grid>()
  for (key, tiles) in keys { grids[key] = Grid.of(tiles) else panic("it's a valid grid") }
  Routing.of(workers, 0, grids) else panic("its workers exist")
}

test "with the same counts, the earlier routing is kept" {
  first = plan(square_counts(), 4, 2)
  expect first.routing.grids["home"].tiles == [[0, 1], [2, 3]] and not first.kept_earlier_routing

  again = plan(square_counts(), 4, 2, earlier_routing: first.routing)
  expect again.kept_earlier_routing and again.routing == first.routing
  expect again.forecast.peak_load() == 253_000
}

test "a routing that's read from JSON is kept unchanged, with figures for the new counts" {
  fresh = plan(tall_counts(), 4, 2)
  expect fresh.routing.grids["home"].tiles == [[0], [1], [2], [3]]
  expect fresh.forecast.peak_load() == 253_750 and fresh.need == 1250

  text = json.encode(square_routing())
  kept = plan(tall_counts(), 4, 2, earlier_routing: json.decode<Routing>(text))
  expect kept.kept_earlier_routing and json.encode(kept.routing) == text
  expect kept.forecast.peak_load() == 256_375 and kept.need == 2125
  expect kept.heavy_threshold == 3957 and kept.peak_load_if_hashed == 1_012_750
}

test "an earlier routing is only kept if its need, with the senders' spare room, fits the limit" {
  (senders, need, fresh_need) = each((1, 2125, 1250), (10, 2145, 1260))
  (counts, earlier) = (tall_counts(), square_routing())
  kept = plan(counts, 4, 2, record_limit: need, senders: senders, earlier_routing: earlier)
  expect kept.kept_earlier_routing and kept.need == need

  made = plan(counts, 4, 2, record_limit: need - 1, senders: senders, earlier_routing: earlier)
  expect made == plan(counts, 4, 2, record_limit: need - 1, senders: senders)
  expect not made.kept_earlier_routing and made.need == fresh_need
}

test "an earlier routing's peak may be exactly 3% above the fresh plan's, and no more" {
  earlier = plan(counts_of([("a", 100, 0), ("b", 100, 0)]), 2, 0).routing
  (a, b, is_kept, peak) = each((103, 97, true, 103), (104, 96, false, 100))
  counts = counts_of([("a", a, 0), ("b", b, 0)])
  fresh = plan(counts, 2, 0)
  expect fresh.forecast.peak_load() == 100

  made = plan(counts, 2, 0, earlier_routing: earlier)
  expect made.kept_earlier_routing == is_kept and made.forecast.peak_load() == peak
  expect if is_kept { made.routing == earlier } else { made == fresh }
}

test "when one of many keys grows by 2%, no key moves" {
  earlier = plan(zipf_counts(), 64, 10).routing
  var counts = zipf_counts()
  counts.add(:left, "k1", 20_000)
  expect plan(counts, 64, 10).forecast.peak_load() == 2_624_411_536

  kept = plan(counts, 64, 10, earlier_routing: earlier)
  expect kept.kept_earlier_routing and kept.routing == earlier and kept.routing.grids.size == 50
  expect kept.forecast.peak_load() == 2_618_994_544
  expect kept.need == 345_817 and kept.heavy_threshold == 40_644_895
}

test "a new heavy key gets the fresh plan" {
  counts = counts_of([("home", 1000, 1000), ("cart", 2000, 2000)])
  made = plan(counts, 4, 2, earlier_routing: square_routing())
  expect made == plan(counts, 4, 2) and not made.kept_earlier_routing
  expect made.forecast.peak_load() == 1_259_000
}

test "other workers or another seed get the fresh plan" {
  (workers, seed) = each((5, 0), (3, 0), (4, 1))
  made = plan(square_counts(), workers, 2, seed: u64(seed), earlier_routing: square_routing())
  expect made == plan(square_counts(), workers, 2, seed: u64(seed))
  expect not made.kept_earlier_routing
}

test "an earlier routing with more workers than can be planned for gets the fresh plan" {
  earlier = json.decode<Routing>(`{"workers":1000000000000,"seed":0,"grids":[]}`)
  expect plan(square_counts(), 4, 2, earlier_routing: earlier) == plan(square_counts(), 4, 2)
}

test "an earlier routing doesn't excuse a bad setting, or a limit that it doesn't fit" {
  earlier = square_routing()
  expect plan(square_counts(), 0, 2, earlier_routing: earlier) fails :no_workers
  expect plan(
    tall_counts(),
    4,
    2,
    record_limit: 1249,
    earlier_routing: earlier,
  ) fails :limit_too_low(1250)
}

test "an earlier routing isn't kept if it would copy a key that's below the threshold" {
  expect plan(
    square_counts(),
    4,
    2,
    heavy_threshold: 1_006_000,
    earlier_routing: square_routing(),
  ).kept_earlier_routing

  expect plan(square_counts(), 4, 2, heavy_threshold: 1_006_001, earlier_routing: square_routing())
    == plan(square_counts(), 4, 2, heavy_threshold: 1_006_001)
}

test "a key that has gone quiet, or is no longer counted, may have one tile and no more" {
  var counts = alike_counts(2000, 10, 10)
  if each(true, false) { counts.add(:left, "home", 5) }

  whole = routing_of(4, [("home", [[3]])])
  expect plan(counts, 4, 2, earlier_routing: whole).kept_earlier_routing

  cut = routing_of(4, [("home", each([[0, 1]], [[0], [1]]))])
  expect plan(counts, 4, 2, earlier_routing: cut) == plan(counts, 4, 2)
}

test "a key that isn't counted is never copied, even with a threshold of 0" {
  expect plan(Counts.new(), 4, 2, heavy_threshold: 0, earlier_routing: square_routing())
    == plan(Counts.new(), 4, 2, heavy_threshold: 0)
}

test "a key that a limit has made heavy may stay cut" {
  counts = counts_of([("hot", 1_000_000, 1_000_000), ("null", 10_000_000, 0)])
  earlier = plan(counts, 200, 1, record_limit: 250_000).routing
  kept = plan(counts, 200, 1, record_limit: 250_000, earlier_routing: earlier)
  expect kept.kept_earlier_routing and kept.heavy_threshold == 20_000_000

  expect plan(counts, 200, 1, earlier_routing: earlier) == plan(counts, 200, 1)
}

// With two workers, "d" is hashed to worker 0, and "a" and "b" to worker 1.
test "an earlier routing may be as busy as plain hashing, and no busier" {
  earlier = routing_of(2, [("b", [[0]])])
  counts = counts_of([("a", 99, 0), ("b", 1, 0), ("d", 100, 0)])
  expect plan(counts, 2, 0).peak_load_if_hashed == 100
  expect plan(counts, 2, 0, earlier_routing: earlier) == plan(counts, 2, 0)

  tied = plan(counts_of([("a", 99, 0), ("b", 1, 0), ("d", 99, 0)]), 2, 0, earlier_routing: earlier)
  expect tied.kept_earlier_routing and tied.forecast.peak_load() == tied.peak_load_if_hashed
}

test "an earlier routing may be busier than plain hashing if hashing doesn't fit the limit" {
  earlier = routing_of(2, [("a", [[0], [1]]), ("d", [[0], [1]])])
  counts = counts_of([("a", 100, 100), ("d", 10_200, 0)])
  kept = plan(counts, 2, 0, record_limit: 10_199, earlier_routing: earlier)
  expect kept.kept_earlier_routing
  expect kept.forecast.peak_load() == 10_250 and kept.peak_load_if_hashed == 10_200

  expect plan(counts, 2, 0, record_limit: 10_200, earlier_routing: earlier)
    == plan(counts, 2, 0, record_limit: 10_200)
}

test "an earlier routing is only kept if its copies fit in an Int" {
  // "a" is light, and is hashed to worker 11, so no plan has a peak much below the routing's.
  (side, tiles, is_kept) = each<(Side, List<List<Int>>, Bool)>(
    (:left, [[0, 1, 2, 3]], true),
    (:left, [[0, 1, 2, 3, 4]], false),
    (:right, [[0], [1], [2], [3]], true),
    (:right, [[0], [1], [2], [3], [4]], false),
  )

  heavy = (1 << 61) + 1
  var counts = counts_of([("a", heavy - 1, 0)])
  counts.add(side, "hot", heavy)
  made =
    plan(counts, 16, 0, heavy_threshold: heavy, earlier_routing: routing_of(16, [("hot", tiles)]))
  expect made.kept_earlier_routing == is_kept
  expect if is_kept {
    made.forecast.copies.on(side) == 3 * heavy
  } else {
    made == plan(counts, 16, 0, heavy_threshold: heavy)
  }
}

test "an earlier routing is only kept if its need fits in an Int" {
  // Worker 1 is sent as many records as an Int can count. Only "a" is heavy.
  earlier = routing_of(2, [("a", [[0, 1]])])
  light = Int.max_value() / 100
  heavy = Int.max_value() - 99 * light
  var counts = counts_of([("a", heavy, 0)]), number = 0
  while counts.tallies.size < 100 {
    if earlier.route(:left, "k{number}", 0) == [1] { counts.add(:left, "k{number}", light) }
    number += 1
  }

  expect plan(counts, 2, 0, heavy_threshold: heavy, earlier_routing: earlier).need
    == Int.max_value()
  expect plan(counts, 2, 0, heavy_threshold: heavy, senders: 2, earlier_routing: earlier)
    == plan(counts, 2, 0, heavy_threshold: heavy, senders: 2)
}

fn tight_counts(first: Int) -> Counts {
  counts_of([("k0", first, 0), ("k1", 2000, 1000), ("k2", 0, 2000)])
}

// It cuts all three keys. Once "k0" has fallen to 2,970, no fresh plan needs under 1,833 records.
fn tight_routing() -> Routing { plan(tight_counts(3000), 6, 1, record_limit: 1700).routing }

test "if the limit is too low for any fresh plan, an earlier routing that fits is kept" {
  limit = each(1700, 1667, 1832)
  expect plan(tight_counts(2970), 6, 1, record_limit: limit) fails :limit_too_low(1833)

  kept = plan(tight_counts(2970), 6, 1, record_limit: limit, earlier_routing: tight_routing())
  expect kept.kept_earlier_routing and kept.routing == tight_routing()
  expect kept.need == 1667 and kept.forecast.peak_load() == 670_334
  expect kept.heavy_threshold == 1 and kept.peak_load_if_hashed == 2_006_000
}

test "a tight routing lowers the least limit to its need, but gives way to a better plan" {
  (counts, earlier) = (tight_counts(2970), tight_routing())
  expect plan(counts, 6, 1, record_limit: 1666, earlier_routing: earlier) fails :limit_too_low(1667)

  made = plan(counts, 6, 1, record_limit: 1833, earlier_routing: earlier)
  expect made == plan(counts, 6, 1, record_limit: 1833) and made.forecast.peak_load() == 503_666
}

// No fresh plan fits this limit.
fn plan_as_last_resort(earlier: Routing, heavy_threshold: Int? = none, seed: u64 = 0) -> Plan {
  counts = tight_counts(2970)
  plan(counts, 6, 1, heavy_threshold, seed, record_limit: 1700, earlier_routing: earlier)
}

test "a last resort has to have the workers and the seed, and cut no light or missing key" {
  earlier = tight_routing()
  kept = plan_as_last_resort(earlier, heavy_threshold: 4000)
  expect kept.kept_earlier_routing and kept.heavy_threshold == 4000

  expect plan_as_last_resort(earlier, heavy_threshold: 4001) fails :limit_too_low(2000)
  expect plan_as_last_resort(earlier, seed: 1) fails :limit_too_low(1833)

  wider = try Routing.of(7, 0, earlier.grids)
  expect plan_as_last_resort(wider) fails :limit_too_low(1833)

  var grids = copy earlier.grids
  grids["gone"] = try Grid.of([[0, 1]])
  cuts_missing_key = try Routing.of(6, 0, grids)
  expect plan_as_last_resort(cuts_missing_key) fails :limit_too_low(1833)
}

test "a routing whose need or copies overflow leaves the least limit as it is" {
  counts = counts_of([("hot", Int.max_value() - 1, 0)])
  least = try least_limit_for(counts, 3, 0, senders: 2)

  earlier = routing_of(3, [("hot", each<List<List<Int>>>([[0, 1]], [[0, 1, 2]]))])
  expect plan(
    counts,
    3,
    0,
    record_limit: 0,
    senders: 2,
    earlier_routing: earlier,
  ) fails PlanError.limit_too_low(least)
}

test "a routing is kept if the default threshold creeps past a cut key, but not a given one" {
  earlier = plan(zipf_counts(), 64, 10, record_limit: 237_500).routing
  var counts = zipf_counts()
  counts.add(:left, "k1", 20_000)
  expect plan(counts, 64, 10, record_limit: 250_000).heavy_threshold == 357_809

  kept = plan(counts, 64, 10, record_limit: 250_000, earlier_routing: earlier)
  expect kept.kept_earlier_routing and kept.routing == earlier
  expect kept.forecast.peak_load() == 2_641_798_516
  expect kept.need == 237_498 and kept.heavy_threshold == 357_227

  made =
    plan(counts, 64, 10, heavy_threshold: 357_809, record_limit: 250_000, earlier_routing: earlier)
  expect made == plan(counts, 64, 10, heavy_threshold: 357_809, record_limit: 250_000)
  expect made.forecast.peak_load() == 2_619_482_244
}

test "a cut key may have exactly 90% of the default threshold, and no less" {
  earlier =
    json.decode<Routing>(`{"workers":2,"seed":0,"grids":[["YQ==",[[0],[1]]],["Yg==",[[0],[1]]]]}`)

  kept = plan(counts_of([("a", 12_710, 0), ("b", 90, 0)]), 2, 0, earlier_routing: earlier)
  expect kept.kept_earlier_routing
  expect kept.forecast.peak_load() == 6400 and kept.heavy_threshold == 90

  lighter = counts_of([("a", 12_711, 0), ("b", 89, 0)])
  made = plan(lighter, 2, 0, earlier_routing: earlier)
  expect made == plan(lighter, 2, 0)
  expect made.forecast.peak_load() == 6444 and made.heavy_threshold == 100

  missing = counts_of([("a", 12_800, 0)])
  expect plan(missing, 2, 0, earlier_routing: earlier) == plan(missing, 2, 0)
}

test "keys that are only heavy by a kept plan's threshold stay hashed" {
  earlier = routing_of(1000, [("k0", [[0], [1]])])
  kept = plan(alike_counts(64_001, 1000, 1000), 1000, 1, earlier_routing: earlier)
  expect kept.kept_earlier_routing and kept.heavy_threshold == 1_004_000
  expect kept.forecast.peak_load() == 89_356_000 and kept.need == 178_000
  expect kept.forecast.copies == Tally { right: 1000 }
}

test "a routing that cuts no key is kept with the fresh plan's threshold" {
  counts = alike_counts(129, 0, 1)
  earlier = plan(counts, 2, 0, record_limit: 65).routing
  kept = plan(counts, 2, 0, earlier_routing: earlier)
  expect kept.kept_earlier_routing and kept.heavy_threshold == 2
  expect kept.forecast.peak_load() == 65 and kept.peak_load_if_hashed == 70
}

test "if no fresh plan fits, a key with no records may only stay cut with a threshold of 0" {
  var counts = tight_counts(2970)
  counts.add(:left, "gone", 0)
  grids: List<(Str, List<List<Int>>)> = [
    ("k0", [[2], [0], [1]]),
    ("k1", [[3], [4], [5]]),
    ("k2", [[0, 1, 2]]),
  ]

  cut = routing_of(6, grids + [("gone", [[0, 1]])])
  expect plan(counts, 6, 1, record_limit: 1700, earlier_routing: cut) fails :limit_too_low(1833)

  whole = routing_of(6, grids + [("gone", [[0]])])
  (earlier, given, threshold) = each<(Routing, Int?, Int)>((cut, 0, 0), (whole, none, 1))
  kept = plan(counts, 6, 1, heavy_threshold: given, record_limit: 1700, earlier_routing: earlier)
  expect kept.kept_earlier_routing and kept.heavy_threshold == threshold
  expect kept.need == 1667 and kept.forecast.peak_load() == 670_334
}

test "a kept routing may have more rows than a key has records" {
  counts = counts_of([("home", 3, 0)])
  expect plan(counts, 4, 2).routing.grids["home"].tiles == [[0], [1], [2]]

  kept = plan(counts, 4, 2, earlier_routing: routing_of(4, [("home", [[0], [1], [2], [3]])]))
  expect kept.kept_earlier_routing
  expect kept.forecast.workers.map(worker => worker.load) == [3, 3, 3, 0]
  expect kept.need == 1 and kept.forecast.copies == Tally {}
}
