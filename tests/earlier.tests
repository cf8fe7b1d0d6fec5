// An earlier routing is kept while it's nearly as good as the fresh plan's.

import json
import skewjoin { Counts, Routing, plan }
import ../helpers { counts_of, zipf_counts }

fn square_counts() -> Counts { counts_of([("home", 1000, 1000)]) }
fn tall_counts() -> Counts { counts_of([("home", 4000, 250)]) }

// It cuts "home" 2 by 2.
fn square_routing() -> Routing { plan(square_counts(), 4, 2).routing }

test "with the same counts, the earlier routing is kept" {
  first = plan(square_counts(), 4, 2)
  expect first.routing.grids["home"].tiles == [[0, 1], [2, 3]] and not first.kept_earlier_routing

  again = plan(square_counts(), 4, 2, earlier_routing: first.routing)
  expect again.kept_earlier_routing and again.routing == first.routing
  expect again.forecast.peak_load() == 253_000
}

test "a routing that's read from JSON is kept unchanged, with figures for the new counts" {
  fresh = plan(tall_counts(), 4, 2)
  expect fresh.routing.grids["home"].tiles == [[0], [1], [2], [3]]
  expect fresh.forecast.peak_load() == 253_750 and fresh.need == 1250

  text = json.encode(square_routing())
  kept = plan(tall_counts(), 4, 2, earlier_routing: json.decode<Routing>(text))
  expect kept.kept_earlier_routing and json.encode(kept.routing) == text
  expect kept.forecast.peak_load() == 256_375 and kept.need == 2125
  expect kept.heavy_threshold == 3957 and kept.peak_load_if_hashed == 1_012_750
}

test "it's only kept if its need, with the senders' spare room, is within the limit" {
  (senders, need, fresh_need) = each((1, 2125, 1250), (10, 2145, 1260))
  kept = plan(tall_counts(), 4, 2, none, 0, need, senders, square_routing())
  expect kept.kept_earlier_routing and kept.need == need

  made = plan(tall_counts(), 4, 2, none, 0, need - 1, senders, square_routing())
  expect made == plan(tall_counts(), 4, 2, none, 0, need - 1, senders)
  expect not made.kept_earlier_routing and made.need == fresh_need
}

test "a peak that's exactly 3% higher is kept, and no more" {
  earlier = plan(counts_of([("a", 100, 0), ("b", 100, 0)]), 2, 0).routing
  (a, b, is_kept, peak) = each((103, 97, true, 103), (104, 96, false, 100))
  counts = counts_of([("a", a, 0), ("b", b, 0)])
  fresh = plan(counts, 2, 0)
  expect fresh.forecast.peak_load() == 100

  made = plan(counts, 2, 0, earlier_routing: earlier)
  expect made.kept_earlier_routing == is_kept and made.forecast.peak_load() == peak
  expect if is_kept { made.routing == earlier } else { made == fresh }
}

test "when one of many keys grows by 2%, no key moves" {
  earlier = plan(zipf_counts(), 64, 10).routing
  var counts = zipf_counts()
  counts.add(:left, "k1", 20_000)
  expect plan(counts, 64, 10).forecast.peak_load() == 2_624_411_536

  kept = plan(counts, 64, 10, earlier_routing: earlier)
  expect kept.kept_earlier_routing and kept.routing == earlier and kept.routing.grids.size == 50
  expect kept.forecast.peak_load() == 2_618_994_544
  expect kept.need == 345_817 and kept.heavy_threshold == 40_644_895
}

test "a new heavy key gets the fresh plan" {
  counts = counts_of([("home", 1000, 1000), ("cart", 2000, 2000)])
  made = plan(counts, 4, 2, earlier_routing: square_routing())
  expect made == plan(counts, 4, 2) and not made.kept_earlier_routing
  expect made.forecast.peak_load() == 1_259_000
}

test "other workers or another seed get the fresh plan" {
  (workers, seed) = each((5, 0), (3, 0), (4, 1))
  made = plan(square_counts(), workers, 2, seed: u64(seed), earlier_routing: square_routing())
  expect made == plan(square_counts(), workers, 2, seed: u64(seed))
  expect not made.kept_earlier_routing
}

test "so does a routing with more workers than can be planned for" {
  earlier = json.decode<Routing>(`{"workers":1000000000000,"seed":0,"grids":[]}`)
  expect plan(square_counts(), 4, 2, earlier_routing: earlier) == plan(square_counts(), 4, 2)
}

test "an earlier routing changes no refusal" {
  earlier = square_routing()
  expect plan(square_counts(), 0, 2, earlier_routing: earlier) fails :no_workers
  expect plan(tall_counts(), 4, 2, none, 0, 1249, 1, earlier) fails :limit_too_low(1250)
}
