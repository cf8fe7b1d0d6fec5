// Tries the rules on an earlier routing on generated joins, and compares the choice between it and
// the fresh plan with a slow model. Worked examples go in earlier_routing_examples.tests.

import json
import skewjoin {
  Assignment, Count, Counts, Forecast, Grid, Plan, PlanError, Routing, Side, Tally, plan,
}
import ../helpers {
  FewSenders, KeyNumber, Workers, counts_that_fit, least_limit_for, numbered_counts,
}
import ../models { load_of, need_of }

// Routes each counted record, and adds up what the workers get.
fn measure(routing: Routing, counts: Counts, copy_cost: Int) -> Forecast {
  var workers = List.filled(routing.workers, Assignment {}), copies = Tally {}
  for key, records in counts.tallies {
    left = deal(routing, :left, key, records.left)
    right = deal(routing, :right, key, records.right)
    copies.left += left.sum() - records.left
    copies.right += right.sum() - records.right
    for at in 0..workers.size {
      edit worker = workers[at]
      worker.received.left += left[at]
      worker.received.right += right[at]
      worker.pairs += left[at] * right[at]
      worker.load += load_of(Tally { left: left[at], right: right[at] }, copy_cost)
    }
  }

  Forecast { workers, copies }
}

fn deal(routing: Routing, side: Side, key: [u8], records: Int) -> List<Int> {
  var received = List.filled(routing.workers, 0)
  for turn in 0..records {
    for worker in routing.route(side, key, turn) { received[worker] += 1 }
  }

  received
}

fn copied_keys(routing: Routing) -> List<List<u8>> {
  routing.grids.keys().filter(key => Side.all.any(side => routing.route(side, key, 0).size > 1))
}

fn copies_light_key(routing: Routing, counts: Counts, copy_cost: Int, threshold: Int) -> Bool {
  copied_keys(routing).any(key => {
    not counts.tallies.has(key) or load_of(counts.of(key), copy_cost) < threshold
  })
}

fn without_grids(routing: Routing) -> Routing {
  Routing.of(routing.workers, routing.seed, Map()) else panic("it has no grids")
}

// The slow model, for a routing that has the fresh plan's workers and seed.
fn expected_plan(
  earlier: Routing,
  fresh: Plan,
  counts: Counts,
  copy_cost: Int,
  given: Int?,
  limit: Int?,
  senders: Int,
) -> Plan {
  forecast = measure(earlier, counts, copy_cost)
  need = need_of(earlier, forecast, senders)
  room = limit else Int.max_value()
  if forecast.peak_load() * 100 > fresh.forecast.peak_load() * 103 or need > room { return fresh }

  var heavy_threshold = fresh.heavy_threshold
  for key in copied_keys(earlier) {
    load = load_of(counts.of(key), copy_cost)
    if given is none and load * 100 >= fresh.heavy_threshold * 90 {
      heavy_threshold = min(heavy_threshold, load)
    }
  }

  // Rule 2 of NOTES.md.
  if copies_light_key(earlier, counts, copy_cost, heavy_threshold) { return fresh }

  // Rule 4 of NOTES.md.
  hashing = without_grids(earlier)
  hashed = measure(hashing, counts, copy_cost)
  if forecast.peak_load() > hashed.peak_load() and need_of(hashing, hashed, senders) <= room {
    return fresh
  }

  Plan { ..fresh, routing: earlier, forecast, heavy_threshold, need, kept_earlier_routing: true }
}

// The model's plan for when no fresh one fits, whatever its own need.
fn last_resort(
  earlier: Routing,
  counts: Counts,
  copy_cost: Int,
  given: Int?,
  senders: Int,
) -> Plan? {
  heavy_threshold = given else 1
  if copies_light_key(earlier, counts, copy_cost, heavy_threshold) { return none }

  forecast = measure(earlier, counts, copy_cost)
  Plan {
    routing: earlier,
    forecast,
    heavy_threshold,
    peak_load_if_hashed: measure(without_grids(earlier), counts, copy_cost).peak_load(),
    need: need_of(earlier, forecast, senders),
    kept_earlier_routing: true,
  }
}

// Tries no limit, and those on each side of the fresh least limit and of the routing's need.
fn expect_as_model(earlier: Routing, counts: Counts, copy_cost: Int, given: Int?, senders: Int) {
  (workers, seed) = (earlier.workers, earlier.seed)
  least = least_limit_for(counts, workers, copy_cost, given, seed, senders: senders) else 0
  need = need_of(earlier, measure(earlier, counts, copy_cost), senders)

  limits: List<Int?> = [none, least, max(least - 1, 0), need, max(need - 1, 0)]
  for limit in limits {
    if (limit else least) < least {
      kept = last_resort(earlier, counts, copy_cost, given, senders)
      lowest = if kept is none { least } else { min(least, need) }
      if (limit else lowest) < lowest {
        expect plan(
          counts, workers, copy_cost, given, seed, limit, senders, earlier,
        ) fails PlanError.limit_too_low(lowest)
      } else {
        expect plan(counts, workers, copy_cost, given, seed, limit, senders, earlier) == kept
      }

      continue
    }

    fresh = plan(counts, workers, copy_cost, given, seed, limit, senders)
    made = plan(counts, workers, copy_cost, given, seed, limit, senders, earlier)
    expect made == expected_plan(earlier, fresh, counts, copy_cost, given, limit, senders)
    expect not made.kept_earlier_routing or json.encode(made.routing) == json.encode(earlier)
  }
}

test "as the counts drift, the earlier routing is kept just when the model keeps it" (
  rows: List<(KeyNumber, u8, u8)>,
  lost: List<(KeyNumber, u8, u8)>,
  gained: List<(KeyNumber, u8, u8)>,
  workers: Workers,
  copy_cost: u8,
  threshold: u16?,
  seed: u64,
  senders: FewSenders,
) {
  given = threshold.map(load => Int(load))
  earlier =
    plan(numbered_counts(rows + lost.first_items(1)), workers, copy_cost, seed: seed).routing
  counts = numbered_counts(rows + gained.map(((key, left, right)) => (key, left / 32, right / 32)))
  expect_as_model(earlier, counts, copy_cost, given, senders)
}

test "the tightest of several routings for nearby counts is kept just when the model keeps it" (
  rows: List<(KeyNumber, u8, u8)>,
  workers: Workers,
  copy_cost: u8,
  threshold: u8?,
  seed: u64,
  senders: FewSenders,
) {
  counts = numbered_counts(rows.first_items(4))
  routings = List.filled_by(8, extra => {
    before = numbered_counts(rows.first_items(4) + [(rows.first()?.0 else 0, u8(extra), 1)])
    least = least_limit_for(before, workers, extra, seed: seed, senders: senders)
    plan(before, workers, extra, seed: seed, record_limit: least, senders: senders).routing
  })

  tightest = try routings.min_by(routing => need_of(routing, measure(routing, counts, 0), senders))
  expect_as_model(tightest, counts, copy_cost, threshold.map(load => Int(load)), senders)
}

type Offset = Int where 0 <= it <= 30

test "a routing that cuts keys near the default threshold is kept just when the model keeps it" (
  offsets: List<Offset>,
  scale: u8,
  is_given: Bool,
  senders: FewSenders,
) {
  // With 2 workers and free copies, the default threshold is 1/128 of the records.
  threshold = Int(scale) + 1
  sizes = offsets.first_items(3).map(offset => threshold * (80 + offset) / 100)
  var counts = Counts.new(), grids = Map<List<u8>, Grid>()
  for number, records in sizes + [128 * threshold - sizes.sum()] {
    counts.add(:left, "k{number}", records)
    grids["k{number}"] = try Grid.of([[0], [1]])
  }

  given: Int? = if is_given { threshold } else { none }
  expect_as_model(try Routing.of(2, 0, grids), counts, 0, given, senders)
}

test "any plan's routing is kept if nothing has changed, and is safe to give for any other counts" (
  rows: List<(Count, Count)>,
  later_rows: List<(Count, Count)>,
  workers: Workers,
  copy_cost: Count,
  threshold: Count?,
  senders: FewSenders,
) {
  counts = counts_that_fit(rows, copy_cost)
  least = least_limit_for(counts, workers, copy_cost, threshold, senders: senders)
  for limit in [none, least] {
    first = plan(counts, workers, copy_cost, threshold, record_limit: limit, senders: senders)
    expect plan(
      counts,
      workers,
      copy_cost,
      threshold,
      record_limit: limit,
      senders: senders,
      earlier_routing: first.routing,
    ) == Plan { ..first, kept_earlier_routing: true }

    later = counts_that_fit(later_rows, copy_cost)
    fresh = plan(later, workers, copy_cost, threshold, senders: senders)
    made =
      plan(later, workers, copy_cost, threshold, senders: senders, earlier_routing: first.routing)
    expect if made.kept_earlier_routing { made.routing == first.routing } else { made == fresh }
    expect i128(made.forecast.peak_load()) * 100 <= i128(fresh.forecast.peak_load()) * 103
  }
}
