// Compares the choice between the earlier routing and the fresh plan with a slow model.

import json
import skewjoin { Assignment, Count, Counts, Forecast, Plan, PlanError, Routing, Side, Tally, plan }
import ../helpers { KeyNumber, Workers, counts_that_fit, least_limit, numbered_counts }

type Senders = Int where 1 <= it <= 6

// Routes each counted record, and adds up what the workers get.
fn measure(routing: Routing, counts: Counts, copy_cost: Int) -> Forecast {
  var workers = List.filled(routing.workers, Assignment {}), copies = Tally {}
  for key, records in counts.tallies {
    left = deal(routing, :left, key, records.left)
    right = deal(routing, :right, key, records.right)
    copies.left += left.sum() - records.left
    copies.right += right.sum() - records.right
    for at in 0..workers.size {
      edit worker = workers[at]
      worker.received.left += left[at]
      worker.received.right += right[at]
      worker.pairs += left[at] * right[at]
      worker.load += left[at] * right[at] + (left[at] + right[at]) * (1 + copy_cost)
    }
  }

  Forecast { workers, copies }
}

fn deal(routing: Routing, side: Side, key: [u8], records: Int) -> List<Int> {
  var received = List.filled(routing.workers, 0)
  for turn in 0..records {
    for worker in routing.route(side, key, turn) { received[worker] += 1 }
  }

  received
}

fn need_of(routing: Routing, forecast: Forecast, senders: Int) -> Int {
  var needs = forecast.workers.map(worker => worker.received.left + worker.received.right)
  for _, grid in routing.grids {
    for worker in grid.tiles.flat_map(row => row) {
      if senders > 1 and grid.rows() > 1 { needs[worker] += senders }
      if senders > 1 and grid.columns() > 1 { needs[worker] += senders }
    }
  }

  needs.max() else 0
}

// The slow model, for a routing that has the fresh plan's workers and seed.
fn expected_plan(
  earlier: Routing,
  fresh: Plan,
  counts: Counts,
  copy_cost: Int,
  limit: Int?,
  senders: Int,
) -> Plan {
  forecast = measure(earlier, counts, copy_cost)
  need = need_of(earlier, forecast, senders)
  room = limit else Int.max_value()
  if forecast.peak_load() * 100 > fresh.forecast.peak_load() * 103 or need > room { return fresh }

  // Rule 2 of NOTES.md.
  for key, _ in earlier.grids {
    Tally { left, right } = counts.of(key)
    is_light = left * right + (left + right) * (1 + copy_cost) < fresh.heavy_threshold
    is_copied = Side.all.any(side => earlier.route(side, key, 0).size > 1)
    if is_copied and (is_light or not counts.tallies.has(key)) { return fresh }
  }

  // Rule 4.
  hashing = Routing.of(earlier.workers, earlier.seed, Map()) else panic("it has no grids")
  hashed = measure(hashing, counts, copy_cost)
  if forecast.peak_load() > hashed.peak_load() and need_of(hashing, hashed, senders) <= room {
    return fresh
  }

  Plan { ..fresh, routing: earlier, forecast, need, kept_earlier_routing: true }
}

test "as the counts drift, the earlier routing is kept just when the model keeps it" (
  rows: List<(KeyNumber, u8, u8)>,
  lost: List<(KeyNumber, u8, u8)>,
  gained: List<(KeyNumber, u8, u8)>,
  workers: Workers,
  copy_cost: u8,
  threshold: u16?,
  seed: u64,
  senders: Senders,
) {
  given = threshold.map(load => Int(load))
  earlier =
    plan(numbered_counts(rows + lost.first_items(1)), workers, copy_cost, seed: seed).routing
  counts = numbered_counts(rows + gained.map(((key, left, right)) => (key, left / 32, right / 32)))
  least = least_limit(() => plan(counts, workers, copy_cost, given, seed, 0, senders)) else 0
  need = need_of(earlier, measure(earlier, counts, copy_cost), senders)

  limits: List<Int?> = [none, least, max(least - 1, 0), need, max(need - 1, 0)]
  for limit in limits {
    if (limit else least) < least {
      expect plan(
        counts, workers, copy_cost, given, seed, limit, senders, earlier,
      ) fails PlanError.limit_too_low(least)
      continue
    }

    fresh = plan(counts, workers, copy_cost, given, seed, limit, senders)
    made = plan(counts, workers, copy_cost, given, seed, limit, senders, earlier)
    expect made == expected_plan(earlier, fresh, counts, copy_cost, limit, senders)
    expect not made.kept_earlier_routing or json.encode(made.routing) == json.encode(earlier)
  }
}

test "any plan's routing is kept if nothing has changed, and is safe to give for any other counts" (
  rows: List<(Count, Count)>,
  later_rows: List<(Count, Count)>,
  workers: Workers,
  copy_cost: Count,
  threshold: Count?,
  senders: Senders,
) {
  counts = counts_that_fit(rows, copy_cost)
  least = least_limit(() => plan(counts, workers, copy_cost, threshold, 0, 0, senders))
  for limit in [none, least] {
    first = plan(counts, workers, copy_cost, threshold, 0, limit, senders)
    expect plan(counts, workers, copy_cost, threshold, 0, limit, senders, first.routing)
      == Plan { ..first, kept_earlier_routing: true }

    later = counts_that_fit(later_rows, copy_cost)
    fresh = plan(later, workers, copy_cost, threshold, 0, none, senders)
    made = plan(later, workers, copy_cost, threshold, 0, none, senders, first.routing)
    expect if made.kept_earlier_routing { made.routing == first.routing } else { made == fresh }
    expect i128(made.forecast.peak_load()) * 100 <= i128(fresh.forecast.peak_load()) * 103
  }
}
