// Plans a million Zipf-distributed keys for a thousand workers, and routes their 19 million
// records.

import json
import skewjoin { Counts, Router, Routing, Side, Tally }

const keys = 1_000_000
const workers = 1000

fn main() -> u8 {
  var counts = Counts.new()
  for rank in 1..=keys {
    counts.add(:left, "key {rank}", keys / rank)
    counts.add(:right, "key {rank}", 400_000 / rank)
  }

  started = Clock.monotonic()
  plan = skewjoin.plan(counts, workers, copy_cost: 10)
  planned = Clock.monotonic()

  var router = Router.new(json.decode<Routing>(json.encode(plan.routing)), sender: 0)
  var received = List.filled(workers, Tally {})
  for key, records in counts.tallies {
    for _ in 0..records.left {
      for worker in router.route(:left, key) { received[worker].left += 1 }
    }

    for _ in 0..records.right {
      for worker in router.route(:right, key) { received[worker].right += 1 }
    }
  }

  Console.print("Planned in {planned - started}, and routed in {Clock.monotonic() - planned}")

  if received != plan.forecast.workers.map(worker => worker.received) {
    Log.line("the workers didn't receive what was predicted")
    return 1
  }

  pairs = counts.tallies.values().sum(records => records.left * records.right)
  if plan.forecast.workers.sum(worker => worker.pairs) != pairs {
    Log.line("the workers' pairs don't add up to the join's")
    return 1
  }

  if plan.forecast.peak_load() > pairs / workers * 105 / 100 {
    Log.line("the busiest worker is more than 5% over an even share of the pairs")
    return 1
  }

  0
}
