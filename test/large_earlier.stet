// Plans a million keys for a thousand workers again, after the commonest has grown by 2%.

import skewjoin { Counts, Routing }

const keys = 1_000_000
const workers = 1000

// Returns the shortest of several times, since the machine may be busy.
fn time_to_plan(counts: Counts, earlier: Routing?) -> Duration {
  var shortest = 1h
  for _ in 0..7 {
    started = Clock.monotonic()
    plan = skewjoin.plan(counts, workers, 10, senders: 10, earlier_routing: earlier)
    shortest = min(shortest, Clock.monotonic() - started)
    if plan.kept_earlier_routing != (earlier is not none) { panic("an earlier routing is kept") }
  }

  shortest
}

fn main() -> u8 {
  var counts = Counts.new()
  for rank in 1..=keys {
    counts.add(:left, "key {rank}", keys / rank)
    counts.add(:right, "key {rank}", 400_000 / rank)
  }

  earlier = skewjoin.plan(counts, workers, 10).routing
  counts.add(:left, "key 1", keys / 50)

  (fresh, kept) = (time_to_plan(counts, none), time_to_plan(counts, earlier))
  Console.print("Planned in {fresh}, and in {kept} with an earlier routing")

  // It takes about a quarter longer, so this leaves room for a busy machine.
  if kept > fresh * 3 {
    Log.line("an earlier routing made planning take far more than twice as long")
    return 1
  }

  0
}
