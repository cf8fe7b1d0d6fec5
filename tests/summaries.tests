// A worker that's given two different summaries from one sender refuses to report.

import skewjoin { Receiver, Router, Routing, Side, Summary, Tally, plan }
import ../helpers { counts_of }

// One sender's join, before any worker has its summary. `lefts` has each worker's left records.
data Join { receivers: List<Receiver>, lefts: List<Int>, summary: Summary }

fn send_home(routing: Routing, records: Tally) -> Join {
  var router = Router.new(routing, 0), lefts = List.filled(routing.workers, 0)
  var receivers = List.filled_by(routing.workers, worker => Receiver.new(routing, worker, 1))
  for side in Side.all {
    for _ in 0..records.on(side) {
      for worker in router.route(side, "home") {
        receivers[worker].add_record(side, "home")
        lefts[worker] += Int(side is :left)
      }
    }
  }

  Join { receivers, lefts, summary: router.finish() }
}

// It cuts "home" 4 by 1.
fn home_routing() -> Routing { plan(counts_of([("home", 1000, 1)]), 4, 2).routing }

test "with only the new summary, a key that has lost its partner is reported once" {
  var join = send_home(home_routing(), Tally { left: 1000 }), keys = 0, records = 0
  for worker, edit receiver in join.receivers {
    receiver.add_summary(join.summary)
    keys += receiver.unmatched_keys(:left).size
    if receiver.keys_of_unmatched_records(:left).has("home") { records += join.lefts[worker] }
  }

  expect join.lefts == [250, 250, 250, 250] and keys == 1 and records == 1000
}

test "with last hour's summary too, every worker refuses the second, and then every report" {
  stale = send_home(home_routing(), Tally { left: 1000, right: 1 }).summary
  var join = send_home(home_routing(), Tally { left: 1000 })
  (first, second) = each((stale, join.summary), (join.summary, stale))
  is_first_repeated = each(false, true)
  for edit receiver in join.receivers {
    receiver.add_summary(first)
    expect receiver.add_summary(second) fails _
    if is_first_repeated { receiver.add_summary(first) }

    for side in Side.all {
      expect receiver.unmatched_keys(side) fails _
      expect receiver.keys_of_unmatched_records(side) fails _
    }
  }
}
