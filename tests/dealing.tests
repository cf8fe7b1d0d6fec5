// Sends records through real Routers, for the tests that look at what the workers get.

import skewjoin { Router, Routing, Side, Summary, Tally }

pub data Record { id: Int, side: Side, key: Text }

pub data Delivery { inboxes: List<List<Record>>, summaries: List<Summary> }

// Each shard is one sender's records. The senders take turns, so that they're all active at once.
pub fn deal(routing: Routing, shards: [List<Record>]) -> Delivery {
  var routers = List.filled_by(shards.size, sender => Router.new(routing, sender))
  var inboxes = List.filled(routing.workers, List<Record>())
  for turn in 0..(shards.map(shard => shard.size).max() else 0) {
    for sender, shard in shards {
      record = shard.get(turn) else continue
      for worker in routers[sender].route(record.side, record.key) { inboxes[worker].push(record) }
    }
  }

  var summaries = List<Summary>()
  for router in take routers { summaries.push(router.finish()) }
  Delivery { inboxes, summaries }
}

// Returns this many records of a key on each side, numbered from `first_id`.
pub fn records_with(key: Str, count: Tally, first_id: Int = 0) -> List<Record> {
  List.filled_by(count.left + count.right, at => {
    Record { id: first_id + at, side: if at < count.left { :left } else { :right }, key }
  })
}

pub fn tally(records: [Record]) -> Tally {
  Tally {
    left: records.count(record => record.side == :left),
    right: records.count(record => record.side == :right),
  }
}
