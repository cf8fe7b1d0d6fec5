// Runs whole joins as a user would, and compares them with a nested loop.

import sim
import tasks
import skewjoin {
  Assignment, Counts, Receiver, Router, Routing, SendersUnfinished, Side, Tally, UnknownSender,
  plan,
}
import ../helpers { FewSenders, KeyNumber, Workers, counts_of, least_limit_for, numbered_counts }
import ./dealing { Record, deal, records_with, tally }

type Few = Int where 0 <= it <= 5

// Each row is a key, and how many more records it has on the left and on the right.
type Rows = List<(KeyNumber, Few, Few)>

fn records_of(rows: Rows) -> List<Record> {
  var records = List<Record>()
  for (number, left, right) in rows.first_items(40) {
    records.append(records_with("key {number}", Tally { left, right }, records.size))
  }

  records
}

fn exact_counts(records: [Record]) -> Counts {
  var counts = Counts.new()
  for record in records { counts.add(record.side, record.key) }
  counts
}

// Gives each sender in turn the next record.
fn even_shards(records: [Record], senders: FewSenders) -> List<List<Record>> {
  List.filled_by(senders, sender => records.filter(record => record.id % senders == sender))
}

// Gives each sender its share of the key "hot".
fn hot_shards(shares: [Tally]) -> List<List<Record>> {
  var shards = List<List<Record>>()
  for share in shares {
    shards.push(records_with("hot", share, shards.sum(shard => shard.size)))
  }

  shards
}

// What a worker really has to do with these records.
fn assignment_of(inbox: [Record], copy_cost: Int) -> Assignment {
  pairs = nested_loop_join(inbox).size
  Assignment { received: tally(inbox), pairs, load: pairs + inbox.size * (1 + copy_cost) }
}

fn nested_loop_join(records: [Record]) -> List<(Int, Int)> {
  var pairs = List<(Int, Int)>()
  for a in records.filter(record => record.side == :left) {
    for b in records {
      if b.side == :right and a.key == b.key { pairs.push((a.id, b.id)) }
    }
  }

  pairs
}

test "every pair meets once, whether the counts are right, wrong or missing" (
  rows: Rows,
  guesses: List<(KeyNumber, u8, u8)>?,
  workers: Workers,
  senders: FewSenders,
  copy_cost: Few,
  seed: u64,
) {
  records = records_of(rows)
  counts = guesses.map(guess => numbered_counts(guess)) else exact_counts(records)
  routing = plan(counts, workers, copy_cost, seed: seed).routing
  inboxes = deal(routing, even_shards(records, senders)).inboxes
  expect inboxes.flat_map(inbox => nested_loop_join(inbox)).sorted() == nested_loop_join(records)
}

test "with exact counts and one sender, the forecast is what happens" (
  rows: Rows,
  workers: Workers,
  copy_cost: Few,
  threshold: u8?,
) {
  records = records_of(rows)
  made = plan(
    exact_counts(records),
    workers,
    copy_cost,
    heavy_threshold: threshold.map(given => Int(given)),
  )
  inboxes = deal(made.routing, [records]).inboxes
  expect made.forecast.workers == inboxes.map(inbox => assignment_of(inbox, copy_cost))

  (delivered, sent) = (tally(inboxes.flat_map(inbox => inbox)), tally(records))
  expect made.forecast.copies
    == Tally { left: delivered.left - sent.left, right: delivered.right - sent.right }

  unplanned = deal(plan(Counts.new(), workers, copy_cost).routing, [records]).inboxes
  expect unplanned.map(inbox => assignment_of(inbox, copy_cost).load).max()
    == made.peak_load_if_hashed
}

test "when a key that's left over is cut, every pair meets once and the loads are as forecast" {
  var records = List<Record>()
  for number in 0..9 {
    records.append(records_with("key {number}", Tally { left: 100, right: 100 }, records.size))
  }

  made = plan(exact_counts(records), 8, 100)
  inboxes = deal(made.routing, [records]).inboxes
  pairs = inboxes.flat_map(inbox => nested_loop_join(inbox))
  expect pairs.size == 90_000 and pairs.sorted() == nested_loop_join(records)

  loads = inboxes.map(inbox => assignment_of(inbox, 100).load)
  expect loads == made.forecast.workers.map(worker => worker.load)
  expect loads.all(load => load <= 40_976)
}

test "each sender deals each side of each key in rotation, from its own starting place" {
  routing = plan(counts_of([("a", 900, 900), ("b", 900, 900)]), 12, 1).routing

  // Where the first senders start, for each number of rows or columns.
  starts = Map<Int, List<Int>>.of_pairs([(2, [0, 1]), (3, [0, 2, 1]), (4, [0, 2, 1, 3])])
  sender = each(0..=7)
  var router = Router.new(routing, sender)
  for dealt in 0..7 {
    for key in ["a", "b"] {
      grid = routing.grids[key]
      expect grid.rows() > 1 and grid.columns() > 1
      for side in Side.all {
        parts = if side is :left { grid.rows() } else { grid.columns() }
        turn = starts[parts][sender % parts] + dealt
        expect router.route(side, key) == routing.route(side, key, turn)
      }
    }
  }
}

test "with several senders, a tile is off by at most a record on each side for each sender" (
  shares: List<(u8, u8)>,
  workers: Workers,
  copy_cost: Few,
) {
  // Each sender has its own number of records on each side, and there's one key.
  senders = shares.first_items(6).map(((left, right)) => Tally { left, right })
  shards = hot_shards(senders)
  made = plan(counts_of(senders.map(share => ("hot", share.left, share.right))), workers, copy_cost)

  inboxes = deal(made.routing, shards).inboxes
  for side in Side.all {
    predicted = made.forecast.workers.map(worker => worker.received.on(side))
    received = inboxes.map(inbox => tally(inbox).on(side))
    for worker in 0..workers {
      expect (received[worker] - predicted[worker]).abs() <= senders.size
    }

    // The copies don't depend on who sends what.
    expect received.sum() == predicted.sum()
  }
}

test "senders with one record each still spread a heavy key" {
  routing = plan(counts_of([("hot", 8, 0)]), 4, 0).routing
  inboxes = deal(routing, hot_shards(List.filled(8, Tally { left: 1 }))).inboxes
  expect inboxes.map(inbox => inbox.size) == [2, 2, 2, 2]
}

test "a hundred senders share a heavy key among a thousand workers" {
  made = plan(counts_of([("hot", 10_000, 0)]), 1000, 10)
  expect made.forecast.workers.all(worker => worker.received.left == 10)

  inboxes = deal(made.routing, hot_shards(List.filled(100, Tally { left: 100 }))).inboxes
  received = inboxes.map(inbox => inbox.size)
  expect (received.max() else 0) <= 13
  expect (received.min() else 0) >= 7
}

type Many = Int where 1 <= it <= 120
type Share = Int where 0 <= it <= 30

test "however many senders have equal shares, a tile is off by at most 3 records on each side" (
  workers: Many,
  senders: Many,
  left_share: Share,
  right_share: Share,
  copy_cost: Few,
) {
  shares = Tally { left: left_share, right: right_share }
  counts = counts_of([("hot", senders * left_share, senders * right_share)])
  made = plan(counts, workers, copy_cost)
  inboxes = deal(made.routing, hot_shards(List.filled(senders, shares))).inboxes
  for side in Side.all {
    received = inboxes.map(inbox => tally(inbox).on(side))
    for worker, predicted in made.forecast.workers {
      expect (received[worker] - predicted.received.on(side)).abs() <= 3
    }
  }
}

// Checks that the workers report each unmatched key and record once between them, and no others.
fn expect_unmatched_once(routing: Routing, records: [Record], senders: FewSenders) {
  delivery = deal(routing, even_shards(records, senders))
  var keys = List<(Side, List<u8>)>(), ids = List<Int>()
  for worker, inbox in delivery.inboxes {
    var receiver = Receiver.new(routing, worker, senders)
    for record in inbox { receiver.add_record(record.side, record.key) }
    for summary in delivery.summaries { receiver.add_summary(summary) }

    for side in Side.all {
      for key in receiver.unmatched_keys(side) { keys.push((side, key)) }

      reported = receiver.keys_of_unmatched_records(side)
      for record in inbox {
        if record.side == side and reported.has(record.key) { ids.push(record.id) }
      }
    }
  }

  alone = records.filter(a => not records.any(b => b.key == a.key and b.side != a.side))
  expect ids.sorted() == alone.map(record => record.id)

  alone_keys = Set.of(alone.map(record => (record.side, copy record.key.bytes)))
  expect Set.of(keys) == alone_keys and keys.size == alone_keys.size
}

test "what's unmatched is reported once, whether the counts are right, wrong or missing" (
  rows: Rows,
  guesses: List<(KeyNumber, u8, u8)>?,
  workers: Workers,
  senders: FewSenders,
) {
  records = records_of(rows)
  counts = guesses.map(guess => numbered_counts(guess)) else exact_counts(records)
  expect_unmatched_once(plan(counts, workers, 1).routing, records, senders)
}

test "a key that was tiled for both sides is reported right when it has few records, or none" {
  routing = plan(counts_of([("key 0", 1000, 1000)]), 9, 1).routing
  expect routing.grids.get("key 0")?.rows() == 3
  expect_unmatched_once(routing, records_of([(0, each(0..=5), each(0..=5))]), each(1..=3))
}

test "nothing is called unmatched until every sender has finished" {
  routing = plan(Counts.new(), 1, 0).routing
  var receiver = Receiver.new(routing, 0, senders: 2)
  receiver.add_record(:left, "a")
  expect receiver.unmatched_keys(:left) fails SendersUnfinished { count: 2 }

  first = Router.new(routing, 0).finish()
  receiver.add_summary(first)
  receiver.add_summary(first)
  expect receiver.add_summary(Router.new(routing, 2).finish()) fails UnknownSender { sender: 2 }
  expect receiver.unmatched_keys(:left) fails SendersUnfinished { count: 1 }
  expect receiver.keys_of_unmatched_records(:left) fails SendersUnfinished { count: 1 }

  receiver.add_summary(Router.new(routing, 1).finish())
  expect receiver.unmatched_keys(:left) == [copy "a".bytes]
}

test "a Receiver with no senders refuses a record, and so never calls a matched key unmatched" {
  routing = plan(counts_of([("hot", 1000, 1000)]), 4, 1).routing

  // Without a Router, a left record is sent to worker 0, and its partner to other workers.
  expect routing.route(:left, "hot", 0).has(0) and not routing.route(:right, "hot", 1).has(0)

  sim.allow_panics(1)
  expect tasks.isolated(() => {
    var receiver = Receiver.new(routing, 0, senders: 0)
    receiver.add_record(:left, "hot")
    receiver.unmatched_keys(:left)
  }) fails tasks.StopReport { reason: :panic, .. }

  // A join with no senders and no records is fine.
  expect Receiver.new(routing, 0, senders: 0).unmatched_keys(:left).is_empty()
}

// Checks that there are this many pairs of the key "hot", and that none is found twice.
fn expect_hot_pairs(inboxes: [List<Record>], pairs: Int) {
  records = inboxes.flat_map(inbox => inbox).filter(record => record.key == "hot")
  ids = Set.of(records.map(record => record.id)).size
  var has_met = List.filled(ids * ids, false), found = 0
  for inbox in inboxes {
    for (left, right) in nested_loop_join(inbox) {
      expect not replace(edit has_met[left * ids + right], true)
      found += 1
    }
  }

  expect found == pairs
}

test "ten senders with uneven shares keep within the limit, and every pair meets once" {
  made = plan(counts_of([("hot", 1000, 1000)]), 4, 2, record_limit: 1020, senders: 10)
  shares = List.filled(9, Tally { left: 3, right: 3 }) + [Tally { left: 973, right: 973 }]
  inboxes = deal(made.routing, hot_shards(shares)).inboxes
  expect inboxes.all(inbox => inbox.size <= 1020)
  expect_hot_pairs(inboxes, 1_000_000)
}

test "if the counts are wrong, a worker gets more than the limit, and no record is dropped" {
  routing = plan(counts_of([("hot", 1000, 1000)]), 4, 2, record_limit: 1000).routing
  hot = records_with("hot", Tally { left: 1500, right: 1000 })
  records = hot + records_with("new", Tally { left: 5 }, first_id: hot.size)

  inboxes = deal(routing, [records]).inboxes
  expect inboxes.any(inbox => inbox.size > 1000)
  expect_hot_pairs(inboxes, 1_500_000)
  expect_unmatched_once(routing, records, 1)
}

test "under the least limit or one just above, the whole join is right and keeps within it" (
  rows: Rows,
  workers: Workers,
  senders: FewSenders,
  copy_cost: Few,
  extra: Few,
) {
  records = records_of(rows)
  counts = exact_counts(records)
  least = least_limit_for(counts, workers, copy_cost, senders: senders)
  limit = (least else 0) + extra
  made = plan(counts, workers, copy_cost, record_limit: limit, senders: senders)

  inboxes = deal(made.routing, even_shards(records, senders)).inboxes
  expect inboxes.all(inbox => inbox.size <= made.need <= limit)
  expect inboxes.flat_map(inbox => nested_loop_join(inbox)).sorted() == nested_loop_join(records)
  expect_unmatched_once(made.routing, records, senders)

  from_one_sender = deal(made.routing, [records]).inboxes
  expect made.forecast.workers == from_one_sender.map(inbox => assignment_of(inbox, copy_cost))
}

test "under a kept routing, the workers get the new forecast's records, and every pair meets once" {
  earlier = plan(counts_of([("hot", 1000, 1000)]), 4, 2).routing
  kept = plan(counts_of([("hot", 4000, 250)]), 4, 2, earlier_routing: earlier)
  expect kept.kept_earlier_routing

  inboxes = deal(kept.routing, hot_shards([Tally { left: 4000, right: 250 }])).inboxes
  expect inboxes.map(inbox => tally(inbox)) == List.filled(4, Tally { left: 2000, right: 125 })
  expect inboxes.map(inbox => tally(inbox)) == kept.forecast.workers.map(worker => worker.received)
  expect_hot_pairs(inboxes, 1_000_000)
}
