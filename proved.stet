// Laws about several workers at once. This file is only here for its proofs. Its functions carry
// out a join as README.md says to, with real Routers and Receivers.

part proofs/proved

import ./counts { Counts, Side }
import ./forecast {
  Assignment, KeyCount, arrivals, routed_copies, load_if_hashed, no_grids_is_hashing, pairs_of,
  routed_load,
}
import ./join { Plan }
import ./keeping { is_reusable, should_keep }
import ./need { no_grids_needs_hashed_records, records_if_hashed, spare_for, worker_need }
import ./receiver { Receiver }
import ./refusals { PlanError }
import ./rotation { deliveries_are_even, has_key, period }
import ./router { Router, Summary, first_turns }
import ./routing { Routing }
import ./skewjoin
import ./threshold { is_kept_threshold, is_lowered_for_floods }

pub data Record { side: Side, key: List<u8> }

data Delivery { inbox: List<Record>, summary: Summary }

// Routes one sender's records, and returns what one worker gets from it.
fn send(routing: Routing, sender: Size, records: [Record], worker: Int) -> Delivery {
  claim result.summary.sender == sender
  claim every record: Record {
    result.summary.keys(record.side).has(record.key)
      == (records.has(record) and routing.is_cut(record.key))
  }

  claim every record in result.inbox { records.has(record) }
  claim every record in records {
    if not routing.is_cut(record.key) {
      result.inbox.has(record) == (worker == routing.meeting_place(record.key, 0, 0))
    }
  }

  claim is_dealt(result.inbox, routing, sender, records, worker)

  var router = Router.new(routing, sender), inbox = List<Record>()
  for at, next in records {
    invariant identical(router.routing, routing) and router.sender == sender
    invariant every record: Record {
      router.dealt_count(record.side, record.key)
        == if routing.is_cut(record.key) { records[..at].count_of(record) } else { 0 }
    }

    invariant is_dealt(inbox, routing, sender, records[..at], worker)
    invariant every record in inbox { records[..at].has(record) }
    invariant every record in records[..at] {
      if not routing.is_cut(record.key) {
        inbox.has(record) == (worker == routing.meeting_place(record.key, 0, 0))
      }
    }

    if router.route(next.side, next.key).has(worker) { inbox.push(next) }
  }

  Delivery { inbox, summary: router.finish() }
}

// Whether the inbox is the worker's share of this sender's records.
spec fn is_dealt(
  inbox: [Record],
  routing: Routing,
  sender: Size,
  records: [Record],
  worker: Int,
) -> Bool {
  every record: Record {
    first = first_turns(routing, sender, record.key).on(record.side)
    inbox.count_of(record) == routing.deliveries(
      record.side,
      record.key,
      first,
      first + records.count_of(record),
      worker,
    )
  }
}

spec fn was_sent(shards: [List<Record>], record: Record) -> Bool {
  any records in shards { records.has(record) }
}

spec fn is_unmatched(shards: [List<Record>], record: Record) -> Bool {
  was_sent(shards, record) and not was_sent(shards, Record { ..record, side: record.side.other() })
}

// Returns one worker's Receiver at the end of a join. Each shard is one sender's records.
fn receive(routing: Routing, shards: [List<Record>], worker: Int) -> Receiver {
  require 0 <= worker < routing.workers

  claim succeeds
  claim if succeeds {
    identical(result.routing, routing) and result.worker == worker and result.can_report()
  }

  claim if succeeds {
    every record: Record {
      if routing.is_cut(record.key) or worker == routing.meeting_place(record.key, 0, 0) {
        result.has_seen(record.side, record.key) == was_sent(shards, record)
      }
    }
  }

  var receiver = Receiver.new(routing, worker, senders: shards.size)
  for sender, records in shards {
    invariant every other: Int {
      receiver.has_summary(other) == (0 <= other < sender) and not receiver.has_conflict(other)
    }

    invariant every record: Record {
      if routing.is_cut(record.key) or worker == routing.meeting_place(record.key, 0, 0) {
        receiver.has_seen(record.side, record.key) == was_sent(shards[..sender], record)
      }
    }

    delivery = send(routing, sender, records, worker)
    spec before = receiver
    for at, arrived in delivery.inbox {
      invariant every record: Record {
        receiver.has_seen(record.side, record.key)
          == (before.has_seen(record.side, record.key) or delivery.inbox[..at].has(record))
      }

      receiver.add_record(arrived.side, arrived.key)
    }

    receiver.add_summary(delivery.summary)
  }

  receiver
}

// Runs a whole join, and returns how often the workers list the record's key as unmatched.
pub fn key_reports(routing: Routing, shards: [List<Record>], record: Record) -> Int {
  claim succeeds and result == Int(is_unmatched(shards, record))

  spec place = routing.meeting_place(record.key, 0, 0)
  var reports = 0
  for worker in 0..routing.workers {
    invariant reports == Int(place < worker and is_unmatched(shards, record))

    reports += receive(routing, shards, worker)
      .unmatched_keys(record.side)
      .count(key => key == record.key)
  }

  reports
}

// Runs a whole join, and returns how many of the record's workers are told to report it.
pub fn record_reports(routing: Routing, shards: [List<Record>], record: Record, turn: Int) -> Int {
  claim succeeds and result == Int(is_unmatched(shards, record))

  spec place = match record.side {
    :left => routing.meeting_place(record.key, turn, 0)
    :right => routing.meeting_place(record.key, 0, turn)
  }

  var reports = 0
  holders = routing.route(record.side, record.key, turn)
  for at, worker in holders {
    invariant reports == Int(holders[..at].has(place) and is_unmatched(shards, record))

    reports += Int(
      receive(routing, shards, worker).keys_of_unmatched_records(record.side).has(record.key)
    )
  }

  reports
}

// Returns whether both workers list the key as unmatched.
pub fn both_report_key(a: Receiver, b: Receiver, side: Side, key: List<u8>) -> Bool {
  claim if succeeds and identical(a.routing, b.routing) and result { a.worker == b.worker }

  a.unmatched_keys(side).has(key) and b.unmatched_keys(side).has(key)
}

// Returns whether both workers are sent the record with this turn, and are told to report it.
pub fn both_report_record(a: Receiver, b: Receiver, side: Side, key: List<u8>, turn: Int) -> Bool {
  claim if succeeds and identical(a.routing, b.routing) and result { a.worker == b.worker }

  // Naming the one place where the record can be reported lets the prover compare both with it.
  spec place = match side {
    :left => a.routing.meeting_place(key, turn, 0)
    :right => a.routing.meeting_place(key, 0, turn)
  }

  route = a.routing.route(side, key, turn)
  prove every worker in route {
    if a.routing.route(side.other(), key, 0).has(worker) { worker == place }
  }

  route.has(a.worker)
    and a.keys_of_unmatched_records(side).has(key)
    and route.has(b.worker)
    and b.keys_of_unmatched_records(side).has(key)
}

pub type Message = record(Record) | summary(Summary)

spec fn has_summary_from(messages: [Message], sender: Int) -> Bool {
  any message in messages { message is :summary(summary) and summary.sender == sender }
}

spec fn has_conflict_from(messages: [Message], sender: Int) -> Bool {
  any one in messages {
    any other in messages {
      one is :summary(a)
        and other is :summary(b)
        and a.sender == sender
        and b.sender == sender
        and not a.has_same_keys(b)
    }
  }
}

// Whether the Receiver knows which of its senders have finished, and whose summaries differ.
spec fn knows_senders(receiver: Receiver, messages: [Message]) -> Bool {
  every sender: Int {
    is_known = sender < receiver.senders
    receiver.has_summary(sender) == (is_known and has_summary_from(messages, sender))
      and receiver.has_conflict(sender) == (is_known and has_conflict_from(messages, sender))
  }
}

// Returns a worker's Receiver after any messages, from this join or another. It carries on after a
// summary is refused, as a careless caller might.
fn receive_any(routing: Routing, worker: Int, senders: Size, messages: [Message]) -> Receiver {
  require 0 <= worker < routing.workers

  claim result.senders == senders and knows_senders(result, messages)

  var receiver = Receiver.new(routing, worker, senders)
  for at, message in messages {
    invariant receiver.senders == senders and knows_senders(receiver, messages[..at])
    invariant every sender: Int {
      if receiver.first_summary(sender) is some(first) {
        first.sender == sender and messages[..at].has(:summary(first))
      }
    }

    match message {
      :record(record) => receiver.add_record(record.side, record.key)
      :summary(summary) => receiver.add_summary(summary) catch _ {}
    }
  }

  receiver
}

// Returns whether a worker that's given these messages reports its keys, and its records.
pub fn gives_reports(
  routing: Routing,
  worker: Int,
  senders: Size,
  messages: [Message],
  side: Side,
) -> (Bool, Bool) {
  require 0 <= worker < routing.workers

  spec has_one_from_each = every sender in 0..senders {
    has_summary_from(messages, sender) and not has_conflict_from(messages, sender)
  }

  claim result.0 == has_one_from_each and result.1 == has_one_from_each

  receiver = receive_any(routing, worker, senders, messages)
  var gives_keys = true, gives_records = true
  _ = receiver.unmatched_keys(side) catch _ { gives_keys = false }
  _ = receiver.keys_of_unmatched_records(side) catch _ { gives_records = false }
  (gives_keys, gives_records)
}

spec fn are_exact(counts: Counts, records: [Record]) -> Bool {
  opaque
  every record: Record {
    counts.of(record.key).on(record.side) == records.count_of(record)
  }
}

// What a nested loop would find.
spec fn pairs_in(inbox: [Record]) -> Int {
  inbox.sum(a => if a.side is :left {
    inbox.count_of(Record { side: :right, key: a.key })
  } else {
    0
  })
}

spec fn load_of(inbox: [Record], copy_cost: Int) -> Int {
  pairs_in(inbox) + inbox.size * (1 + copy_cost)
}

spec fn is_peak(peak: Int, inboxes: [List<Record>], copy_cost: Int) -> Bool {
  (every inbox in inboxes { load_of(inbox, copy_cost) <= peak })
    and any inbox in inboxes { load_of(inbox, copy_cost) == peak }
}

// `fan_out` is the size of a record's route at any turn, so this doesn't depend on the senders.
spec fn copies_made(routing: Routing, records: [Record], side: Side) -> Int {
  records.sum(record => if record.side == side { routing.fan_out(side, record.key) - 1 } else { 0 })
}

// Returns what each worker gets when sender 0 has all of the records.
fn send_to_all(routing: Routing, records: [Record]) -> List<List<Record>> {
  claim result.size == routing.workers
  claim every worker, inbox in result { is_dealt(inbox, routing, 0, records, worker) }

  List.filled_by(routing.workers, worker => send(routing, 0, records, worker).inbox)
}

pub data Outcome { plan: Plan, inboxes: List<List<Record>>, hashed_inboxes: List<List<Record>> }

// Plans a join and sends its records. Then it sends them again with no grids, for comparison.
pub fn plan_and_send(
  counts: Counts,
  records: [Record],
  workers: Int,
  copy_cost: Int,
  heavy_threshold: Int?,
  seed: u64,
  record_limit: Int?,
  senders: Int,
  earlier_routing: Routing?,
) -> Outcome {
  proved require are_exact(counts, records)

  // Each worker gets the records, pairs and load that were predicted.
  claim if succeeds { result.plan.forecast.workers.size == result.inboxes.size }
  claim if succeeds {
    every worker, predicted in result.plan.forecast.workers {
      inbox = result.inboxes[worker]
      predicted.received.left == inbox.count(record => record.side is :left)
        and predicted.received.right == inbox.count(record => record.side is :right)
        and predicted.pairs == pairs_in(inbox)
        and predicted.load == load_of(inbox, copy_cost)
    }
  }

  claim if succeeds {
    result.plan.forecast.copies.left == copies_made(result.plan.routing, records, :left)
      and result.plan.forecast.copies.right == copies_made(result.plan.routing, records, :right)
  }

  claim if succeeds {
    is_peak(result.plan.peak_load_if_hashed, result.hashed_inboxes, copy_cost)
  }

  claim if succeeds {
    is_peak(result.plan.forecast.peak_load(), result.inboxes, copy_cost)
  }

  // No worker is busier than plain hashing would have made the busiest, unless hashing doesn't fit.
  claim if succeeds
      and (every inbox in result.hashed_inboxes { inbox.size <= (record_limit else inbox.size) }) {
    every inbox in result.inboxes { load_of(inbox, copy_cost) <= result.plan.peak_load_if_hashed }
  }

  plan = skewjoin.plan(
    counts, workers, copy_cost, heavy_threshold, seed, record_limit, senders, earlier_routing,
  )

  // The forecast adds up its copies by key, and the claim by record.
  proof copies_by_key(plan.routing, counts, records, :left)

  // The same goes for the right side.
  proof copies_by_key(plan.routing, counts, records, :right)

  hashed = Routing.of(workers, seed, Map()) else panic("a routing with no grids is valid")
  inboxes = send_to_all(plan.routing, records)
  hashed_inboxes = send_to_all(hashed, records)

  proof inboxes_by_key(inboxes, plan.routing, counts, records, copy_cost)
  proof inboxes_by_key(hashed_inboxes, hashed, counts, records, copy_cost)
  proof no_grids_is_hashing(hashed, counts.tallies.entry_list(), copy_cost)
  prove every worker, inbox in hashed_inboxes {
    load_of(inbox, copy_cost)
      == load_if_hashed(counts.tallies.entry_list(), workers, seed, copy_cost, worker)
  }

  proof no_grids_needs_hashed_records(hashed, counts.tallies.entry_list(), 1)
  prove every worker, inbox in hashed_inboxes {
    inbox.size == records_if_hashed(counts.tallies.entry_list(), workers, seed, worker)
  }

  Outcome { plan, inboxes, hashed_inboxes }
}

// Returns how many records with this one's key and side the worker gets from all of the senders.
pub fn received_from_all(
  routing: Routing,
  shards: [List<Record>],
  record: Record,
  worker: Int,
) -> Int {
  spec total = shards.sum(records => records.count_of(record))

  // This is the number that a forecast from exact counts uses.
  spec predicted = routing.deliveries(record.side, record.key, 0, total, worker)

  claim predicted - shards.size <= result <= predicted + shards.size

  spec parts = period(routing, record.side, record.key)
  spec is_shared = has_key(routing, record.key, worker)
  var received = 0
  for sender, records in shards {
    invariant {
      shared = if is_shared { shards[..sender].sum(done => done.count_of(record)) } else { 0 }
      -sender * (parts - 1) <= received * parts - shared <= sender * (parts - 1)
    }

    spec first = first_turns(routing, sender, record.key).on(record.side)
    proof deliveries_are_even(
      routing,
      record.side,
      record.key,
      first,
      first + records.count_of(record),
      worker,
    )
    received += send(routing, sender, records, worker).inbox.count(arrived => arrived == record)
  }

  proof deliveries_are_even(routing, record.side, record.key, 0, total, worker)
  received
}

// Everything that a plan is made from, apart from the limit and the earlier routing.
pub data Settings {
  counts: Counts,
  workers: Int,
  copy_cost: Int,
  heavy_threshold: Int?,
  seed: u64,
  senders: Int,
}

pub type Answer = planned(Plan) | too_low(Int)

fn Settings.answer(self, limit: Int?, earlier_routing: Routing? = none) -> Answer {
  made = skewjoin.plan(
    @counts, @workers, @copy_cost, @heavy_threshold, @seed, limit, @senders, earlier_routing,
  ) catch :limit_too_low(least) {
    return :too_low(least)
  }

  :planned(made)
}

// Once one limit has been refused, the answer to any other is known.
pub fn try_two_limits(
  settings: Settings,
  earlier_routing: Routing?,
  first: Int,
  second: Int,
) -> (Answer, Answer) {
  claim if succeeds and result.0 is :too_low(least) {
    first < least
      and if second < least {
        result.1 is :too_low(again) and again == least
      } else {
        result.1 is :planned(_)
      }
  }

  (settings.answer(first, earlier_routing), settings.answer(second, earlier_routing))
}

// How a plan with a limit, or its refusal, compares with the plan without one.
pub fn plan_without_and_with(settings: Settings, limit: Int) -> (Answer, Answer) {
  spec tallies = settings.counts.tallies

  claim if succeeds and result.0 is :planned(unlimited) and unlimited.need <= limit {
    result.1 is :planned(limited) and identical(limited, unlimited)
  }

  claim if succeeds
      and result.0 is :planned(unlimited)
      and result.1 is :planned(limited)
      and unlimited.need > limit
      and settings.heavy_threshold is none {
    is_lowered_for_floods(
      limited.heavy_threshold,
      unlimited.heavy_threshold,
      tallies.values(),
      settings.workers,
      settings.copy_cost,
    )
      or (limited.heavy_threshold == 1 and any worker in 0..settings.workers {
        limit < records_if_hashed(tallies.entry_list(), settings.workers, settings.seed, worker)
      })
  }

  claim if succeeds and result.0 is :planned(unlimited) and result.1 is :too_low(least) {
    least <= unlimited.need and any worker in 0..settings.workers {
      least <= records_if_hashed(tallies.entry_list(), settings.workers, settings.seed, worker)
    }
  }

  (settings.answer(none), settings.answer(limit))
}

// A threshold that the caller never chose doesn't get a limit refused: a threshold of 1, which
// makes every key with a record heavy, would do no better.
pub fn plan_by_default_and_finely(settings: Settings, limit: Int) -> (Answer, Answer) {
  require settings.heavy_threshold is none

  claim if succeeds and result.0 is :too_low(least) {
    result.1 is :too_low(fine_least) and least <= fine_least
  }

  (settings.answer(limit), Settings { ..settings, heavy_threshold: 1 }.answer(limit))
}

pub type Reply = planned(Plan) | refused(PlanError)

fn Settings.reply(self, limit: Int?, earlier_routing: Routing?) -> Reply {
  made = skewjoin.plan(
    @counts, @workers, @copy_cost, @heavy_threshold, @seed, limit, @senders, earlier_routing,
  ) catch problem {
    return :refused(problem)
  }

  :planned(made)
}

// How a plan with an earlier routing, or its refusal, compares with the fresh one.
pub fn plan_fresh_and_again(settings: Settings, limit: Int?, earlier: Routing) -> (Reply, Reply) {
  claim if result.0 is :refused(problem) and problem is not :limit_too_low(_) {
    result.1 is :refused(again) and again == problem
  }

  claim if result.0 is :planned(fresh) {
    not fresh.kept_earlier_routing
      and result.1 is :planned(again)
      and if again.kept_earlier_routing {
        identical(again.routing, earlier)
          and is_kept_threshold(
            again.heavy_threshold, fresh.heavy_threshold, earlier, settings.counts,
            settings.copy_cost,
          )
          and again.peak_load_if_hashed == fresh.peak_load_if_hashed
      } else {
        identical(again, fresh)
      }
  }

  claim if result.0 is :planned(fresh)
      and result.1 is :planned(again)
      and again.kept_earlier_routing {
    again.forecast.peak_load() * 100 <= fresh.forecast.peak_load() * 103
  }

  claim if result.0 is :planned(fresh) and result.1 is :planned(again) {
    again.kept_earlier_routing == should_keep(
      earlier, fresh, settings.counts, settings.copy_cost, settings.heavy_threshold, limit,
      settings.senders,
    )
  }

  (settings.reply(limit, none), settings.reply(limit, earlier))
}

// What an earlier routing does for a limit that's too low for any fresh plan.
pub fn refuse_fresh_and_try_earlier(
  settings: Settings,
  limit: Int,
  earlier: Routing,
) -> (Answer, Answer) {
  spec counts = settings.counts
  spec keys = counts.tallies.entry_list()
  spec threshold = settings.heavy_threshold else 1
  spec can_reuse =
    is_reusable(earlier, counts, settings.workers, settings.copy_cost, threshold, settings.seed)

  claim if succeeds and result.0 is :too_low(_) and result.1 is :planned(kept) {
    can_reuse and kept.kept_earlier_routing and kept.heavy_threshold == threshold
  }

  // The least limit is the lower of the fresh one and a reusable routing's need. So one that fits
  // is never refused.
  claim if succeeds and result.0 is :too_low(fresh_least) and result.1 is :too_low(least) {
    fits_least = every worker in 0..earlier.workers {
      worker_need(earlier, keys, settings.senders, worker) <= least
    }

    fits_less = every worker in 0..earlier.workers {
      worker_need(earlier, keys, settings.senders, worker) < least
    }

    limit < least <= fresh_least
      and (least == fresh_least or (can_reuse and fits_least))
      and not (can_reuse and fits_less)
  }

  (settings.answer(limit), settings.answer(limit, earlier))
}

spec fn total_sent(shards: [List<Record>], record: Record) -> Int {
  shards.sum(records => records.count_of(record))
}

// Returns all that one worker gets from all of the senders.
fn gather(routing: Routing, shards: [List<Record>], worker: Int) -> List<Record> {
  claim every record: Record {
    is_near_share(
      result.count_of(record),
      routing,
      record,
      worker,
      shards.size,
      total_sent(shards, record),
    )
  }

  var inbox = List<Record>()
  for sender, records in shards {
    invariant every record: Record {
      is_near_share(
        inbox.count_of(record),
        routing,
        record,
        worker,
        sender,
        total_sent(shards[..sender], record),
      )
    }

    more = send(routing, sender, records, worker).inbox
    prove every record: Record {
      is_near_share(
        inbox.count_of(record) + more.count_of(record),
        routing,
        record,
        worker,
        sender + 1,
        total_sent(shards[..sender], record) + records.count_of(record),
      )
    } by {
      one_more_sender(
        inbox.count_of(record),
        routing,
        record,
        worker,
        sender,
        total_sent(shards[..sender], record),
        first_turns(routing, sender, record.key).on(record.side),
        records.count_of(record),
      )
    }

    inbox.append(more)
  }

  inbox
}

spec fn are_exact_in_all(counts: Counts, shards: [List<Record>]) -> Bool {
  every record: Record {
    counts.of(record.key).on(record.side) == total_sent(shards, record)
  }
}

// Plans a join for as many senders as there are shards, and returns what one worker is sent.
pub fn plan_and_gather(
  settings: Settings,
  limit: Int?,
  earlier_routing: Routing?,
  shards: [List<Record>],
  worker: Int,
) -> (Plan, List<Record>) {
  require settings.senders == shards.size, 0 <= worker < settings.workers
  proved require are_exact_in_all(settings.counts, shards)

  claim if succeeds { result.1.size <= result.0.need }
  claim if succeeds and limit is some(most) { result.1.size <= most }

  Settings { counts, workers, copy_cost, heavy_threshold, seed, senders } = settings
  plan = skewjoin.plan(
    counts, workers, copy_cost, heavy_threshold, seed, limit, senders, earlier_routing,
  )
  inbox = gather(plan.routing, shards, worker)
  proof inbox_is_within_need(inbox, plan.routing, counts, shards, worker)
  (plan, inbox)
}
