// Laws about several workers at once. This file is only here for its proofs. Its functions carry
// out a join as README.md says to, with real Routers and Receivers.

import ./counts { Side }
import ./receiver { Receiver }
import ./router { Router, Summary }
import ./routing { Routing }

pub data Record { side: Side, key: List<u8> }

data Delivery { inbox: List<Record>, summary: Summary }

// Routes one sender's records, and returns what one worker gets from it.
fn send(routing: Routing, sender: Size, records: [Record], worker: Int) -> Delivery {
  claim result.summary.sender == sender
  claim every record: Record {
    result.summary.keys(record.side).has(record.key)
      == (records.has(record) and routing.is_cut(record.key))
  }

  claim every record in result.inbox { records.has(record) }
  claim every record in records {
    if not routing.is_cut(record.key) {
      result.inbox.has(record) == (worker == routing.meeting_place(record.key, 0, 0))
    }
  }

  var router = Router.new(routing, sender), inbox = List<Record>()
  for at, next in records {
    invariant identical(router.routing, routing) and router.sender == sender
    invariant every record: Record {
      router.dealt_count(record.side, record.key)
        == if routing.is_cut(record.key) { records[..at].count_of(record) } else { 0 }
    }

    invariant every record in inbox { records[..at].has(record) }
    invariant every record in records[..at] {
      if not routing.is_cut(record.key) {
        inbox.has(record) == (worker == routing.meeting_place(record.key, 0, 0))
      }
    }

    if router.route(next.side, next.key).has(worker) { inbox.push(next) }
  }

  Delivery { inbox, summary: router.finish() }
}

spec fn was_sent(shards: [List<Record>], record: Record) -> Bool {
  any records in shards { records.has(record) }
}

spec fn is_unmatched(shards: [List<Record>], record: Record) -> Bool {
  was_sent(shards, record) and not was_sent(shards, Record { ..record, side: record.side.other() })
}

// Returns one worker's Receiver at the end of a join. Each shard is one sender's records.
fn receive(routing: Routing, shards: [List<Record>], worker: Int) -> Receiver {
  require 0 <= worker < routing.workers

  claim succeeds
  claim if succeeds {
    identical(result.routing, routing) and result.worker == worker and result.has_every_summary()
  }

  claim if succeeds {
    every record: Record {
      if routing.is_cut(record.key) or worker == routing.meeting_place(record.key, 0, 0) {
        result.has_seen(record.side, record.key) == was_sent(shards, record)
      }
    }
  }

  var receiver = Receiver.new(routing, worker, senders: shards.size)
  for sender, records in shards {
    invariant every record: Record {
      if routing.is_cut(record.key) or worker == routing.meeting_place(record.key, 0, 0) {
        receiver.has_seen(record.side, record.key) == was_sent(shards[..sender], record)
      }
    }

    delivery = send(routing, sender, records, worker)
    spec before = receiver
    for at, arrived in delivery.inbox {
      invariant every record: Record {
        receiver.has_seen(record.side, record.key)
          == (before.has_seen(record.side, record.key) or delivery.inbox[..at].has(record))
      }

      receiver.add_record(arrived.side, arrived.key)
    }

    receiver.add_summary(delivery.summary)
  }

  receiver
}

// Runs a whole join, and returns how often the workers list the record's key as unmatched.
pub fn key_reports(routing: Routing, shards: [List<Record>], record: Record) -> Int {
  claim succeeds and result == Int(is_unmatched(shards, record))

  spec place = routing.meeting_place(record.key, 0, 0)
  var reports = 0
  for worker in 0..routing.workers {
    invariant reports == Int(place < worker and is_unmatched(shards, record))

    reports += receive(routing, shards, worker)
      .unmatched_keys(record.side)
      .count(key => key == record.key)
  }

  reports
}

// Runs a whole join, and returns how many of the record's workers are told to report it.
pub fn record_reports(routing: Routing, shards: [List<Record>], record: Record, turn: Int) -> Int {
  claim succeeds and result == Int(is_unmatched(shards, record))

  spec place = match record.side {
    :left => routing.meeting_place(record.key, turn, 0)
    :right => routing.meeting_place(record.key, 0, turn)
  }

  var reports = 0
  holders = routing.route(record.side, record.key, turn)
  for at, worker in holders {
    invariant reports == Int(holders[..at].has(place) and is_unmatched(shards, record))

    reports += Int(
      receive(routing, shards, worker).keys_of_unmatched_records(record.side).has(record.key)
    )
  }

  reports
}

// Returns whether both workers list the key as unmatched.
pub fn both_report_key(a: Receiver, b: Receiver, side: Side, key: List<u8>) -> Bool {
  claim if succeeds and identical(a.routing, b.routing) and result { a.worker == b.worker }

  a.unmatched_keys(side).has(key) and b.unmatched_keys(side).has(key)
}

// Returns whether both workers are sent the record with this turn, and are told to report it.
pub fn both_report_record(a: Receiver, b: Receiver, side: Side, key: List<u8>, turn: Int) -> Bool {
  claim if succeeds and identical(a.routing, b.routing) and result { a.worker == b.worker }

  // Naming the one place where the record can be reported lets the prover compare both with it.
  spec place = match side {
    :left => a.routing.meeting_place(key, turn, 0)
    :right => a.routing.meeting_place(key, 0, turn)
  }

  route = a.routing.route(side, key, turn)
  prove every worker in route {
    if a.routing.route(side.other(), key, 0).has(worker) { worker == place }
  } by {
    cases side
  }

  route.has(a.worker)
    and a.keys_of_unmatched_records(side).has(key)
    and route.has(b.worker)
    and b.keys_of_unmatched_records(side).has(key)
}
