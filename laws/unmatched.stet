// Laws about which unmatched keys and records the workers report, and when they refuse to.

part of proved

spec fn was_sent(shards: [List<Record>], record: Record) -> Bool {
  any records in shards { records.has(record) }
}

spec fn is_unmatched(shards: [List<Record>], record: Record) -> Bool {
  was_sent(shards, record) and not was_sent(shards, Record { ..record, side: record.side.other() })
}

// Returns one worker's Receiver at the end of a join. Each shard is one sender's records.
fn receive(routing: Routing, shards: [List<Record>], worker: Int) -> Receiver {
  require 0 <= worker < routing.workers

  claim succeeds
  claim if succeeds {
    identical(result.routing, routing) and result.worker == worker and result.can_report()
  }

  claim if succeeds {
    every record: Record {
      if routing.is_cut(record.key) or worker == routing.meeting_place(record.key, 0, 0) {
        result.has_seen(record.side, record.key) == was_sent(shards, record)
      }
    }
  }

  var receiver = Receiver.new(routing, worker, senders: shards.size)
  for sender, records in shards {
    invariant every other: Int {
      receiver.has_summary(other) == (0 <= other < sender) and not receiver.has_conflict(other)
    }

    invariant every record: Record {
      if routing.is_cut(record.key) or worker == routing.meeting_place(record.key, 0, 0) {
        receiver.has_seen(record.side, record.key) == was_sent(shards[..sender], record)
      }
    }

    delivery = send(routing, sender, records, worker)
    spec before = receiver
    for at, arrived in delivery.inbox {
      invariant every record: Record {
        receiver.has_seen(record.side, record.key)
          == (before.has_seen(record.side, record.key) or delivery.inbox[..at].has(record))
      }

      receiver.add_record(arrived.side, arrived.key)
    }

    receiver.add_summary(delivery.summary)
  }

  receiver
}

// Runs a whole join, and returns how often the workers list the record's key as unmatched.
pub fn key_reports(routing: Routing, shards: [List<Record>], record: Record) -> Int {
  claim succeeds and result == Int(is_unmatched(shards, record))

  spec place = routing.meeting_place(record.key, 0, 0)
  var reports = 0
  for worker in 0..routing.workers {
    invariant reports == Int(place < worker and is_unmatched(shards, record))

    reports += receive(routing, shards, worker)
      .unmatched_keys(record.side)
      .count(key => key == record.key)
  }

  reports
}

// Runs a whole join, and returns how many of the record's workers are told to report it.
pub fn record_reports(routing: Routing, shards: [List<Record>], record: Record, turn: Int) -> Int {
  claim succeeds and result == Int(is_unmatched(shards, record))

  spec place = match record.side {
    :left => routing.meeting_place(record.key, turn, 0)
    :right => routing.meeting_place(record.key, 0, turn)
  }

  var reports = 0
  holders = routing.route(record.side, record.key, turn)
  for at, worker in holders {
    invariant reports == Int(holders[..at].has(place) and is_unmatched(shards, record))

    reports += Int(
      receive(routing, shards, worker).keys_of_unmatched_records(record.side).has(record.key)
    )
  }

  reports
}

// The two laws above are about joins in which every step was followed. These two hold for Receivers
// in any state, so even a lost record or an old summary can't get anything reported twice.

// Returns whether both workers list the key as unmatched.
pub fn both_report_key(a: Receiver, b: Receiver, side: Side, key: List<u8>) -> Bool {
  claim if succeeds and identical(a.routing, b.routing) and result { a.worker == b.worker }

  a.unmatched_keys(side).has(key) and b.unmatched_keys(side).has(key)
}

// Returns whether both workers are sent the record with this turn, and are told to report it.
pub fn both_report_record(a: Receiver, b: Receiver, side: Side, key: List<u8>, turn: Int) -> Bool {
  claim if succeeds and identical(a.routing, b.routing) and result { a.worker == b.worker }

  // Naming the one place where the record can be reported lets the prover compare both with it.
  spec place = match side {
    :left => a.routing.meeting_place(key, turn, 0)
    :right => a.routing.meeting_place(key, 0, turn)
  }

  route = a.routing.route(side, key, turn)
  prove every worker in route {
    if a.routing.route(side.other(), key, 0).has(worker) { worker == place }
  }

  route.has(a.worker)
    and a.keys_of_unmatched_records(side).has(key)
    and route.has(b.worker)
    and b.keys_of_unmatched_records(side).has(key)
}

pub type Message = record(Record) | summary(Summary)

spec fn has_summary_from(messages: [Message], sender: Int) -> Bool {
  any message in messages { message is :summary(summary) and summary.sender == sender }
}

spec fn has_conflict_from(messages: [Message], sender: Int) -> Bool {
  any one in messages {
    any other in messages {
      one is :summary(a)
        and other is :summary(b)
        and a.sender == sender
        and b.sender == sender
        and not a.has_same_keys(b)
    }
  }
}

// Whether the Receiver knows which of its senders have finished, and whose summaries differ.
spec fn knows_senders(receiver: Receiver, messages: [Message]) -> Bool {
  every sender: Int {
    is_known = sender < receiver.senders
    receiver.has_summary(sender) == (is_known and has_summary_from(messages, sender))
      and receiver.has_conflict(sender) == (is_known and has_conflict_from(messages, sender))
  }
}

// Returns a worker's Receiver after any messages, from this join or another. It carries on after a
// summary is refused, as a careless caller might.
fn receive_any(routing: Routing, worker: Int, senders: Size, messages: [Message]) -> Receiver {
  require 0 <= worker < routing.workers

  claim result.senders == senders and knows_senders(result, messages)

  var receiver = Receiver.new(routing, worker, senders)
  for at, message in messages {
    invariant receiver.senders == senders and knows_senders(receiver, messages[..at])
    invariant every sender: Int {
      if receiver.first_summary(sender) is some(first) {
        first.sender == sender and messages[..at].has(:summary(first))
      }
    }

    match message {
      :record(record) => receiver.add_record(record.side, record.key)
      :summary(summary) => receiver.add_summary(summary) catch _ {}
    }
  }

  receiver
}

// Returns whether a worker that's given these messages reports its keys, and its records.
pub fn gives_reports(
  routing: Routing,
  worker: Int,
  senders: Size,
  messages: [Message],
  side: Side,
) -> (Bool, Bool) {
  require 0 <= worker < routing.workers

  spec has_one_from_each = every sender in 0..senders {
    has_summary_from(messages, sender) and not has_conflict_from(messages, sender)
  }

  claim result.0 == has_one_from_each and result.1 == has_one_from_each

  receiver = receive_any(routing, worker, senders, messages)
  var gives_keys = true, gives_records = true
  _ = receiver.unmatched_keys(side) catch _ { gives_keys = false }
  _ = receiver.keys_of_unmatched_records(side) catch _ { gives_records = false }
  (gives_keys, gives_records)
}
