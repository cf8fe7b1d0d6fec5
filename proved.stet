// Laws that take more than one call to state. This module is only here for its proofs. Its
// functions plan and carry out a join as README.md says to, with real Routers and Receivers.
//
// The laws are in three parts: what's reported as unmatched, what the workers are sent, and how two
// plans compare. This file has what the parts share.

part laws/unmatched, laws/deliveries, laws/comparisons, proofs/proved

import ./counts { Counts, Side }
import ./forecast {
  Assignment, KeyCount, arrivals, routed_copies, load_if_hashed, no_grids_is_hashing, pairs_of,
  routed_load,
}
import ./join { Plan }
import ./keeping { is_reusable, should_keep }
import ./need { no_grids_needs_hashed_records, records_if_hashed, spare_for, worker_need }
import ./receiver { Receiver }
import ./refusals { PlanError }
import ./rotation { deliveries_are_even, has_key, period }
import ./router { Router, Summary, first_turns }
import ./routing { Routing }
import ./skewjoin
import ./threshold { is_kept_threshold, is_lowered_for_floods }

pub data Record { side: Side, key: List<u8> }

data Delivery { inbox: List<Record>, summary: Summary }

// Routes one sender's records, and returns what one worker gets from it.
fn send(routing: Routing, sender: Size, records: [Record], worker: Int) -> Delivery {
  claim result.summary.sender == sender
  claim every record: Record {
    result.summary.keys(record.side).has(record.key)
      == (records.has(record) and routing.is_cut(record.key))
  }

  claim every record in result.inbox { records.has(record) }
  claim every record in records {
    if not routing.is_cut(record.key) {
      result.inbox.has(record) == (worker == routing.meeting_place(record.key, 0, 0))
    }
  }

  claim is_dealt(result.inbox, routing, sender, records, worker)

  var router = Router.new(routing, sender), inbox = List<Record>()
  for at, next in records {
    invariant identical(router.routing, routing) and router.sender == sender
    invariant every record: Record {
      router.dealt_count(record.side, record.key)
        == if routing.is_cut(record.key) { records[..at].count_of(record) } else { 0 }
    }

    invariant is_dealt(inbox, routing, sender, records[..at], worker)
    invariant every record in inbox { records[..at].has(record) }
    invariant every record in records[..at] {
      if not routing.is_cut(record.key) {
        inbox.has(record) == (worker == routing.meeting_place(record.key, 0, 0))
      }
    }

    if router.route(next.side, next.key).has(worker) { inbox.push(next) }
  }

  Delivery { inbox, summary: router.finish() }
}

// Whether the inbox is the worker's share of this sender's records.
spec fn is_dealt(
  inbox: [Record],
  routing: Routing,
  sender: Size,
  records: [Record],
  worker: Int,
) -> Bool {
  every record: Record {
    first = first_turns(routing, sender, record.key).on(record.side)
    inbox.count_of(record) == routing.deliveries(
      record.side,
      record.key,
      first,
      first + records.count_of(record),
      worker,
    )
  }
}

// Everything that a plan is made from, apart from the limit and the earlier routing.
pub data Settings {
  counts: Counts,
  workers: Int,
  copy_cost: Int,
  heavy_threshold: Int?,
  seed: u64,
  senders: Int,
}

fn Settings.plan(self, limit: Int?, earlier_routing: Routing?) -> Plan fails PlanError {
  skewjoin.plan(
    @counts, @workers, @copy_cost, @heavy_threshold, @seed, limit, @senders, earlier_routing,
  )
}
