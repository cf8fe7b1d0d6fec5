// Laws about how what the workers are sent compares with a plan's forecast and its need. Their
// lemmas are in proofs/proved.stet.

part of proved

spec fn are_exact(counts: Counts, records: [Record]) -> Bool {
  opaque
  every record: Record {
    counts.of(record.key).on(record.side) == records.count_of(record)
  }
}

// What a nested loop would find.
spec fn pairs_in(inbox: [Record]) -> Int {
  inbox.sum(a => if a.side is :left {
    inbox.count_of(Record { side: :right, key: a.key })
  } else {
    0
  })
}

spec fn load_of(inbox: [Record], copy_cost: Int) -> Int {
  pairs_in(inbox) + inbox.size * (1 + copy_cost)
}

spec fn is_peak(peak: Int, inboxes: [List<Record>], copy_cost: Int) -> Bool {
  (every inbox in inboxes { load_of(inbox, copy_cost) <= peak })
    and any inbox in inboxes { load_of(inbox, copy_cost) == peak }
}

// `fan_out` is the size of a record's route at any turn, so this doesn't depend on the senders.
spec fn copies_made(routing: Routing, records: [Record], side: Side) -> Int {
  records.sum(record => if record.side == side { routing.fan_out(side, record.key) - 1 } else { 0 })
}

// Returns what each worker gets when sender 0 has all of the records.
fn send_to_all(routing: Routing, records: [Record]) -> List<List<Record>> {
  claim result.size == routing.workers
  claim every worker, inbox in result { is_dealt(inbox, routing, 0, records, worker) }

  List.filled_by(routing.workers, worker => send(routing, 0, records, worker).inbox)
}

pub data Outcome { plan: Plan, inboxes: List<List<Record>>, hashed_inboxes: List<List<Record>> }

// Plans a join and sends its records. Then it sends them again with no grids, for comparison.
pub fn plan_and_send(
  settings: Settings,
  limit: Int?,
  earlier_routing: Routing?,
  records: [Record],
) -> Outcome {
  proved require are_exact(settings.counts, records)

  // Each worker gets the records, pairs and load that were predicted.
  claim if succeeds { result.plan.forecast.workers.size == result.inboxes.size }
  claim if succeeds {
    every worker, predicted in result.plan.forecast.workers {
      inbox = result.inboxes[worker]
      predicted.received.left == inbox.count(record => record.side is :left)
        and predicted.received.right == inbox.count(record => record.side is :right)
        and predicted.pairs == pairs_in(inbox)
        and predicted.load == load_of(inbox, settings.copy_cost)
    }
  }

  claim if succeeds {
    result.plan.forecast.copies.left == copies_made(result.plan.routing, records, :left)
      and result.plan.forecast.copies.right == copies_made(result.plan.routing, records, :right)
  }

  claim if succeeds {
    is_peak(result.plan.peak_load_if_hashed, result.hashed_inboxes, settings.copy_cost)
  }

  claim if succeeds {
    is_peak(result.plan.forecast.peak_load(), result.inboxes, settings.copy_cost)
  }

  // No worker is busier than plain hashing would have made the busiest, unless hashing doesn't fit.
  claim if succeeds
      and (every inbox in result.hashed_inboxes { inbox.size <= (limit else inbox.size) }) {
    every inbox in result.inboxes {
      load_of(inbox, settings.copy_cost) <= result.plan.peak_load_if_hashed
    }
  }

  Settings { counts, workers, copy_cost, seed, .. } = settings
  plan = settings.plan(limit, earlier_routing)

  // The forecast adds up its copies by key, and the claim by record.
  proof copies_by_key(plan.routing, counts, records, :left)

  // The same goes for the right side.
  proof copies_by_key(plan.routing, counts, records, :right)

  hashed = Routing.of(workers, seed, Map()) else panic("a routing with no grids is valid")
  inboxes = send_to_all(plan.routing, records)
  hashed_inboxes = send_to_all(hashed, records)

  proof inboxes_by_key(inboxes, plan.routing, counts, records, copy_cost)
  proof inboxes_by_key(hashed_inboxes, hashed, counts, records, copy_cost)
  proof no_grids_is_hashing(hashed, counts.tallies.entry_list(), copy_cost)
  prove every worker, inbox in hashed_inboxes {
    load_of(inbox, copy_cost)
      == load_if_hashed(counts.tallies.entry_list(), workers, seed, copy_cost, worker)
  }

  proof no_grids_needs_hashed_records(hashed, counts.tallies.entry_list(), 1)
  prove every worker, inbox in hashed_inboxes {
    inbox.size == records_if_hashed(counts.tallies.entry_list(), workers, seed, worker)
  }

  Outcome { plan, inboxes, hashed_inboxes }
}

// Returns how many records with this one's key and side the worker gets from all of the senders.
pub fn received_from_all(
  routing: Routing,
  shards: [List<Record>],
  record: Record,
  worker: Int,
) -> Int {
  spec total = shards.sum(records => records.count_of(record))

  // This is the number that a forecast from exact counts uses.
  spec predicted = routing.deliveries(record.side, record.key, 0, total, worker)

  claim predicted - shards.size <= result <= predicted + shards.size

  spec parts = period(routing, record.side, record.key)
  spec is_shared = has_key(routing, record.key, worker)
  var received = 0
  for sender, records in shards {
    invariant {
      shared = if is_shared { shards[..sender].sum(done => done.count_of(record)) } else { 0 }
      -sender * (parts - 1) <= received * parts - shared <= sender * (parts - 1)
    }

    spec first = first_turns(routing, sender, record.key).on(record.side)
    proof deliveries_are_even(
      routing,
      record.side,
      record.key,
      first,
      first + records.count_of(record),
      worker,
    )
    received += send(routing, sender, records, worker).inbox.count(arrived => arrived == record)
  }

  proof deliveries_are_even(routing, record.side, record.key, 0, total, worker)
  received
}

spec fn total_sent(shards: [List<Record>], record: Record) -> Int {
  shards.sum(records => records.count_of(record))
}

// Returns all that one worker gets from all of the senders.
fn gather(routing: Routing, shards: [List<Record>], worker: Int) -> List<Record> {
  claim every record: Record {
    is_near_share(
      result.count_of(record),
      routing,
      record,
      worker,
      shards.size,
      total_sent(shards, record),
    )
  }

  var inbox = List<Record>()
  for sender, records in shards {
    invariant every record: Record {
      is_near_share(
        inbox.count_of(record),
        routing,
        record,
        worker,
        sender,
        total_sent(shards[..sender], record),
      )
    }

    more = send(routing, sender, records, worker).inbox
    prove every record: Record {
      is_near_share(
        inbox.count_of(record) + more.count_of(record),
        routing,
        record,
        worker,
        sender + 1,
        total_sent(shards[..sender], record) + records.count_of(record),
      )
    } by {
      one_more_sender(
        inbox.count_of(record),
        routing,
        record,
        worker,
        sender,
        total_sent(shards[..sender], record),
        first_turns(routing, sender, record.key).on(record.side),
        records.count_of(record),
      )
    }

    inbox.append(more)
  }

  inbox
}

spec fn are_exact_in_all(counts: Counts, shards: [List<Record>]) -> Bool {
  every record: Record {
    counts.of(record.key).on(record.side) == total_sent(shards, record)
  }
}

// Plans a join for as many senders as there are shards, and returns what one worker is sent.
pub fn plan_and_gather(
  settings: Settings,
  limit: Int?,
  earlier_routing: Routing?,
  shards: [List<Record>],
  worker: Int,
) -> (Plan, List<Record>) {
  require settings.senders == shards.size, 0 <= worker < settings.workers
  proved require are_exact_in_all(settings.counts, shards)

  claim if succeeds { result.1.size <= result.0.need }
  claim if succeeds and limit is some(most) { result.1.size <= most }

  plan = settings.plan(limit, earlier_routing)
  inbox = gather(plan.routing, shards, worker)
  proof inbox_is_within_need(inbox, plan.routing, settings.counts, shards, worker)
  (plan, inbox)
}
