// Lemmas that turn sums over records into sums over the counted keys, and that add up the senders.

part of proved

// Adds up a weight over one side's records, a key at a time.
proof fn sum_by_key(records: [Record], keys: [KeyCount], side: Side, weight: fn([u8]) -> Int) {
  require keys.all_distinct(counted => counted.key)
  require every record in records {
    any counted in keys { counted.key == record.key }
  }

  claim records.sum(record => if record.side == side { weight(record.key) } else { 0 }) == keys.sum(
    counted => records.count_of(Record { side, key: counted.key }) * weight(counted.key)
  )

  if records.last() is some(last) {
    before = records[..records.size - 1]
    sum_by_key(before, keys, side, weight)
    if keys.find_where(counted => counted.key == last.key) is some(at) {
      sum_differs_at(
        keys,
        at,
        counted => records.count_of(Record { side, key: counted.key }) * weight(counted.key),
        counted => before.count_of(Record { side, key: counted.key }) * weight(counted.key),
      )
    }
  }
}

proof fn copies_by_key(routing: Routing, counts: Counts, records: [Record], side: Side) {
  require are_exact(counts, records)

  spec keys = counts.tallies.entry_list()

  claim copies_made(routing, records, side) == routed_copies(routing, keys, side)

  sum_by_key(records, keys, side, key => routing.fan_out(side, key) - 1)
}

spec fn adds_up(
  inbox: [Record],
  routing: Routing,
  keys: [KeyCount],
  copy_cost: Int,
  worker: Int,
) -> Bool {
  inbox.count(record => record.side is :left)
      == keys.sum(key => arrivals(routing, key, :left, worker))
    and inbox.count(record => record.side is :right)
      == keys.sum(key => arrivals(routing, key, :right, worker))
    and pairs_in(inbox) == keys.sum(key => pairs_of(routing, key, worker))
    and load_of(inbox, copy_cost) == routed_load(routing, keys, copy_cost, worker)
}

proof fn inbox_by_key(
  inbox: [Record],
  routing: Routing,
  counts: Counts,
  records: [Record],
  copy_cost: Int,
  worker: Int,
) {
  require are_exact(counts, records), is_dealt(inbox, routing, 0, records, worker)

  spec keys = counts.tallies.entry_list()

  claim adds_up(inbox, routing, keys, copy_cost, worker)

  prove every counted in keys {
    inbox.count_of(Record { side: :left, key: counted.key })
      == arrivals(routing, counted, :left, worker)
  }

  prove every counted in keys {
    inbox.count_of(Record { side: :right, key: counted.key })
      == arrivals(routing, counted, :right, worker)
  }

  prove every record in inbox { counts.tallies.has(record.key) }
  sum_by_key(inbox, keys, :left, _ => 1)
  sum_by_key(inbox, keys, :right, _ => 1)
  sum_by_key(inbox, keys, :left, key => inbox.count_of(Record { side: :right, key }))
  prove inbox.size
    == inbox.count(record => record.side is :left) + inbox.count(record => record.side is :right)
}

proof fn inboxes_by_key(
  inboxes: [List<Record>],
  routing: Routing,
  counts: Counts,
  records: [Record],
  copy_cost: Int,
) {
  require are_exact(counts, records)
  require every worker, inbox in inboxes { is_dealt(inbox, routing, 0, records, worker) }

  claim every worker, inbox in inboxes {
    adds_up(inbox, routing, counts.tallies.entry_list(), copy_cost, worker)
  } by {
    inbox_by_key(inbox, routing, counts, records, copy_cost, worker)
  }
}

// Whether a worker may have received this many of the `total` records with one key and side.
spec fn is_near_share(
  received: Int,
  routing: Routing,
  record: Record,
  worker: Int,
  senders: Int,
  total: Int,
) -> Bool {
  parts = period(routing, record.side, record.key)
  shared = if has_key(routing, record.key, worker) { total } else { 0 }
  0 <= received <= shared
    and received * parts - shared <= senders * (parts - 1)
    and (senders > 0 or total == 0)
    and (senders != 1 or received == routing.deliveries(record.side, record.key, 0, total, worker))
}

proof fn one_more_sender(
  received: Int,
  routing: Routing,
  record: Record,
  worker: Int,
  sender: Int,
  total: Int,
  first: Int,
  count: Int,
) {
  require is_near_share(received, routing, record, worker, sender, total)
  require sender >= 0, total >= 0, first >= 0, count >= 0, sender > 0 or first == 0

  spec more = routing.deliveries(record.side, record.key, first, first + count, worker)

  claim is_near_share(received + more, routing, record, worker, sender + 1, total + count)

  deliveries_are_even(routing, record.side, record.key, first, first + count, worker)
}

proof fn spare_room_is_enough(
  received: Int,
  routing: Routing,
  record: Record,
  worker: Int,
  senders: Int,
  total: Int,
) {
  require is_near_share(received, routing, record, worker, senders, total), senders >= 1, total >= 0

  claim received
    <= routing.deliveries(record.side, record.key, 0, total, worker)
      + spare_for(routing, record.side, record.key, senders, worker)

  deliveries_are_even(routing, record.side, record.key, 0, total, worker)
}

proof fn side_is_within_need(
  inbox: [Record],
  routing: Routing,
  counts: Counts,
  shards: [List<Record>],
  side: Side,
  worker: Int,
) {
  require are_exact_in_all(counts, shards), shards.size >= 1
  require every record: Record {
    is_near_share(
      inbox.count_of(record),
      routing,
      record,
      worker,
      shards.size,
      total_sent(shards, record),
    )
  }

  spec keys = counts.tallies.entry_list()

  claim inbox.count(record => record.side == side)
    <= keys.sum(counted => arrivals(routing, counted, side, worker))
      + keys.sum(counted => spare_for(routing, side, counted.key, shards.size, worker))

  prove every counted in keys {
    inbox.count_of(Record { side, key: counted.key })
      <= arrivals(routing, counted, side, worker)
        + spare_for(routing, side, counted.key, shards.size, worker)
  } by {
    spare_room_is_enough(
      inbox.count_of(Record { side, key: counted.key }),
      routing,
      Record { side, key: counted.key },
      worker,
      shards.size,
      counted.value.on(side),
    )
  }

  sum_by_key(inbox, keys, side, _ => 1)
}

proof fn inbox_is_within_need(
  inbox: [Record],
  routing: Routing,
  counts: Counts,
  shards: [List<Record>],
  worker: Int,
) {
  require are_exact_in_all(counts, shards), shards.size >= 1
  require every record: Record {
    is_near_share(
      inbox.count_of(record),
      routing,
      record,
      worker,
      shards.size,
      total_sent(shards, record),
    )
  }

  claim inbox.size <= worker_need(routing, counts.tallies.entry_list(), shards.size, worker)

  side_is_within_need(inbox, routing, counts, shards, :left, worker)
  side_is_within_need(inbox, routing, counts, shards, :right, worker)
}
