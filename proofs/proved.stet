// Lemmas that turn sums over records into sums over the counted keys.

part of proved

// Adds up a weight over one side's records, a key at a time.
proof fn sum_by_key(records: [Record], keys: [KeyCount], side: Side, weight: fn([u8]) -> Int) {
  require keys.all_distinct(counted => counted.key)
  require every record in records {
    any counted in keys { counted.key == record.key }
  }

  claim records.sum(record => if record.side == side { weight(record.key) } else { 0 }) == keys.sum(
    counted => records.count_of(Record { side, key: counted.key }) * weight(counted.key)
  )

  if records.last() is some(last) {
    before = records[..records.size - 1]
    sum_by_key(before, keys, side, weight)
    if keys.find_where(counted => counted.key == last.key) is some(at) {
      sum_differs_at(
        keys,
        at,
        counted => records.count_of(Record { side, key: counted.key }) * weight(counted.key),
        counted => before.count_of(Record { side, key: counted.key }) * weight(counted.key),
      )
    }
  }
}

proof fn copies_by_key(routing: Routing, counts: Counts, records: [Record], side: Side) {
  require are_exact(counts, records)

  spec keys = counts.tallies.entry_list()

  claim copies_made(routing, records, side) == routed_copies(routing, keys, side)

  sum_by_key(records, keys, side, key => routing.fan_out(side, key) - 1)
}

spec fn adds_up(
  inbox: [Record],
  routing: Routing,
  keys: [KeyCount],
  copy_cost: Int,
  worker: Int,
) -> Bool {
  inbox.count(record => record.side is :left)
      == keys.sum(key => arrivals(routing, key, :left, worker))
    and inbox.count(record => record.side is :right)
      == keys.sum(key => arrivals(routing, key, :right, worker))
    and pairs_in(inbox) == keys.sum(key => pairs_of(routing, key, worker))
    and load_of(inbox, copy_cost) == routed_load(routing, keys, copy_cost, worker)
}

proof fn inbox_by_key(
  inbox: [Record],
  routing: Routing,
  counts: Counts,
  records: [Record],
  copy_cost: Int,
  worker: Int,
) {
  require are_exact(counts, records), is_dealt(inbox, routing, 0, records, worker)

  spec keys = counts.tallies.entry_list()

  claim adds_up(inbox, routing, keys, copy_cost, worker)

  prove every counted in keys {
    inbox.count_of(Record { side: :left, key: counted.key })
      == arrivals(routing, counted, :left, worker)
  }

  prove every counted in keys {
    inbox.count_of(Record { side: :right, key: counted.key })
      == arrivals(routing, counted, :right, worker)
  }

  prove every record in inbox { counts.tallies.has(record.key) }
  sum_by_key(inbox, keys, :left, _ => 1)
  sum_by_key(inbox, keys, :right, _ => 1)
  sum_by_key(inbox, keys, :left, key => inbox.count_of(Record { side: :right, key }))
  prove inbox.size
    == inbox.count(record => record.side is :left) + inbox.count(record => record.side is :right)
}

proof fn inboxes_by_key(
  inboxes: [List<Record>],
  routing: Routing,
  counts: Counts,
  records: [Record],
  copy_cost: Int,
) {
  require are_exact(counts, records)
  require every worker, inbox in inboxes { is_dealt(inbox, routing, 0, records, worker) }

  claim every worker, inbox in inboxes {
    adds_up(inbox, routing, counts.tallies.entry_list(), copy_cost, worker)
  } by {
    inbox_by_key(inbox, routing, counts, records, copy_cost, worker)
  }
}
