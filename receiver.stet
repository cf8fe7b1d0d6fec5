// Works out which unmatched keys and records one worker should report. It goes by what was really
// sent, and never by the counts, which may be wrong.

import ./counts { Side }
import ./router { Summary }
import ./routing { Routing }

pub type Receiver {
  pub readonly routing: Routing,
  pub readonly worker: Int,
  pub readonly senders: Size,
  left_keys: Set<List<u8>>,
  right_keys: Set<List<u8>>,

  // The first summary from each sender that has finished.
  summaries: Map<Int, Summary>,

  // The senders from which a different one has come since.
  conflicts: Set<Int>,
}
  claim every sender, _ in @summaries { 0 <= sender < @senders }

  // No key is judged without a summary to say what went to the other tiles.
  claim if @senders == 0 { @left_keys.is_empty() and @right_keys.is_empty() }

// Whether a record or a summary has shown this worker that the key is on this side.
pub spec fn Receiver.has_seen(self, side: Side, key: [u8]) -> Bool {
  if side is :left { @left_keys.has(key) } else { @right_keys.has(key) }
}

pub spec fn Receiver.has_seen_only(self, side: Side, key: [u8]) -> Bool {
  @has_seen(side, key) and not @has_seen(side.other(), key)
}

pub spec fn Receiver.has_summary(self, sender: Int) -> Bool { @summaries.has(sender) }

pub spec fn Receiver.first_summary(self, sender: Int) -> Summary? { @summaries.get(sender) }

pub spec fn Receiver.has_conflict(self, sender: Int) -> Bool { @conflicts.has(sender) }

pub spec fn Receiver.can_report(self) -> Bool {
  @conflicts.is_empty() and every sender in 0..@senders { @has_summary(sender) }
}

pub data UnknownSender { sender: Int }
pub data SendersUnfinished { count: Int }
pub data ConflictingSummaries { sender: Int }

pub UnknownSender is Shown {
  fn text(self) -> Text { "this join has no sender {@sender}" }
}

pub SendersUnfinished is Shown {
  fn text(self) -> Text {
    "still waiting for the summary of {@count.with_noun("sender", "senders")}"
  }
}

pub ConflictingSummaries is Shown {
  fn text(self) -> Text { "two different summaries have come from sender {@sender}" }
}

// `senders` is how many Routers the join has.
pub fn Receiver.new(take routing: Routing, worker: Int, senders: Size) -> Receiver {
  require 0 <= worker < routing.workers

  claim identical(result.routing, old routing) and result.worker == worker
  claim result.senders == senders and result.summaries.is_empty() and result.conflicts.is_empty()
  claim every side: Side, key: List<u8> { not result.has_seen(side, key) }

  Receiver {
    routing,
    worker,
    senders,
    left_keys: Set(),
    right_keys: Set(),
    summaries: Map(),
    conflicts: Set(),
  }
}

// Call this for each record that arrives at the worker. It has to have come through a Router, since
// only a Router's summary can tell the other workers about it.
pub fn Receiver.add_record(edit self, side: Side, key: [u8]) {
  require @senders >= 1

  claim identical(self, Receiver { ..old self, left_keys: @left_keys, right_keys: @right_keys })
  claim every other_side: Side, other_key: List<u8> {
    @has_seen(other_side, other_key)
      == ((old self).has_seen(other_side, other_key) or (other_side == side and other_key == key))
  }

  edit keys = if side is :left { @left_keys } else { @right_keys }
  keys.add(key)
}

// Call this once all of that sender's records have been added. A repeat does no harm, if it has the
// same keys on each side. One that differs is refused, and so is every report from then on, since
// there's no telling which of the two belongs to this join.
pub fn Receiver.add_summary(edit self, summary: Summary)
    fails UnknownSender | ConflictingSummaries {
  spec is_known = summary.sender < old @senders
  spec differs =
    (old self).first_summary(summary.sender) is some(first) and not first.has_same_keys(summary)

  claim succeeds == (is_known and not differs)
  claim if not is_known { fails UnknownSender and identical(self, old self) }
  claim if differs { fails ConflictingSummaries { sender: summary.sender } }
  claim identical(@routing, old @routing) and @worker == old @worker and @senders == old @senders
  claim every sender: Int {
    @has_conflict(sender)
      == ((old self).has_conflict(sender) or (differs and sender == summary.sender))
  }

  claim every sender: Int {
    if succeeds and sender == summary.sender {
      @first_summary(sender) == ((old self).first_summary(sender) else summary)
    } else {
      @first_summary(sender) == (old self).first_summary(sender)
    }
  }

  claim every side: Side, key: List<u8> {
    @has_seen(side, key)
      == ((old self).has_seen(side, key) or (succeeds and summary.keys(side).has(key)))
  }

  if summary.sender >= @senders { fail UnknownSender { sender: summary.sender } }
  if @summaries.get(summary.sender) is some(first) and not summary.repeats(first) {
    @conflicts.add(summary.sender)
    fail ConflictingSummaries { sender: summary.sender }
  }

  @left_keys.extend(summary.keys(:left))
  @right_keys.extend(summary.keys(:right))
  if not @summaries.has(summary.sender) { @summaries[summary.sender] = summary }
}

// Returns the keys on only this side that this worker should report. No other worker lists them.
pub fn Receiver.unmatched_keys(self, side: Side) -> List<List<u8>>
    fails SendersUnfinished | ConflictingSummaries {
  claim succeeds == @can_report()
  claim if @conflicts.keys().min() is some(lowest) { fails ConflictingSummaries { sender: lowest } }
  claim if succeeds { result.all_distinct(key => key) }
  claim if succeeds {
    every key: List<u8> {
      result.has(key)
        == (@has_seen_only(side, key) and @routing.meeting_place(key, 0, 0) == @worker)
    }
  }

  @one_sided_keys(side).filter(key => @routing.meeting_place(key, 0, 0) == @worker)
}

// For an outer join. The worker should report each of its records on this side whose key is in the
// result. Of the workers that have a copy of an unmatched record, exactly one will.
pub fn Receiver.keys_of_unmatched_records(self, side: Side) -> Set<List<u8>>
    fails SendersUnfinished | ConflictingSummaries {
  claim succeeds == @can_report()
  claim if @conflicts.keys().min() is some(lowest) { fails ConflictingSummaries { sender: lowest } }
  claim if succeeds {
    every key: List<u8> {
      result.has(key)
        == (@has_seen_only(side, key) and @routing.route(side.other(), key, 0).has(@worker))
    }
  }

  // A record is reported where it would have met a partner with turn 0.
  Set.of(@one_sided_keys(side).filter(key => @routing.route(side.other(), key, 0).has(@worker)))
}

fn Receiver.one_sided_keys(self, side: Side) -> List<List<u8>>
    fails SendersUnfinished | ConflictingSummaries {
  claim succeeds == @can_report()
  claim if @conflicts.keys().min() is some(lowest) { fails ConflictingSummaries { sender: lowest } }
  claim if succeeds { result.all_distinct(key => key) }
  claim if succeeds {
    every key: List<u8> { result.has(key) == @has_seen_only(side, key) }
  }

  if @conflicts.keys().min() is some(sender) { fail ConflictingSummaries { sender } }

  proof pigeonhole_in_range(@summaries.keys(), sender => sender, 0, @senders)
  proof if @can_report() {
    pigeonhole(range_list(0, @senders), sender => sender, @summaries.keys())
  }

  if @summaries.size < @senders { fail SendersUnfinished { count: @senders - @summaries.size } }

  match side {
    :left => @left_keys.difference(@right_keys).keys()
    :right => @right_keys.difference(@left_keys).keys()
  }
}
