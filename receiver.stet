// Works out which unmatched keys and records one worker should report. It goes by what was really
// sent, and never by the counts, which may be wrong.

import ./counts { Side }
import ./router { Summary }
import ./routing { Routing }

pub type Receiver {
  pub readonly routing: Routing,
  pub readonly worker: Int,
  pub readonly senders: Size,
  finished: Set<Int>,
  left_keys: Set<List<u8>>,
  right_keys: Set<List<u8>>,
}
  claim every sender in @finished { 0 <= sender < @senders }

  // No key is judged without a summary to say what went to the other tiles.
  claim if @senders == 0 { @left_keys.is_empty() and @right_keys.is_empty() }

// Whether a record or a summary has shown this worker that the key is on this side.
pub spec fn Receiver.has_seen(self, side: Side, key: [u8]) -> Bool {
  if side is :left { @left_keys.has(key) } else { @right_keys.has(key) }
}

pub spec fn Receiver.has_seen_only(self, side: Side, key: [u8]) -> Bool {
  @has_seen(side, key) and not @has_seen(side.other(), key)
}

pub spec fn Receiver.has_summary(self, sender: Int) -> Bool { @finished.has(sender) }

pub spec fn Receiver.has_every_summary(self) -> Bool {
  every sender in 0..@senders { @has_summary(sender) }
}

pub data UnknownSender { sender: Int }
pub data SendersUnfinished { count: Int }

pub UnknownSender is Shown {
  fn text(self) -> Text { "this join has no sender {@sender}" }
}

pub SendersUnfinished is Shown {
  fn text(self) -> Text {
    "still waiting for the summary of {@count.with_noun("sender", "senders")}"
  }
}

// `senders` is how many Routers the join has.
pub fn Receiver.new(take routing: Routing, worker: Int, senders: Size) -> Receiver {
  require 0 <= worker < routing.workers

  claim identical(result.routing, old routing) and result.worker == worker
  claim result.senders == senders and result.finished.is_empty()
  claim every side: Side, key: List<u8> { not result.has_seen(side, key) }

  Receiver { routing, worker, senders, finished: Set(), left_keys: Set(), right_keys: Set() }
}

// Call this for each record that arrives at the worker. It has to have come through a Router, since
// only a Router's summary can tell the other workers about it.
pub fn Receiver.add_record(edit self, side: Side, key: [u8]) {
  require @senders >= 1

  claim identical(self, Receiver { ..old self, left_keys: @left_keys, right_keys: @right_keys })
  claim every other_side: Side, other_key: List<u8> {
    @has_seen(other_side, other_key)
      == ((old self).has_seen(other_side, other_key) or (other_side == side and other_key == key))
  }

  edit keys = if side is :left { @left_keys } else { @right_keys }
  keys.add(key)
}

// Call this once all of that sender's records have been added. A repeat does no harm.
pub fn Receiver.add_summary(edit self, summary: Summary) fails UnknownSender {
  claim fails == (summary.sender >= old @senders)
  claim if fails { identical(self, old self) }
  claim identical(@routing, old @routing) and @worker == old @worker and @senders == old @senders
  claim if succeeds {
    every sender: Int {
      @has_summary(sender) == ((old self).has_summary(sender) or sender == summary.sender)
    }
  }

  claim if succeeds {
    every side: Side, key: List<u8> {
      @has_seen(side, key) == ((old self).has_seen(side, key) or summary.keys(side).has(key))
    }
  }

  if summary.sender >= @senders { fail UnknownSender { sender: summary.sender } }

  @left_keys.extend(summary.keys(:left))
  @right_keys.extend(summary.keys(:right))
  @finished.add(summary.sender)
}

// Returns the keys on only this side that this worker should report. No other worker lists them.
pub fn Receiver.unmatched_keys(self, side: Side) -> List<List<u8>> fails SendersUnfinished {
  claim succeeds == @has_every_summary()
  claim if succeeds { result.all_distinct(key => key) }
  claim if succeeds {
    every key: List<u8> {
      result.has(key)
        == (@has_seen_only(side, key) and @routing.meeting_place(key, 0, 0) == @worker)
    }
  }

  @one_sided_keys(side).filter(key => @routing.meeting_place(key, 0, 0) == @worker)
}

// For an outer join. The worker should report each of its records on this side whose key is in the
// result. Of the workers that have a copy of an unmatched record, exactly one will.
pub fn Receiver.keys_of_unmatched_records(self, side: Side) -> Set<List<u8>>
    fails SendersUnfinished {
  claim succeeds == @has_every_summary()
  claim if succeeds {
    every key: List<u8> {
      result.has(key)
        == (@has_seen_only(side, key) and @routing.route(side.other(), key, 0).has(@worker))
    }
  }

  // A record is reported where it would have met a partner with turn 0.
  Set.of(@one_sided_keys(side).filter(key => @routing.route(side.other(), key, 0).has(@worker)))
}

fn Receiver.one_sided_keys(self, side: Side) -> List<List<u8>> fails SendersUnfinished {
  claim succeeds == @has_every_summary()
  claim if succeeds { result.all_distinct(key => key) }
  claim if succeeds {
    every key: List<u8> { result.has(key) == @has_seen_only(side, key) }
  }

  proof pigeonhole_in_range(@finished.keys(), sender => sender, 0, @senders)
  proof if @has_every_summary() {
    pigeonhole(range_list(0, @senders), sender => sender, @finished.keys())
  }

  if @finished.size < @senders { fail SendersUnfinished { count: @senders - @finished.size } }

  match side {
    :left => @left_keys.difference(@right_keys).keys()
    :right => @right_keys.difference(@left_keys).keys()
  }
}
