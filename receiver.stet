// Works out which unmatched keys and records one worker should report. It goes by what was really
// sent, and never by the counts, which may be wrong.

import ./counts { Side }
import ./router { Summary }
import ./routing { Routing }

pub type Receiver {
  pub readonly routing: Routing,
  pub readonly worker: Int,
  senders: Size,
  finished: Set<Int>,
  left_keys: Set<List<u8>>,
  right_keys: Set<List<u8>>,
}

pub data UnknownSender { sender: Int }
pub data SendersUnfinished { count: Int }

pub UnknownSender is Shown {
  fn text(self) -> Text { "this join has no sender {@sender}" }
}

pub SendersUnfinished is Shown {
  fn text(self) -> Text {
    "still waiting for the summary of {@count.with_noun("sender", "senders")}"
  }
}

// `senders` is how many Routers the join has.
pub fn Receiver.new(take routing: Routing, worker: Int, senders: Size) -> Receiver {
  require 0 <= worker < routing.workers

  Receiver { routing, worker, senders, finished: Set(), left_keys: Set(), right_keys: Set() }
}

// Call this for each record that arrives at the worker.
pub fn Receiver.add_record(edit self, side: Side, key: [u8]) {
  edit keys = if side is :left { @left_keys } else { @right_keys }
  keys.add(key)
}

// Call this once all of that sender's records have been added. A repeat does no harm.
pub fn Receiver.add_summary(edit self, summary: Summary) fails UnknownSender {
  if summary.sender >= @senders { fail UnknownSender { sender: summary.sender } }

  for side in Side.all {
    for key in summary.keys(side) { @add_record(side, key) }
  }

  @finished.add(summary.sender)
}

// Returns the keys on only this side that this worker should report. No other worker lists them.
pub fn Receiver.unmatched_keys(self, side: Side) -> List<List<u8>> fails SendersUnfinished {
  claim if succeeds {
    every key in result { @routing.meeting_place(key, 0, 0) == @worker }
  }

  @one_sided_keys(side).filter(key => @routing.meeting_place(key, 0, 0) == @worker)
}

// For an outer join. The worker should report each of its records on this side whose key is in the
// result. Of the workers that have a copy of an unmatched record, exactly one will.
pub fn Receiver.keys_of_unmatched_records(self, side: Side) -> Set<List<u8>>
    fails SendersUnfinished {
  claim if succeeds {
    every key in result { @routing.route(side.other(), key, 0).has(@worker) }
  }

  // A record is reported where it would have met a partner with turn 0.
  Set.of(@one_sided_keys(side).filter(key => @routing.route(side.other(), key, 0).has(@worker)))
}

fn Receiver.one_sided_keys(self, side: Side) -> List<List<u8>> fails SendersUnfinished {
  if @finished.size < @senders { fail SendersUnfinished { count: @senders - @finished.size } }

  match side {
    :left => @left_keys.difference(@right_keys).keys()
    :right => @right_keys.difference(@left_keys).keys()
  }
}
