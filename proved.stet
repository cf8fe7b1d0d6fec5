// Laws about several workers at once. This file is only here for its proofs.

import ./counts { Side }
import ./receiver { Receiver }

// Returns whether both workers list the key as unmatched.
pub fn both_report_key(a: Receiver, b: Receiver, side: Side, key: List<u8>) -> Bool {
  claim if succeeds and identical(a.routing, b.routing) and result { a.worker == b.worker }

  a.unmatched_keys(side).has(key) and b.unmatched_keys(side).has(key)
}

// Returns whether both workers are sent the record with this turn, and are told to report it.
pub fn both_report_record(a: Receiver, b: Receiver, side: Side, key: List<u8>, turn: Int) -> Bool {
  claim if succeeds and identical(a.routing, b.routing) and result { a.worker == b.worker }

  // Naming the one place where the record can be reported lets the prover compare both with it.
  spec place = match side {
    :left => a.routing.meeting_place(key, turn, 0)
    :right => a.routing.meeting_place(key, 0, turn)
  }

  route = a.routing.route(side, key, turn)
  route.has(a.worker)
    and a.keys_of_unmatched_records(side).has(key)
    and route.has(b.worker)
    and b.keys_of_unmatched_records(side).has(key)
}
