// What it costs a worker to join some records that share a key. The unit of load is one pair.

import ./counts { Count, Tally }

pub type CopyCost = Int where it >= 0

// Each pair costs 1, and each record costs 1 to read and `copy_cost` to send. Reading is charged so
// that a flood of records with no partners is still shared out when copying is free.
pub spec fn exact_load(records: Tally, copy_cost: Int) -> Int {
  records.left * records.right + (records.left + records.right) * (1 + copy_cost)
}

// Returns none if the load doesn't fit in an Int.
pub fn checked_load(records: Tally, copy_cost: CopyCost) -> Int? {
  claim (result is none) == (exact_load(records, copy_cost) > Int.max_value())
  claim if result is some(total) { total == exact_load(records, copy_cost) }

  pairs = try records.left.checked_mul(records.right)
  received = try records.left.checked_add(records.right)
  copying = try received.checked_mul(copy_cost)
  (try pairs.checked_add(received)).checked_add(copying)
}

// For a part of a join whose whole load is known to fit.
pub fn load(records: Tally, copy_cost: CopyCost) -> Int {
  claim result == exact_load(records, copy_cost)

  checked_load(records, copy_cost) else panic("the whole join's load fits in an Int")
}

// How many rows and columns of tiles a key is cut into.
pub data Shape { rows: Int, columns: Int } where rows >= 1 and columns >= 1

// Returns the records in one tile. Records are dealt in rotation, so the first rows and columns get
// the ones that are left over.
pub fn Shape.tile(self, records: Tally, row: Int, column: Int) -> Tally {
  Tally { left: share(records.left, @rows, row), right: share(records.right, @columns, column) }
}

fn share(count: Count, parts: Int, part: Int) -> Count { count / parts + Int(part < count % parts) }

// Returns how many deliveries there are beyond the one that every record needs.
pub fn Shape.copies(self, records: Tally) -> Tally {
  Tally { left: records.left * (@columns - 1), right: records.right * (@rows - 1) }
}
