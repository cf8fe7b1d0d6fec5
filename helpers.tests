// What the tests draw, and the counts that they plan for. The slow models are in models.tests.

import ./counts { Count, Counts }
import ./join { Plan }
import ./refusals { PlanError }
import ./skewjoin

// With few keys, generated rows often share one.
pub type KeyNumber = Int where 0 <= it <= 11
pub type Workers = Int where 1 <= it <= 20
pub type ManyWorkers = Int where 1 <= it <= 60
pub type FewSenders = Int where 1 <= it <= 6
pub type ManySenders = Int where 1 <= it <= 40
pub type AnySenders = Int where 1 <= it <= 1_000_000

// Each row has a key, and its counts on the left and the right.
pub fn counts_of(rows: [(Str, Int, Int)]) -> Counts {
  var counts = Counts.new()
  for (key, left, right) in rows {
    counts.add(:left, key, left)
    counts.add(:right, key, right)
  }

  counts
}

// Returns the counts of keys "k0", "k1" and so on, which all have the same records.
pub fn alike_counts(keys: Int, left: Int, right: Int) -> Counts {
  var counts = Counts.new()
  for number in 0..keys {
    counts.add(:left, "k{number}", left)
    counts.add(:right, "k{number}", right)
  }

  counts
}

pub fn numbered_counts(rows: [(KeyNumber, u8, u8)]) -> Counts {
  var counts = Counts.new()
  for (number, left, right) in rows {
    counts.add(:left, "key {number}", left)
    counts.add(:right, "key {number}", right)
  }

  counts
}

// Returns the counts of keys "k1" to "k1000", each with 1/rank of the first one's records.
pub fn zipf_counts() -> Counts {
  var counts = Counts.new()
  for rank in 1..=1000 {
    counts.add(:left, "k{rank}", 1_000_000 / rank)
    counts.add(:right, "k{rank}", 100_000 / rank)
  }

  counts
}

// Returns the counts of these rows, leaving out any that would make the join's load too large.
pub fn counts_that_fit(rows: [(Count, Count)], copy_cost: Count) -> Counts {
  var counts = Counts.new(), total: i128 = 0
  for at, (left, right) in rows {
    more = i128(left) * right + min(i128(left) + right, 1 << 63) * (i128(copy_cost) + 1)
    if more > Int.max_value() - total { continue }

    total += more
    counts.add(:left, "{at}", left)
    counts.add(:right, "{at}", right)
  }

  counts
}

// Returns the least limit that a call is refused with, or none if it's planned.
pub fn least_limit(call: fn() -> Plan fails PlanError) -> Int? {
  _ = call() catch :limit_too_low(least) { return least }
  none
}

// Returns the least limit for a fresh plan, or none if even a limit of 0 is planned.
pub fn least_limit_for(
  counts: Counts,
  workers: Int,
  copy_cost: Int,
  heavy_threshold: Int? = none,
  seed: u64 = 0,
  senders: Int = 1,
) -> Int? {
  least_limit(
    () => skewjoin.plan(
      counts,
      workers,
      copy_cost,
      heavy_threshold,
      seed,
      record_limit: 0,
      senders: senders,
    )
  )
}
