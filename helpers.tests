import ./counts { Counts }

// With few keys, generated rows often share one.
pub type KeyNumber = Int where 0 <= it <= 11
pub type Workers = Int where 1 <= it <= 20

// Each row has a key, and its counts on the left and the right.
pub fn counts_of(rows: [(Str, Int, Int)]) -> Counts {
  var counts = Counts.new()
  for (key, left, right) in rows {
    counts.add(:left, key, left)
    counts.add(:right, key, right)
  }

  counts
}

// Returns the counts of keys "k0", "k1" and so on, which all have the same records.
pub fn alike_counts(keys: Int, left: Int, right: Int) -> Counts {
  var counts = Counts.new()
  for number in 0..keys {
    counts.add(:left, "k{number}", left)
    counts.add(:right, "k{number}", right)
  }

  counts
}

pub fn numbered_counts(rows: [(KeyNumber, u8, u8)]) -> Counts {
  var counts = Counts.new()
  for (number, left, right) in rows {
    counts.add(:left, "key {number}", left)
    counts.add(:right, "key {number}", right)
  }

  counts
}

// Returns the counts of keys "k1" to "k1000", each with 1/rank of the first one's records.
pub fn zipf_counts() -> Counts {
  var counts = Counts.new()
  for rank in 1..=1000 {
    counts.add(:left, "k{rank}", 1_000_000 / rank)
    counts.add(:right, "k{rank}", 100_000 / rank)
  }

  counts
}
