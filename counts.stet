// How many records have each key, on each side of the join.

pub type Side = left | right

pub fn Side.other(self) -> Side {
  claim result != self

  match self {
    :left => :right
    :right => :left
  }
}

pub type Count = Int where it >= 0

// A number of records for each side.
pub data Tally { left: Count = 0, right: Count = 0 }

pub fn Tally.on(self, side: Side) -> Count {
  claim result == if side is :left { @left } else { @right }

  match side {
    :left => @left
    :right => @right
  }
}

pub type CountError = negative(Int) | overflow

pub CountError is Shown {
  fn text(self) -> Text {
    match self {
      :negative(count) => "a key can't have {count} records"
      :overflow => "a key's count doesn't fit in an Int"
    }
  }
}

// The counts that a plan is made from. A key is any bytes, and text can be passed as it is.
pub type Counts { pub readonly tallies: Map<List<u8>, Tally> }

pub fn Counts.new() -> Counts {
  claim result.tallies.is_empty()

  Counts { tallies: Map() }
}

// Adds to a key's count, so it can be called for each record, or for each shard's total.
pub fn Counts.add(edit self, side: Side, key: [u8], count: Int = 1) fails CountError {
  claim fails == (count < 0 or (old self).of(key).on(side) + count > Int.max_value())
  claim if fails { identical(self, old self) }
  claim if succeeds { @of(key).on(side) == (old self).of(key).on(side) + count }
  claim @of(key).on(side.other()) == (old self).of(key).on(side.other())
  claim every other: List<u8> {
    other == key or @tallies.get(other) == (old @tallies).get(other)
  }

  if count < 0 { fail :negative(count) }

  edit tally = @tallies.get_or_insert(key, Tally {})
  total = tally.on(side).checked_add(count) else fail :overflow
  match side {
    :left => tally.left = total
    :right => tally.right = total
  }
}

// A key that was never added has no records.
pub fn Counts.of(self, key: [u8]) -> Tally {
  claim if @tallies.has(key) { result == @tallies[key] } else { result.left + result.right == 0 }

  @tallies.get(key) else Tally {}
}
