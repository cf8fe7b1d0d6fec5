test "counts add up by key and side" {
  var counts = Counts.new()
  counts.add(:left, "a")
  counts.add(:left, "a", 4)
  counts.add(:right, "a", 2)
  counts.add(:right, [0xff, 0], 7)
  expect counts.of("a") == Tally { left: 5, right: 2 }
  expect counts.of([0xff, 0]) == Tally { right: 7 }
  expect counts.of("") == Tally {}
}

test "a count that's negative or overflows is refused" {
  var counts = Counts.new()
  counts.add(:left, "a", Int.max_value())
  expect counts.add(:right, "a", -1) fails :negative(-1)
  expect counts.add(:left, "a") fails :overflow
  expect counts.of("a") == Tally { left: Int.max_value() }
}
