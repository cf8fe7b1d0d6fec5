expect load(Tally { left: 3, right: 5 }, 0) == 15 + 8
expect load(Tally { left: 3, right: 5 }, 10) == 15 + 8 + 80
expect checked_load(Tally { left: 1 << 32, right: 1 << 31 }, 0) is none
expect checked_load(Tally { left: 1 }, Int.max_value()) is none

test "the first tiles get the records that are left over" {
  shape = Shape { rows: 2, columns: 3 }
  records = Tally { left: 5, right: 7 }
  expect shape.tile(records, 0, 0) == Tally { left: 3, right: 3 }
  expect shape.tile(records, 1, 1) == Tally { left: 2, right: 2 }
  expect shape.copies(records) == Tally { left: 10, right: 7 }
}
