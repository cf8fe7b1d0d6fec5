test "left records go along rows, and right records down columns" {
  grid = Grid.of([[5, 1, 4], [0, 2, 3]]) else panic("it's a valid grid")
  expect [0, 1, 2, -1].map(turn => grid.route(:left, turn))
    == [[5, 1, 4], [0, 2, 3], [5, 1, 4], [0, 2, 3]]
  expect [0, 1, 2, 3].map(turn => grid.route(:right, turn)) == [[5, 0], [1, 2], [4, 3], [5, 0]]
}

test "a grid that's empty, ragged or uses a worker twice is refused" {
  expect Grid.of([]) is none
  expect Grid.of([[]]) is none
  expect Grid.of([[0, 1], [2]]) is none
  expect Grid.of([[0, 0]]) is none
  expect Grid.of([[0, 1], [2, 0]]) is none
}
