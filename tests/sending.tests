// A routing and a summary are sent between machines as JSON.

import json
import skewjoin { Router, Routing, Summary, plan }
import ../helpers { KeyNumber, Workers, counts_of, numbered_counts }

test "a routing reads back the same" (
  rows: List<(KeyNumber, u8, u8)>,
  workers: Workers,
  seed: u64,
) {
  routing = plan(numbered_counts(rows), workers, 1, seed: seed).routing
  received = json.decode<Routing>(json.encode(routing))
  expect received.workers == workers and received.seed == seed
  expect received.grids.map((key, grid) => (copy key, copy grid.tiles))
    == routing.grids.map((key, grid) => (copy key, copy grid.tiles))
}

test "machines that count in different orders send the same JSON" (
  rows: List<(KeyNumber, u8, u8)>,
  workers: Workers,
  copy_cost: u8,
  seed: u64,
) {
  forward = plan(numbered_counts(rows), workers, copy_cost, seed: seed)
  backward = plan(numbered_counts(rows.reversed()), workers, copy_cost, seed: seed)
  expect json.encode(forward.routing) == json.encode(backward.routing)
}

test "the JSON keeps its form, so that other versions can read it" {
  routing = plan(counts_of([("hot", 100, 100)]), 4, 1).routing
  expect json.encode(routing) == `{"workers":4,"seed":0,"grids":[["aG90",[[0,1],[2,3]]]]}`

  var router = Router.new(routing, 7)
  _ = router.route(:left, "hot")
  _ = router.route(:right, "cold")
  text = json.encode(router.finish())
  expect text == `{"sender":7,"left_keys":["aG90"],"right_keys":[]}`
  expect json.encode(json.decode<Summary>(text)) == text
}

test "a routing from another machine routes by its seed and its grids" {
  text = `{"workers":1000,"seed":18364758544493064720,"grids":[["aG90",[[5,1,4],[0,2,3]]]]}`
  routing = json.decode<Routing>(text)
  expect routing.route(:left, "hot", 1) == [0, 2, 3]
  expect routing.route(:right, "hot", 2) == [4, 3]
  expect routing.route(:left, "cold", 0) == [978]
  expect routing.route(:right, "Customer 1234 ", 0) == [20]
  expect json.encode(routing) == text
}

test "a routing that's read may have more workers than can be planned for" {
  routing = json.decode<Routing>(`{"workers":1000000000000,"seed":0,"grids":[]}`)
  expect routing.route(:left, "a", 0) == [Int(u64(0xd24e_c4f1_a98c_6e5b) % 1_000_000_000_000)]
}

test "a routing that would lose or repeat pairs is refused" {
  text = each(
    `{"workers":0,"seed":0,"grids":[]}`,
    `{"workers":4,"grids":[]}`,
    `{"workers":4,"seed":0}`,
    `{"workers":4,"seed":0,"grids":[["aG90",[]]]}`,
    `{"workers":4,"seed":0,"grids":[["aG90",[[0,1],[2]]]]}`,
    `{"workers":4,"seed":0,"grids":[["aG90",[[0,1],[2,0]]]]}`,
    `{"workers":4,"seed":0,"grids":[["aG90",[[0,4]]]]}`,
    `{"workers":4,"seed":0,"grids":[["aG90",[[-1]]]]}`,
    `{"workers":4,"seed":0,"grids":[["aG90",[[0]]],["aG90",[[1]]]]}`,
  )

  expect json.decode<Routing>(text) fails json.Error { .. }
}

test "a summary reads back with each side's keys, and is refused if a part is missing" {
  summary = json.decode<Summary>(`{"sender":2,"left_keys":["aG90"],"right_keys":["/wA=",""]}`)
  expect summary.sender == 2
  expect summary.keys(:left) == [copy "hot".bytes] and summary.keys(:right) == [[0xff, 0], []]

  text = each(
    `{"sender":-1,"left_keys":[],"right_keys":[]}`,
    `{"left_keys":[],"right_keys":[]}`,
    `{"sender":0,"left_keys":[]}`,
    `{"sender":0,"right_keys":[]}`,
  )

  expect json.decode<Summary>(text) fails json.Error { .. }
}
