// Joins page views to edits by the page's name, on six workers. Most of both are for the home page.

import skewjoin { Counts, Plan, Receiver, Router, Routing, Side, Summary }

const workers = 6

// Views are on the left, and edits on the right.
data Record { side: Side, page: Text }

fn sample_records() -> List<Record> {
  var records = List<Record>()
  for (page, views, edits) in [
    ("home", 900, 120),
    ("news", 200, 40),
    ("404", 700, 0),
    ("draft", 0, 3),
  ] {
    records.grow_by(views, Record { side: :left, page })
    records.grow_by(edits, Record { side: :right, page })
  }

  for article in 0..300 {
    records.grow_by(10, Record { side: :left, page: "article {article}" })
    records.grow_by(2, Record { side: :right, page: "article {article}" })
  }

  records
}

fn print_plan(plan: Plan) {
  for key, grid in plan.routing.grids {
    Console.print(
      "{key.utf8_lossy()} is cut {grid.rows()} by {grid.columns()}, on workers {grid.tiles}"
    )
  }

  Console.print("Copies: {plan.forecast.copies.left} views and {plan.forecast.copies.right} edits")
  Console.print("Peak load: {plan.forecast.peak_load()}, or {plan.peak_load_if_hashed} if hashed")
}

// A worker's part: an ordinary hash join, which here just counts its pairs.
fn count_pairs(inbox: [Record]) -> Int {
  var edits = Map<Text, Int>()
  for record in inbox {
    if record.side is :right { edits.increment(record.page) }
  }

  inbox.filter(record => record.side is :left).sum(view => edits.get(view.page) else 0)
}

fn print_unmatched(routing: Routing, worker: Int, inbox: [Record], summary: Summary) {
  var receiver = Receiver.new(routing, worker, senders: 1)
  for record in inbox { receiver.add_record(record.side, record.page) }
  receiver.add_summary(summary)

  for key in receiver.unmatched_keys(:left) { Console.print("  {key.utf8_lossy()} has no edits") }
  for key in receiver.unmatched_keys(:right) { Console.print("  {key.utf8_lossy()} has no views") }
}

fn main() {
  records = sample_records()
  var counts = Counts.new()
  for record in records { counts.add(record.side, record.page) }

  plan = skewjoin.plan(counts, workers, copy_cost: 4)
  print_plan(plan)

  var router = Router.new(plan.routing, sender: 0)
  var inboxes = List.filled(workers, List<Record>())
  for record in records {
    for worker in router.route(record.side, record.page) { inboxes[worker].push(record) }
  }

  summary = router.finish()
  for worker, inbox in inboxes {
    predicted = plan.forecast.workers[worker].pairs
    Console.print("Worker {worker} found {count_pairs(inbox)} pairs, of {predicted} predicted")
    print_unmatched(plan.routing, worker, inbox, summary)
  }
}
