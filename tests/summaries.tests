// A worker that's given two different summaries from one sender refuses to report.

import codec
import json
import skewjoin {
  ConflictingSummaries, Receiver, Routing, SendersUnfinished, Side, Summary, Tally, UnknownSender,
  plan,
}
import ../helpers { counts_of }
import ./dealing { Delivery, deal, records_with, tally }

// One sender's join, before any worker has its summary. `lefts` has each worker's left records.
data Join { receivers: List<Receiver>, lefts: List<Int>, summary: Summary }

fn send_home(routing: Routing, records: Tally) -> Join {
  Delivery { inboxes, summaries } = deal(routing, [records_with("home", records)])
  var receivers = List.filled_by(routing.workers, worker => Receiver.new(routing, worker, 1))
  for worker, inbox in inboxes {
    for record in inbox { receivers[worker].add_record(record.side, record.key) }
  }

  Join { receivers, lefts: inboxes.map(inbox => tally(inbox).left), summary: summaries[0] }
}

// It cuts "home" 4 by 1.
fn home_routing() -> Routing { plan(counts_of([("home", 1000, 1)]), 4, 2).routing }

fn expect_conflict(receiver: Receiver, sender: Int) {
  for side in Side.all {
    expect receiver.unmatched_keys(side) fails ConflictingSummaries { sender }
    expect receiver.keys_of_unmatched_records(side) fails ConflictingSummaries { sender }
  }
}

test "with only this join's summary, a key that has lost its partner is reported once" {
  var join = send_home(home_routing(), Tally { left: 1000 }), keys = 0, records = 0
  for worker, edit receiver in join.receivers {
    receiver.add_summary(join.summary)
    keys += receiver.unmatched_keys(:left).size
    if receiver.keys_of_unmatched_records(:left).has("home") { records += join.lefts[worker] }
  }

  expect join.lefts == [250, 250, 250, 250] and keys == 1 and records == 1000
}

test "the first tile's worker lists an unmatched key, and every tile reports its own records" {
  expect home_routing().grids["home"].tiles == [[0], [1], [2], [3]]

  var join = send_home(home_routing(), Tally { left: 1000 })
  for worker, edit receiver in join.receivers {
    receiver.add_summary(join.summary)
    expect receiver.unmatched_keys(:left).has("home") == (worker == 0)
    expect receiver.keys_of_unmatched_records(:left).has("home")
  }
}

test "an old summary that comes alone is accepted, and hides an unmatched key" {
  stale = send_home(home_routing(), Tally { left: 1000, right: 1 }).summary
  var join = send_home(home_routing(), Tally { left: 1000 })
  for edit receiver in join.receivers {
    receiver.add_summary(stale)
    for side in Side.all {
      expect receiver.unmatched_keys(side).is_empty()
      expect receiver.keys_of_unmatched_records(side).is_empty()
    }
  }
}

test "given an old summary and a new one, every worker refuses the second and then every report" {
  stale = send_home(home_routing(), Tally { left: 1000, right: 1 }).summary
  var join = send_home(home_routing(), Tally { left: 1000 })
  (first, second) = each((stale, join.summary), (join.summary, stale))
  is_first_repeated = each(false, true)
  for edit receiver in join.receivers {
    receiver.add_summary(first)
    expect receiver.add_summary(second) fails ConflictingSummaries { sender: 0 }
    if is_first_repeated { receiver.add_summary(first) }
    expect_conflict(receiver, 0)
  }
}

// Reads a summary from JSON, where keys can come in any order, and more than once.
fn summary_of(sender: Int, left: [Str], right: [Str]) -> Summary {
  json.decode<Summary>(
    "\{\"sender\":{sender},\"left_keys\":{json_keys(left)},\"right_keys\":{json_keys(right)}}"
  )
}

fn json_keys(keys: [Str]) -> Text { json.encode(keys.map(key => codec.base64(key))) }

// It cuts both keys.
fn shop_routing() -> Routing {
  plan(counts_of([("home", 1000, 1000), ("cart", 1000, 1000)]), 4, 2).routing
}

test "a repeat in another order, and a summary from no sender of the join, change no report" {
  routing = shop_routing()
  var reported = List<Text>()
  for worker in 0..routing.workers {
    var receiver = Receiver.new(routing, worker, senders: 3)
    receiver.add_summary(summary_of(1, ["cart", "home"], []))
    receiver.add_summary(summary_of(1, ["home", "cart"], []))
    for key in ["home", "cart"] {
      expect receiver.add_summary(summary_of(3, [], [key])) fails UnknownSender { sender: 3 }
    }

    for sender in [0, 2] { receiver.add_summary(summary_of(sender, [], [])) }
    for key in receiver.unmatched_keys(:left) { reported.push(key.utf8_lossy()) }
    expect receiver.unmatched_keys(:right).is_empty()
  }

  expect reported.sorted() == ["cart", "home"]
}

test "the reports name the lowest sender whose summaries differ, even if another's is missing" {
  var receiver = Receiver.new(shop_routing(), 1, senders: 3)
  for sender in [2, 1] {
    receiver.add_summary(summary_of(sender, ["home"], []))
    expect receiver.add_summary(summary_of(sender, [], ["home"])) fails ConflictingSummaries {
      sender,
    }
  }

  expect_conflict(receiver, 1)
}

expect "{ConflictingSummaries { sender: 2 }}" == "two different summaries have come from sender 2"

type Page = home | cart
type Sender = Int where 0 <= it <= 2

data Pages { left: List<Page>, right: List<Page> }

fn Pages.summary(self, sender: Int) -> Summary {
  summary_of(sender, @left.map(page => page.name), @right.map(page => page.name))
}

fn Pages.is_same(self, other: Pages) -> Bool {
  Page.all.all(page => {
    @left.has(page) == other.left.has(page) and @right.has(page) == other.right.has(page)
  })
}

type Step = record(Side, Page) | summary(Sender, Pages) | repeat_first(Sender)

test "a worker reports just while it has one version of every sender's summary" (
  steps: List<Step>,
) {
  var receiver = Receiver.new(shop_routing(), 0, senders: 3)
  var given = List.filled(3, List<Pages>())
  for step in steps {
    match step {
      :record(side, page) => receiver.add_record(side, page.name)
      :summary(sender, pages) => {
        given[sender].push(pages)
        if pages.is_same(given[sender][0]) {
          receiver.add_summary(pages.summary(sender))
        } else {
          expect receiver.add_summary(pages.summary(sender)) fails ConflictingSummaries { sender }
        }
      }
      :repeat_first(sender) => if given[sender].first() is some(first) {
        shuffled = Pages { left: first.left.reversed(), right: first.right + first.right }
        receiver.add_summary(shuffled.summary(sender))
      }
    }

    if given.find_where(all => all.any(a => all.any(b => not a.is_same(b)))) is some(lowest) {
      expect_conflict(receiver, lowest)
      continue
    }

    missing = given.count(all => all.is_empty())
    for side in Side.all {
      if missing > 0 {
        expect receiver.unmatched_keys(side) fails SendersUnfinished { count: missing }
        expect receiver.keys_of_unmatched_records(side) fails SendersUnfinished { count: missing }
      } else {
        _ = receiver.unmatched_keys(side)
        _ = receiver.keys_of_unmatched_records(side)
      }
    }
  }
}
