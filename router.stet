// Routes one sender's records, dealing each tiled key's records out in rotation.

import json { Json }
import ./counts { Count, Side, Tally }
import ./routing { Routing }

// For each side of a cut key, the turn that the sender began at, and how many records it has dealt.
type Rotation { first: Tally, dealt: Tally = Tally {} }

// It's unique because a copy would lose track of what the original had dealt.
pub unique type Router {
  pub readonly routing: Routing,
  pub readonly sender: Size,
  rotations: Map<List<u8>, Rotation>,
}
  claim every key: List<u8> { @rotations.has(key) == @routing.is_cut(key) }
  claim every key, rotation in @rotations { rotation.first == first_turns(@routing, @sender, key) }

// How many of a key's records have been routed. It stays at 0 for a key that isn't cut.
pub spec fn Router.dealt_count(self, side: Side, key: [u8]) -> Int {
  if @rotations.get(key) is some(rotation) { rotation.dealt.on(side) } else { 0 }
}

// Returns the row and the column at which a sender starts to deal a key's records.
pub fn first_turns(routing: Routing, sender: Size, key: [u8]) -> Tally {
  claim if sender == 0 or not routing.is_cut(key) { result == Tally {} }

  grid = routing.grids.get(key) else return Tally {}
  Tally { left: first_part(sender, grid.rows()), right: first_part(sender, grid.columns()) }
}

// A sender's leftover records go to the parts just after its first, so senders that start close
// together swamp those parts. Here the first `parts` senders each get a different part, in the
// order of their points on a circle, which spreads them evenly however few they are.
fn first_part(sender: Size, parts: Size) -> Count {
  require parts >= 1

  claim if sender % parts == 0 { result == 0 }

  own = golden_point(sender % parts)
  List.filled_by(parts, other => golden_point(other)).count(point => point < own)
}

// Each step is 0.618 of the way round a circle of 2^64, which lands in one of the widest gaps.
fn golden_point(steps: Size) -> u64 { u64(steps) *% 0x9e37_79b9_7f4a_7c15 }

// Senders are numbered from 0, and the number decides where each rotation starts.
pub fn Router.new(take routing: Routing, sender: Size) -> Router {
  claim identical(result.routing, old routing) and result.sender == sender
  claim every side: Side, key: List<u8> { result.dealt_count(side, key) == 0 }

  var rotations = Map<List<u8>, Rotation>()
  for key, grid in routing.grids {
    if grid.is_cut() {
      rotations[key] = Rotation { first: first_turns(routing, sender, key) }
    }
  }

  Router { routing, sender, rotations }
}

// Returns the workers that the next record has to be sent to.
pub fn Router.route(edit self, side: Side, key: [u8]) -> List<Int> {
  claim identical(@routing, old @routing) and @sender == old @sender

  // A cut key's records on each side get consecutive turns.
  claim result == @routing.route(
    side,
    key,
    first_turns(@routing, @sender, key).on(side) + (old self).dealt_count(side, key),
  )

  claim every other_side: Side, other_key: List<u8> {
    @dealt_count(other_side, other_key)
      == (old self).dealt_count(other_side, other_key)
        + Int(other_side == side and other_key == key and @routing.is_cut(key))
  }

  var turn = 0
  if edit @rotations.get(key) is some(rotation) {
    turn = rotation.first.on(side) + rotation.dealt.on(side)
    match side {
      :left => rotation.dealt.left += 1
      :right => rotation.dealt.right += 1
    }
  }

  @routing.route(side, key, turn)
}

// The tiled keys that one sender had records for. A worker sees only its own tile, so without these
// it can't tell a key with no partners from one whose partners all went elsewhere.
pub type Summary {
  pub readonly sender: Size,
  left_keys: List<List<u8>>,
  right_keys: List<List<u8>>,
}

pub Summary is Json

pub fn Summary.keys(self, side: Side) -> [List<u8>] {
  match side {
    :left => @left_keys
    :right => @right_keys
  }
}

pub spec fn Summary.has_same_keys(self, other: Summary) -> Bool {
  every side: Side, key: List<u8> { @keys(side).has(key) == other.keys(side).has(key) }
}

// Whether both have the same keys on each side, in any order.
internal fn Summary.repeats(self, first: Summary) -> Bool {
  claim result == first.has_same_keys(self)

  Set.of(@left_keys) == Set.of(first.left_keys) and Set.of(@right_keys) == Set.of(first.right_keys)
}

// Returns the message to send to every worker, after this sender's last record.
pub fn Router.finish(take self) -> Summary {
  claim result.sender == old @sender
  claim every side: Side, key: List<u8> {
    result.keys(side).has(key) == ((old self).dealt_count(side, key) > 0)
  }

  Summary {
    sender: @sender,
    left_keys: @rotations.filter((_, rotation) => rotation.dealt.left > 0).keys(),
    right_keys: @rotations.filter((_, rotation) => rotation.dealt.right > 0).keys(),
  }
}
