// Routes one sender's records, dealing each tiled key's records out in rotation.

import json { Json }
import ./counts { Side, Tally }
import ./routing { Routing }

// It's unique because a copy would lose track of what the original had dealt.
pub unique type Router {
  pub readonly routing: Routing,
  pub readonly sender: Size,
  dealt: Map<List<u8>, Tally>,
}
  claim every key: List<u8> { @dealt.has(key) == @routing.is_cut(key) }

// How many of a key's records have been routed. It stays at 0 for a key that isn't cut.
pub spec fn Router.dealt_count(self, side: Side, key: [u8]) -> Int {
  if @dealt.get(key) is some(dealt) { dealt.on(side) } else { 0 }
}

// Senders are numbered from 0. Each starts its rotation at its own number, so that many senders
// with a few records each don't all choose the first row.
pub fn Router.new(take routing: Routing, sender: Size) -> Router {
  claim identical(result.routing, old routing) and result.sender == sender
  claim every side: Side, key: List<u8> { result.dealt_count(side, key) == 0 }

  var dealt = Map<List<u8>, Tally>()
  for key, grid in routing.grids {
    if grid.rows() > 1 or grid.columns() > 1 { dealt[key] = Tally {} }
  }

  Router { routing, sender, dealt }
}

// Returns the workers that the next record has to be sent to.
pub fn Router.route(edit self, side: Side, key: [u8]) -> List<Int> {
  claim identical(@routing, old @routing) and @sender == old @sender

  // A cut key's records on each side get consecutive turns, starting at the sender's number.
  claim result == @routing.route(side, key, @sender + (old self).dealt_count(side, key))
  claim every other_side: Side, other_key: List<u8> {
    @dealt_count(other_side, other_key)
      == (old self).dealt_count(other_side, other_key)
        + Int(other_side == side and other_key == key and @routing.is_cut(key))
  }

  var turn: Int = @sender
  if edit @dealt.get(key) is some(dealt) {
    turn += dealt.on(side)
    match side {
      :left => dealt.left += 1
      :right => dealt.right += 1
    }
  }

  @routing.route(side, key, turn)
}

// The tiled keys that one sender had records for. A worker sees only its own tile, so without these
// it can't tell a key with no partners from one whose partners all went elsewhere.
pub type Summary {
  pub readonly sender: Size,
  left_keys: List<List<u8>>,
  right_keys: List<List<u8>>,
}

pub Summary is Json

pub fn Summary.keys(self, side: Side) -> [List<u8>] {
  match side {
    :left => @left_keys
    :right => @right_keys
  }
}

// Returns the message to send to every worker, after this sender's last record.
pub fn Router.finish(take self) -> Summary {
  claim result.sender == old @sender
  claim every side: Side, key: List<u8> {
    result.keys(side).has(key) == ((old self).dealt_count(side, key) > 0)
  }

  Summary {
    sender: @sender,
    left_keys: @dealt.filter((_, dealt) => dealt.left > 0).keys(),
    right_keys: @dealt.filter((_, dealt) => dealt.right > 0).keys(),
  }
}
