// Routes one sender's records, dealing each tiled key's records out in rotation.

import ./counts { Side, Tally }
import ./routing { Routing }

// It's unique because a copy would lose track of what the original had dealt.
pub unique type Router {
  pub readonly routing: Routing,
  sender: Size,

  // Has each key that's cut into several tiles, and no other.
  dealt: Map<List<u8>, Tally>,
}

// Senders are numbered from 0. Each starts its rotation at its own number, so that many senders
// with a few records each don't all choose the first row.
pub fn Router.new(take routing: Routing, sender: Size) -> Router {
  claim identical(result.routing, old routing)

  var dealt = Map<List<u8>, Tally>()
  for key, grid in routing.grids {
    if grid.rows() > 1 or grid.columns() > 1 { dealt[key] = Tally {} }
  }

  Router { routing, sender, dealt }
}

// Returns the workers that the next record has to be sent to.
pub fn Router.route(edit self, side: Side, key: [u8]) -> List<Int> {
  claim identical(@routing, old @routing)
  claim any chosen: Int { result == @routing.route(side, key, chosen) }

  var turn: Int = @sender
  if edit @dealt.get(key) is some(dealt) {
    turn += dealt.on(side)
    match side {
      :left => dealt.left += 1
      :right => dealt.right += 1
    }
  }

  @routing.route(side, key, turn)
}
