// Explores combinations of scene and flags, breadth first, so that each route is a shortest one.
part proofs/search

import ./play { Move, Position, moves_from }
import ./rules {
  Places, Route, can_all_be_reached, connects, destination, is_reachable, is_route, leads,
  reaches_at_least,
}
import ./story { Story }

pub type Limit = Int where it >= 1, "has to be at least 1"

// How a position was first reached: from the position with this number, by this choice or a jump.
data Arrival { from: Size, choice: Size? }

// Positions are numbered in the order that they were found. The first one's Arrival means nothing.
pub type Search {
  pub readonly story: Story,
  pub readonly start: Position,
  pub readonly positions: Set<Position>,
  pub readonly is_finished: Bool,
  arrivals: List<Arrival>,
}
  claim is_tree(@story, @start, @positions, @arrivals)
  claim is_breadth_first(@story, @positions, @arrivals)
  claim @is_finished
    == every at in 0..@positions.size { is_explored(@story, @positions, at, @positions.size) }

// Every position but the start was reached by a real move from an earlier one.
spec fn is_tree(story: Story, start: Position, found: Set<Position>, arrivals: [Arrival]) -> Bool {
  found.size > 0
    and arrivals.size == found.size
    and found.key_at(0) == start
    and every at in 1..found.size {
      arrivals[at].from < at
        and leads(story, found.key_at(arrivals[at].from), arrivals[at].choice, found.key_at(at))
    }
}

// No position was explored until all the earlier ones had been.
spec fn is_breadth_first(story: Story, found: Set<Position>, arrivals: [Arrival]) -> Bool {
  every at, arrival in arrivals {
    every earlier in 0..arrival.from { is_explored(story, found, earlier, at) }
  }
}

// Every move from the position with this number leads to one of the first `count` that were found.
spec fn is_explored(story: Story, found: Set<Position>, at: Int, count: Int) -> Bool {
  0 <= at < found.size and every choice: Size?, to: Position {
    if leads(story, found.key_at(at), choice, to) { is_among_first(found, count, to) }
  }
}

pub spec fn is_among_first(found: Set<Position>, count: Int, position: Position) -> Bool {
  found.position(position) is some(at) and at < count
}

// The number of moves by which the position with this number was first reached.
spec fn depth(arrivals: [Arrival], at: Int) -> Int {
  decreases at
  claim result >= 0

  if 0 < at < arrivals.size and arrivals[at].from < at {
    depth(arrivals, arrivals[at].from) + 1
  } else {
    0
  }
}

// A story with exactly `limit` positions is finished, since none had to be left out.
pub fn explore(story: Story, limit: Limit) -> Search {
  claim play.opening(story) returns _
  claim result.story == story and result.start == play.opening(story)
  claim result.positions.size <= limit
  claim result.is_finished or result.positions.size == limit

  start = play.opening(story)
  var positions = Set<Position>(), arrivals: List<Arrival> = [Arrival { from: 0, choice: none }]
  positions.add(start)

  var from: Size = 0
  while from < positions.size {
    invariant is_tree(story, start, positions, arrivals) and positions.size <= limit
    invariant is_breadth_first(story, positions, arrivals)
    invariant every at in 0..from { is_explored(story, positions, at, positions.size) }

    moves = moves_from(story, positions.key_at(from))
    spec here = positions.key_at(from)
    for done, move in moves {
      invariant is_tree(story, start, positions, arrivals) and from < positions.size <= limit
      invariant is_breadth_first(story, positions, arrivals)
      invariant positions.key_at(from) == here
      invariant every at in 0..from { is_explored(story, positions, at, positions.size) }
      invariant every at in 0..done { positions.has(moves[at].to) }

      if positions.has(move.to) { continue }
      if positions.size == limit {
        prove not is_explored(story, positions, from, positions.size)
        return Search { story, start, positions, is_finished: false, arrivals }
      }

      positions.add(move.to)
      arrivals.push(Arrival { from, choice: move.choice })
    }

    from += 1
  }

  Search { story, start, positions, is_finished: true, arrivals }
}

// Returns the moves that take a reader from the start to the position with this number.
pub fn Search.route_to(self, number: Size) -> List<Move> {
  require number < @positions.size
  claim is_route(@story, @start, result)
  claim destination(@start, result) == @positions.key_at(number)
  claim @shorter_routes_end_before(result.size, number)

  proof depth_is_least(self, number)
  var backward = List<Move>(), at = number
  while at > 0 {
    invariant is_route(@story, @positions.key_at(at), backward.reversed())
    invariant destination(@positions.key_at(at), backward.reversed()) == @positions.key_at(number)
    invariant backward.size + depth(@arrivals, at) == depth(@arrivals, number)

    backward.push(Move { choice: @arrivals[at].choice, to: @positions.key_at(at) })
    at = @arrivals[at].from
  }

  backward.reversed()
}

// Whether every route of fewer than `size` moves ends at a position with a lower number than this.
pub spec fn Search.shorter_routes_end_before(self, size: Int, number: Int) -> Bool {
  every route: Route {
    if is_route(@story, @start, route.moves) and route.moves.size < size {
      is_among_first(@positions, number, destination(@start, route.moves))
    }
  }
}
