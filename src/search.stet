// Explores combinations of scene and flags, breadth first, so that each route is a shortest one.
part proofs/search

import ./flag_rules { combination, same_move_leads_alike, same_things_happen }
import ./mattering { Mattering }
import ./play { Move, Position, moves_from }
import ./rules {
  Places, Route, can_all_be_reached, connects, destination, is_reachable, is_route, leads,
  reaches_at_least, happens, stops,
}
import ./story { Story }
import ./survey { Event }

pub type Limit = Int where it >= 1, "has to be at least 1"

// How a position was first reached: from the position with this number, by this choice or a jump.
data Arrival { from: Size, choice: Size? }

// Combinations are numbered in the order that they were found. `positions` has the first arrival at
// each, with all of that reader's flags, and stands for the others. The first Arrival means
// nothing.
pub type Search {
  pub readonly story: Story,
  pub readonly start: Position,
  pub readonly combinations: Set<Position>,
  pub readonly positions: List<Position>,
  pub readonly is_finished: Bool,
  mattering: Mattering,
  arrivals: List<Arrival>,
}
  claim @mattering.is_of(@story)
  claim are_combinations_of(@story, @combinations, @positions)
  claim is_tree(@story, @start, @positions, @arrivals)
  claim is_breadth_first(@story, @combinations, @arrivals)
  claim @is_finished
    == every at in 0..@positions.size { is_explored(@story, @combinations, at, @positions.size) }

spec fn are_combinations_of(story: Story, found: Set<Position>, positions: [Position]) -> Bool {
  found.size == positions.size
    and every at, position in positions { found.key_at(at) == combination(story, position) }
}

// Every position but the start was reached by a real move from an earlier one.
spec fn is_tree(story: Story, start: Position, found: [Position], arrivals: [Arrival]) -> Bool {
  found.size > 0
    and arrivals.size == found.size
    and found[0] == start
    and every at in 1..found.size {
      arrivals[at].from < at
        and leads(story, found[arrivals[at].from], arrivals[at].choice, found[at])
    }
}

// No combination was explored until all the earlier ones had been.
spec fn is_breadth_first(story: Story, found: Set<Position>, arrivals: [Arrival]) -> Bool {
  every at, arrival in arrivals {
    every earlier in 0..arrival.from { is_explored(story, found, earlier, at) }
  }
}

// Every move from any arrival at the combination with this number leads to one of the first `count`
// that were found.
spec fn is_explored(story: Story, found: Set<Position>, at: Int, count: Int) -> Bool {
  0 <= at < found.size and every from: Position, choice: Size?, to: Position {
    if combination(story, from) == found.key_at(at) and leads(story, from, choice, to) {
      is_among_first(found, count, combination(story, to))
    }
  }
}

spec fn is_among_first(found: Set<Position>, count: Int, reached: Position) -> Bool {
  found.position(reached) is some(at) and at < count
}

// The number of moves by which the position with this number was first reached.
spec fn depth(arrivals: [Arrival], at: Int) -> Int {
  decreases at
  claim result >= 0

  if 0 < at < arrivals.size and arrivals[at].from < at {
    depth(arrivals, arrivals[at].from) + 1
  } else {
    0
  }
}

// A story with exactly `limit` combinations is finished, since none had to be left out.
pub fn explore(story: Story, limit: Limit) -> Search {
  claim play.opening(story) returns _
  claim result.story == story and result.start == play.opening(story)
  claim result.positions.size <= limit
  claim result.is_finished or result.positions.size == limit

  start = play.opening(story)
  mattering = Mattering.of(story)
  var positions: List<Position> = [start], combinations = Set<Position>()
  var arrivals: List<Arrival> = [Arrival { from: 0, choice: none }]
  combinations.add(mattering.combination_of(start))

  var from: Size = 0
  while from < positions.size {
    invariant is_tree(story, start, positions, arrivals) and positions.size <= limit
    invariant are_combinations_of(story, combinations, positions)
    invariant is_breadth_first(story, combinations, arrivals)
    invariant every at in 0..from { is_explored(story, combinations, at, positions.size) }

    moves = moves_from(story, positions[from])
    spec here = positions[from]
    for done, move in moves {
      invariant is_tree(story, start, positions, arrivals) and from < positions.size <= limit
      invariant are_combinations_of(story, combinations, positions)
      invariant is_breadth_first(story, combinations, arrivals)
      invariant positions[from] == here
      invariant every at in 0..from { is_explored(story, combinations, at, positions.size) }
      invariant every at in 0..done { combinations.has(combination(story, moves[at].to)) }

      reached = mattering.combination_of(move.to)
      if combinations.has(reached) { continue }
      if positions.size == limit {
        prove not is_explored(story, combinations, from, positions.size)
        return Search {
          story,
          start,
          combinations,
          positions,
          is_finished: false,
          mattering,
          arrivals,
        }
      }

      spec found_before = combinations
      combinations.put(reached)
      prove every at in 0..found_before.size {
        every count in 0..=found_before.size {
          if is_explored(story, found_before, at, count) {
            is_explored(story, combinations, at, count)
          }
        }
      }

      positions.push(move.to)
      arrivals.push(Arrival { from, choice: move.choice })
    }

    proof one_arrival_stands_for_all(story, combinations, from, here)
    from += 1
  }

  Search { story, start, combinations, positions, is_finished: true, mattering, arrivals }
}

// The number of this position's combination, if it was explored.
pub spec fn Search.number(self, position: Position) -> Int? {
  @combinations.position(combination(@story, position))
}

pub spec fn Search.has(self, position: Position) -> Bool { @number(position) is not none }

pub fn Search.look_up(self, take position: Position) -> Int? {
  claim result == @number(old position)

  @combinations.position(@mattering.combination_of(position))
}

// Returns the moves that take a reader from the start to the position with this number.
pub fn Search.route_to(self, number: Size) -> List<Move> {
  require number < @positions.size
  claim is_route(@story, @start, result)
  claim destination(@start, result) == @positions[number]
  claim @shorter_routes_end_before(result.size, number)

  proof depth_is_least(self, number)
  var backward = List<Move>(), at = number
  while at > 0 {
    invariant is_route(@story, @positions[at], backward.reversed())
    invariant destination(@positions[at], backward.reversed()) == @positions[number]
    invariant backward.size + depth(@arrivals, at) == depth(@arrivals, number)

    backward.push(Move { choice: @arrivals[at].choice, to: @positions[at] })
    at = @arrivals[at].from
  }

  backward.reversed()
}

// Whether every route of fewer than `size` moves ends at a combination with a lower number than
// this.
pub spec fn Search.shorter_routes_end_before(self, size: Int, number: Int) -> Bool {
  every route: Route {
    if is_route(@story, @start, route.moves) and route.moves.size < size {
      @number(destination(@start, route.moves)) is some(end) and end < number
    }
  }
}
