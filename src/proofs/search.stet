// What follows from the claims on a Search.
part of search

proof fn one_arrival_stands_for_all(story: Story, found: Set<Position>, at: Int, first: Position) {
  require 0 <= at < found.size and found.key_at(at) == combination(story, first)
  require every choice: Size?, to: Position {
    if leads(story, first, choice, to) { found.has(combination(story, to)) }
  }

  claim is_explored(story, found, at, found.size)

  prove every from: Position, choice: Size?, to: Position {
    if combination(story, from) == found.key_at(at) and leads(story, from, choice, to) {
      found.has(combination(story, to))
    }
  } by {
    same_move_leads_alike(story, from, first, Move { choice, to })
  }
}

// A finished search has found every combination that a reader can get to.
pub proof fn misses_nothing(search: Search, route: [Move]) {
  require search.is_finished and is_route(search.story, search.start, route)
  claim search.has(destination(search.start, route))

  if route.size > 0 { misses_nothing(search, route[..route.size - 1]) }
}

pub proof fn reachable_is_found(search: Search, position: Position) {
  require search.is_finished and is_reachable(search.story, search.start, position)
  claim search.has(position)

  prove every route: Route {
    if connects(search.story, search.start, route.moves, position) { search.has(position) }
  } by {
    misses_nothing(search, route.moves)
  }
}

pub proof fn found_is_reachable(search: Search, at: Int) {
  require 0 <= at < search.positions.size
  decreases at
  claim is_reachable(search.story, search.start, search.positions[at])

  if at == 0 {
    shows_reachable(search.story, search.start, Route { moves: [] })
    return
  }

  arrival = search.arrivals[at]
  move = Move { choice: arrival.choice, to: search.positions[at] }
  found_is_reachable(search, arrival.from)
  one_move_on(search.story, search.start, search.positions[arrival.from], move)
}

// A search counts only combinations that a reader can get to, and is finished just if there's no
// other.
pub proof fn counts_exactly(search: Search) {
  claim reaches_at_least(search.story, search.start, search.positions.size)
  claim search.is_finished
    == not reaches_at_least(search.story, search.start, search.positions.size + 1)

  story = search.story
  start = search.start
  found = search.positions
  prove every at in 0..found.size { is_reachable(story, start, found[at]) } by {
    found_is_reachable(search, at)
  }

  prove can_all_be_reached(story, start, Places { positions: found })
  if search.is_finished {
    prove every others: Places {
      if can_all_be_reached(story, start, others) { others.positions.size <= found.size }
    } by {
      prove every position in others.positions { search.has(position) } by {
        reachable_is_found(search, position)
      }

      pigeonhole(
        others.positions,
        position => combination(story, position),
        search.combinations.keys(),
      )
    }
  } else {
    prove every at in 0..found.size {
      is_explored(story, search.combinations, at, found.size)
        or reaches_at_least(story, start, found.size + 1)
    } by {
      explored_or_more(search, at)
    }
  }
}

proof fn explored_or_more(search: Search, at: Int) {
  require 0 <= at < search.positions.size
  require can_all_be_reached(search.story, search.start, Places { positions: search.positions })
  claim is_explored(search.story, search.combinations, at, search.positions.size)
    or reaches_at_least(search.story, search.start, search.positions.size + 1)

  story = search.story
  start = search.start
  found = search.positions
  prove every choice: Size?, to: Position {
    if leads(story, found[at], choice, to) and not search.has(to) {
      reaches_at_least(story, start, found.size + 1)
    }
  } by {
    one_move_on(story, start, found[at], Move { choice, to })
    prove can_all_be_reached(story, start, Places { positions: found + [to] })
  }

  if not reaches_at_least(story, start, found.size + 1) {
    one_arrival_stands_for_all(story, search.combinations, at, found[at])
  }
}

proof fn depth_is_least(search: Search, number: Int) {
  require 0 <= number < search.positions.size
  claim search.shorter_routes_end_before(depth(search.arrivals, number), number)

  prove every route: Route {
    if is_route(search.story, search.start, route.moves)
        and route.moves.size < depth(search.arrivals, number) {
      search.number(destination(search.start, route.moves)) is some(end) and end < number
    }
  } by {
    shorter_route_ends_before(search, number, route.moves)
  }
}

// Without its last move, the route ends before this position's parent, and so was explored first.
proof fn shorter_route_ends_before(search: Search, number: Int, route: [Move]) {
  require 0 <= number < search.positions.size
  require is_route(search.story, search.start, route)
    and route.size < depth(search.arrivals, number)
  decreases route.size
  claim search.number(destination(search.start, route)) is some(end) and end < number

  if route.size == 0 { return }
  before = route[..route.size - 1]
  shorter_route_ends_before(search, search.arrivals[number].from, before)
}

pub proof fn shows_reachable(story: Story, start: Position, route: Route) {
  require is_route(story, start, route.moves)
  claim is_reachable(story, start, destination(start, route.moves))
}

pub proof fn one_move_on(story: Story, start: Position, from: Position, move: Move) {
  require is_reachable(story, start, from) and leads(story, from, move.choice, move.to)
  claim is_reachable(story, start, move.to)

  prove every route: Route {
    if connects(story, start, route.moves, from) { is_reachable(story, start, move.to) }
  } by {
    shows_reachable(story, start, Route { moves: route.moves + [move] })
  }
}

// The first arrival at a combination has the same things happen to it as any other.
pub proof fn first_arrival_is_typical(search: Search, position: Position) {
  claim if search.number(position) is some(at) {
    0 <= at < search.positions.size
      and search.positions[at].scene == position.scene
      and stops(search.story, search.positions[at]) == stops(search.story, position)
      and every event: Event {
        happens(search.story, search.positions[at], event) == happens(search.story, position, event)
      }
  }

  if search.number(position) is some(at) {
    same_things_happen(search.story, search.positions[at], position)
  }
}
