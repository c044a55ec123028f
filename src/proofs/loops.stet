// Why marking back from the exits finds exactly the positions where a reader is shut in, and what
// that says about the story.
part of loops

// This takes a step of is_shut_in, for a route that the prover wouldn't think of.
proof fn follow(search: Search, position: Position, route: Route) {
  require is_shut_in(search, position) and is_route(search.story, position, route.moves)
  claim search.has(destination(position, route.moves))
  claim not stops(search.story, destination(position, route.moves))
}

proof fn shut_in_was_found(search: Search, position: Position) {
  claim if is_shut_in(search, position) { search.has(position) }

  if is_shut_in(search, position) { follow(search, position, Route { moves: [] }) }
}

proof fn stays_shut_in(search: Search, from: Position, to: Position) {
  require has_move(search.story, from, to)
  claim if is_shut_in(search, from) { is_shut_in(search, to) }

  if not is_shut_in(search, from) { return }
  prove every choice: Size? {
    if leads(search.story, from, choice, to) { is_shut_in(search, to) }
  } by {
    prove every route: Route {
      if is_route(search.story, to, route.moves) {
        search.has(destination(to, route.moves))
          and not stops(search.story, destination(to, route.moves))
      }
    } by {
      follow(search, from, Route { moves: [Move { choice, to }] + route.moves })
    }
  }
}

// Whether a reader is shut in depends only on their combination.
proof fn shut_in_goes_by_number(search: Search, position: Position) {
  claim if search.number(position) is some(at) {
    0 <= at < search.positions.size
      and search.positions[at].scene == position.scene
      and is_shut_in(search, search.positions[at]) == is_shut_in(search, position)
  }

  at = search.number(position) else return

  // If either one is shut in, so is the other.
  are_shut_in_alike(search, position, search.positions[at])
  are_shut_in_alike(search, search.positions[at], position)
}

proof fn are_shut_in_alike(search: Search, a: Position, b: Position) {
  require combination(search.story, a) == combination(search.story, b)
  claim if is_shut_in(search, a) { is_shut_in(search, b) }

  if not is_shut_in(search, a) { return }
  prove every route: Route {
    if is_route(search.story, b, route.moves) {
      search.has(destination(b, route.moves))
        and not stops(search.story, destination(b, route.moves))
    }
  } by {
    follow_alike(search, a, b, route.moves)
  }
}

proof fn follow_alike(search: Search, a: Position, b: Position, route: [Move]) {
  require combination(search.story, a) == combination(search.story, b)
  require is_shut_in(search, a) and is_route(search.story, b, route)
  decreases route.size
  claim search.has(destination(b, route)) and not stops(search.story, destination(b, route))

  if route.first() is some(move) {
    next = same_move(search.story, a, move)
    same_move_leads_alike(search.story, b, a, move)
    stays_shut_in(search, a, next)
    follow_alike(search, next, move.to, route[1..])
  } else {
    same_things_happen(search.story, a, b)
  }
}

proof fn edge_stays_shut_in(search: Search, from: Int, to: Int) {
  require is_edge(search, from, to)
  claim if is_shut_in(search, search.positions[from]) { is_shut_in(search, search.positions[to]) }

  if not is_shut_in(search, search.positions[from]) { return }
  prove every end: Position {
    if has_move(search.story, search.positions[from], end) and search.number(end) == to {
      is_shut_in(search, search.positions[to])
    }
  } by {
    stays_shut_in(search, search.positions[from], end)
    shut_in_goes_by_number(search, end)
  }
}

// The graph has a move from any arrival at a combination, and not just from the first.
proof fn move_is_in_graph(search: Search, from: Position, to: Position) {
  require has_move(search.story, from, to)
  claim if search.number(from) is some(at) {
    if search.number(to) is some(end) { is_edge(search, at, end) } else { is_exit(search, at) }
  }

  at = search.number(from) else return
  first = search.positions[at]
  prove every choice: Size? {
    if leads(search.story, from, choice, to) {
      any end: Position {
        has_move(search.story, first, end) and search.number(end) == search.number(to)
      }
    }
  } by {
    same_move_leads_alike(search.story, from, first, Move { choice, to })
  }
}

proof fn trapping_move_is_a_fall(search: Search, from: Position, to: Position) {
  require has_move(search.story, from, to)
    and not is_shut_in(search, from)
    and is_shut_in(search, to)
  claim if search.number(from) is some(brink) {
    search.number(to) is some(end)
      and is_fall(search, brink, end)
      and search.positions[end].scene == to.scene
  }

  shut_in_was_found(search, to)
  move_is_in_graph(search, from, to)
  shut_in_goes_by_number(search, from)
}

// Each brink has a real move that shuts a reader in, and no entrance but the start lacks one.
proof fn brinks_are_real(search: Search, brinks: [Size?]) {
  require are_first_brinks(search, brinks, search.positions.size)
  claim every scene, brink in brinks {
    if brink is some(from) {
      from < search.positions.size and any to: Position {
        has_move(search.story, search.positions[from], to)
          and is_shut_in(search, to)
          and to.scene == scene
      }
    }
  }

  claim every position: Position {
    if is_entrance(search, position) {
      position == search.start or brinks.get(position.scene) is some(some(_))
    }
  }

  prove every position: Position {
    if search.number(position) is some(at) {
      search.positions[at].scene == position.scene
        and is_shut_in(search, search.positions[at]) == is_shut_in(search, position)
    }
  } by {
    shut_in_goes_by_number(search, position)
  }

  prove every from: Position, to: Position {
    if search.has(from)
        and has_move(search.story, from, to)
        and not is_shut_in(search, from)
        and is_shut_in(search, to) {
      brinks.get(to.scene) is some(some(_))
    }
  } by {
    trapping_move_is_a_fall(search, from, to)
  }
}

proof fn exit_is_open(search: Search, at: Int) {
  require is_exit(search, at)
  claim not is_shut_in(search, search.positions[at])

  here = search.positions[at]
  if not is_shut_in(search, here) { return }
  follow(search, here, Route { moves: [] })
  prove every to: Position {
    if has_move(search.story, here, to) { search.has(to) }
  } by {
    stays_shut_in(search, here, to)
    follow(search, to, Route { moves: [] })
  }
}

// Whether no position that's left unmarked is an exit, or has a move to a marked one.
spec fn is_closed(search: Search, marks: [Bool]) -> Bool {
  marks.size == search.positions.size and every from, is_marked in marks {
    if not is_marked {
      not is_exit(search, from) and every to in 0..marks.size {
        if is_edge(search, from, to) { not marks[to] }
      }
    }
  }
}

proof fn unmarked_is_shut_in(search: Search, marks: [Bool], at: Int) {
  require is_closed(search, marks) and 0 <= at < marks.size and not marks[at]
  claim is_shut_in(search, search.positions[at])

  here = search.positions[at]
  prove every route: Route {
    if is_route(search.story, here, route.moves) {
      search.has(destination(here, route.moves))
        and not stops(search.story, destination(here, route.moves))
    }
  } by {
    stays_unmarked(search, marks, at, route.moves)
    first_arrival_is_typical(search, destination(here, route.moves))
  }
}

proof fn stays_unmarked(search: Search, marks: [Bool], at: Int, route: [Move]) {
  require is_closed(search, marks) and 0 <= at < marks.size and not marks[at]
  require is_route(search.story, search.positions[at], route)
  decreases route.size
  claim search.number(destination(search.positions[at], route)) is some(end) and not marks[end]

  last = route.last() else return
  before = route[..route.size - 1]
  stays_unmarked(search, marks, at, before)
  from = destination(search.positions[at], before)
  move_is_in_graph(search, from, last.to)
}

// A shorter entrance route would make its last move from an earlier position.
proof fn first_brink_is_nearest(search: Search, from: Int, route: [Move], last: Move) {
  require 0 <= from < search.positions.size
  require connects(search.story, search.start, route, search.positions[from])
  require search.shorter_routes_end_before(route.size, from)
  require leads(search.story, search.positions[from], last.choice, last.to)
  require not is_shut_in(search, search.positions[from]) and is_shut_in(search, last.to)
  require every earlier in 0..from {
    every to in 0..search.positions.size {
      if is_fall(search, earlier, to) { search.positions[to].scene != last.to.scene }
    }
  }

  claim shuts_in_soonest(search, route + [last], last.to.scene)
  claim is_entrance(search, last.to)

  prove every other: Route {
    if shuts_in_on_arrival(search, other.moves, last.to.scene) { other.moves.size > route.size }
  } by {
    if other.moves.last() is some(move) {
      before = Route { moves: other.moves[..other.moves.size - 1] }
      trapping_move_is_a_fall(search, destination(search.start, before.moves), move.to)
    } else {
      is_never_freed(search, route, 0)
    }
  }
}

// A reader who's shut in partway along a route is still shut in at its end.
proof fn is_never_freed(search: Search, route: [Move], count: Int) {
  require is_route(search.story, search.start, route) and 0 <= count <= route.size
  decreases route.size - count
  claim if is_shut_in(search, position_after(search.start, route, count)) {
    is_shut_in(search, destination(search.start, route))
  }

  if count == route.size { return }
  stays_shut_in(search, position_after(search.start, route, count), route[count].to)
  is_never_freed(search, route, count + 1)
}

pub proof fn entrances_are_points_of_no_return(search: Search) {
  claim every position: Position {
    if is_entrance(search, position) { search.has(position) and is_trapped(search.story, position) }
  }

  claim if search.is_finished {
    every position: Position {
      is_entrance(search, position) == is_point_of_no_return(search.story, search.start, position)
    }
  }

  prove every position: Position {
    if is_shut_in(search, position) { search.has(position) and is_trapped(search.story, position) }
  } by {
    follow(search, position, Route { moves: [] })
  }

  if not search.is_finished { return }
  prove every at in 0..search.positions.size {
    is_reachable(search.story, search.start, search.positions[at])
  } by {
    found_is_reachable(search, at)
  }

  prove every position: Position {
    if is_reachable(search.story, search.start, position) {
      search.has(position) and is_shut_in(search, position) == is_trapped(search.story, position)
    }
  } by {
    reachable_is_found(search, position)
    shut_in_is_trapped(search, position)
  }

  prove every from: Position, choice: Size?, to: Position {
    if is_reachable(search.story, search.start, from) and leads(search.story, from, choice, to) {
      is_reachable(search.story, search.start, to)
    }
  } by {
    one_move_on(search.story, search.start, from, Move { choice, to })
  }
}

pub proof fn entrance_route_traps_soonest(search: Search, route: [Move], scene: Int) {
  require search.is_finished and shuts_in_soonest(search, route, scene)
  claim traps_soonest(search.story, search.start, route, scene)

  shutting_in_is_trapping(search, route, scene)
}

proof fn shutting_in_is_trapping(search: Search, route: [Move], scene: Int) {
  require search.is_finished and is_route(search.story, search.start, route)
  claim shuts_in_on_arrival(search, route, scene)
    == traps_on_arrival(search.story, search.start, route, scene)

  prove every count in 0..=route.size {
    is_shut_in(search, position_after(search.start, route, count))
      == is_trapped(search.story, position_after(search.start, route, count))
  } by {
    shows_reachable(search.story, search.start, Route { moves: route[..count] })
    shut_in_is_trapped(search, position_after(search.start, route, count))
  }

  prove every count in 0..route.size {
    if is_shut_in(search, position_after(search.start, route, count)) {
      is_shut_in(search, position_after(search.start, route, route.size - 1))
    }
  } by {
    is_never_freed(search, route[..route.size - 1], count)
  }
}

proof fn shut_in_is_trapped(search: Search, position: Position) {
  require search.is_finished and is_reachable(search.story, search.start, position)
  claim is_shut_in(search, position) == is_trapped(search.story, position)

  prove every route: Route {
    if is_route(search.story, position, route.moves) {
      search.has(destination(position, route.moves))
    }
  } by {
    stays_reachable(search, position, route.moves)
    reachable_is_found(search, destination(position, route.moves))
  }
}

proof fn stays_reachable(search: Search, position: Position, route: [Move]) {
  require is_reachable(search.story, search.start, position)
    and is_route(search.story, position, route)
  decreases route.size
  claim is_reachable(search.story, search.start, destination(position, route))

  last = route.last() else return
  stays_reachable(search, position, route[..route.size - 1])
  one_move_on(search.story, search.start, destination(position, route[..route.size - 1]), last)
}

pub proof fn shows_a_trap(story: Story, start: Position, route: Route) {
  claim if is_route(story, start, route.moves)
      and is_trapped(story, destination(start, route.moves)) {
    not is_free_of_traps(story, start)
  }
}

// A reader who ends up trapped passed a point of no return on the way.
pub proof fn every_trap_is_entered(story: Story, start: Position) {
  claim is_free_of_traps(story, start)
    or any position: Position { is_point_of_no_return(story, start, position) }

  prove every route: Route {
    if is_route(story, start, route.moves) and is_trapped(story, destination(start, route.moves)) {
      any position: Position { is_point_of_no_return(story, start, position) }
    }
  } by {
    passes_a_point_of_no_return(story, start, route.moves)
  }
}

proof fn passes_a_point_of_no_return(story: Story, start: Position, route: [Move]) {
  require is_route(story, start, route) and is_trapped(story, destination(start, route))
  decreases route.size
  claim any position: Position { is_point_of_no_return(story, start, position) }

  if route.size == 0 { return }

  before = route[..route.size - 1]
  if is_trapped(story, destination(start, before)) {
    passes_a_point_of_no_return(story, start, before)
  } else {
    shows_reachable(story, start, Route { moves: before })
  }
}
