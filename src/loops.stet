// Finds where a reader is left going round forever, with moves to make but no ending ahead.
//
// These terms go by what a search explored:
// - An *exit* is a position where the story stops, or one with a move that was left unexplored.
// - A reader is *shut in* at an explored position that has no route to an exit.
// - A *fall* is a move that shuts a reader in, and its *brink* is the position that it's made from.
// - An *entrance* is where a fall ends, or the start if a reader is shut in there.
// - An *entrance route* leads from the start to an entrance, and isn't shut in until it gets there.
//
// A reader who's shut in is trapped, as rules.stet defines it. If the search finished, every
// trapped reader is shut in too, and the entrances are exactly the points of no return.
part proofs/loops

import ./flag_rules { combination, same_move, same_move_leads_alike, same_things_happen }
import ./play { Move, Position, moves_from }
import ./rules {
  Route, connects, destination, has_move, is_free_of_traps, is_point_of_no_return, is_reachable,
  is_route, is_trapped, leads, position_after, stops, traps_on_arrival, traps_soonest,
}
import ./search {
  Search, first_arrival_is_typical, found_is_reachable, one_move_on, reachable_is_found,
  shows_reachable,
}
import ./story { Story }

// Whether a reader here is known to be trapped: all that lies ahead was explored, and none of it
// stops the story.
pub spec fn is_shut_in(search: Search, position: Position) -> Bool {
  every route: Route {
    if is_route(search.story, position, route.moves) {
      search.has(destination(position, route.moves))
        and not stops(search.story, destination(position, route.moves))
    }
  }
}

// Whether a reader is shut in here, and either begins here or can come from a place where they
// weren't.
pub spec fn is_entrance(search: Search, position: Position) -> Bool {
  is_shut_in(search, position)
    and (position == search.start or any from: Position {
      is_reachable(search.story, search.start, from)
        and search.has(from)
        and not is_shut_in(search, from)
        and has_move(search.story, from, position)
    })
}

// Whether a reader can follow this route, and its last move shuts them in, on arriving at this
// scene. A route with no moves counts if they're shut in from the beginning.
pub spec fn shuts_in_on_arrival(search: Search, route: [Move], scene: Int) -> Bool {
  end = destination(search.start, route)
  is_route(search.story, search.start, route)
    and end.scene == scene
    and is_shut_in(search, end)
    and (route.is_empty()
      or not is_shut_in(search, position_after(search.start, route, route.size - 1)))
}

pub spec fn shuts_in_soonest(search: Search, route: [Move], scene: Int) -> Bool {
  shuts_in_on_arrival(search, route, scene) and every other: Route {
    if shuts_in_on_arrival(search, other.moves, scene) { other.moves.size >= route.size }
  }
}

spec fn are_entrance_routes(search: Search, routes: [List<Move>?]) -> Bool {
  every scene, best in routes {
    if best is some(route) {
      shuts_in_soonest(search, route, scene)
        and is_entrance(search, destination(search.start, route))
    }
  }
}

// Returns, for each scene, a shortest entrance route that ends there, if any does.
// Positions are numbered in the order of their routes, by length and then by choices, so the first
// fall into a scene from its first brink settles a tie as well.
pub fn entrance_routes(search: Search) -> List<List<Move>?> {
  claim result.size == search.story.scenes.size
  claim are_entrance_routes(search, result)
  claim every position: Position {
    if is_entrance(search, position) { result.get(position.scene) is some(some(_)) }
  }

  graph = Graph.of(search)
  can_leave = graph.leads_to_an_exit()
  brinks = graph.first_brinks(can_leave)
  proof brinks_are_real(search, brinks)
  var routes: List<List<Move>?> = search.story.scenes.map(_ => none)
  if not can_leave[0] { routes[search.start.scene] = [] }

  // One position can be the brink for thousands of scenes, so its moves are only listed once.
  distinct_brinks = Set.of(brinks.filter_map(brink => brink))
  for from in distinct_brinks {
    invariant are_entrance_routes(search, routes)
    invariant can_leave[0] or routes[search.start.scene] is not none
    invariant every scene, brink in brinks {
      if brink is some(number) and not _rest.has(number) { routes[scene] is not none }
    }

    moves = moves_from(search.story, search.positions[from])
    spec earlier_routes = routes
    for done, move in moves {
      invariant are_entrance_routes(search, routes)
      invariant every scene, best in earlier_routes { best is none or routes[scene] is not none }

      invariant every earlier in moves[..done] {
        if is_shut_in(search, earlier.to) and brinks.get(earlier.to.scene) == some(some(from)) {
          routes[earlier.to.scene] is not none
        }
      }

      proof shut_in_was_found(search, move.to)
      proof shut_in_goes_by_number(search, move.to)
      to = search.look_up(move.to) else continue
      scene = move.to.scene
      if not can_leave[to] and brinks[scene] == from and routes[scene] is none {
        route = search.route_to(from)
        proof first_brink_is_nearest(search, from, route, move)
        routes[scene] = route + [move]
      }
    }
  }

  routes
}

// `sources[at]` has the positions with a move to that one.
type Graph { search: read Search, sources: List<List<Size>>, exits: List<Size> }
  claim are_sources(@search, @sources, @search.positions.size)
  claim are_exits(@search, @exits, @search.positions.size)

// Whether this has exactly the moves from the first `count` positions.
spec fn are_sources(search: Search, sources: [List<Size>], count: Int) -> Bool {
  sources.size == search.positions.size
    and count <= sources.size
    and (every to, row in sources {
      every from in row { from < sources.size and is_edge(search, from, to) }
    })
    and every from in 0..count {
      every to, row in sources {
        if is_edge(search, from, to) { row.has(from) }
      }
    }
}

spec fn is_edge(search: Search, from: Int, to: Int) -> Bool {
  0 <= from < search.positions.size and 0 <= to < search.positions.size and any end: Position {
    has_move(search.story, search.positions[from], end) and search.number(end) == to
  }
}

spec fn are_exits(search: Search, exits: [Size], count: Int) -> Bool {
  (every at in exits { is_exit(search, at) }) and every at in 0..count {
    if is_exit(search, at) { exits.has(at) }
  }
}

// An exit is a position where the story stops, or one with a move that the limit left unexplored,
// since that may lead anywhere. A dead end counts as a stop, because it has a report of its own.
spec fn is_exit(search: Search, at: Int) -> Bool {
  0 <= at < search.positions.size
    and (stops(search.story, search.positions[at]) or any to: Position {
      has_move(search.story, search.positions[at], to) and not search.has(to)
    })
}

fn Graph.of(search: Search) -> Graph {
  claim identical(result.search, search)

  var sources: List<List<Size>> = List.filled_by(search.positions.size, _ => [])
  var exits = List<Size>()
  for from in 0..search.positions.size {
    Node { targets, is_an_exit } = node_at(search, from)
    if is_an_exit { exits.push(from) }
    for done, to in targets {
      invariant are_sources(search, sources, from)
      invariant every earlier in 0..done { sources[targets[earlier]].has(from) }

      sources[to].push(from)
    }
  }

  Graph { search, sources, exits }
}

// One position in the graph. `targets` has the numbers of those that it has a move to.
data Node { targets: List<Int>, is_an_exit: Bool }

fn node_at(search: Search, from: Size) -> Node {
  require from < search.positions.size
  claim every to in result.targets { is_edge(search, from, to) }
  claim every to in 0..search.positions.size {
    if is_edge(search, from, to) { result.targets.has(to) }
  }

  claim result.is_an_exit == is_exit(search, from)

  moves = moves_from(search.story, search.positions[from])
  var targets = List<Int>(), is_an_exit = moves.is_empty()
  spec listed = moves
  for done, move in take moves {
    invariant every at in 0..done {
      if search.number(listed[at].to) is some(to) { targets.has(to) } else { is_an_exit }
    }

    invariant if is_an_exit { is_exit(search, from) } else { not listed.is_empty() }

    if search.look_up(move.to) is some(to) { targets.push(to) } else { is_an_exit = true }
  }

  Node { targets, is_an_exit }
}

fn Graph.leads_to_an_exit(self) -> List<Bool> {
  claim result.size == @search.positions.size
  claim every at, can_leave in result {
    can_leave == not is_shut_in(@search, @search.positions[at])
  }

  var can_leave = List.filled(@sources.size, false), waiting = copy @exits
  for done, at in @exits {
    invariant every other, is_marked in can_leave {
      if is_marked { @exits.has(other) }
    }

    invariant every earlier in 0..done { can_leave[@exits[earlier]] }

    can_leave[at] = true
  }

  prove every at in @exits { not is_shut_in(@search, @search.positions[at]) } by {
    exit_is_open(@search, at)
  }

  while waiting.pop() is some(at) {
    invariant are_marked_rightly(@search, can_leave, waiting)
    invariant every other, is_marked in can_leave {
      if is_marked and not waiting.has(other) {
        every source in @sources[other] { can_leave[source] }
      }
    }

    for done, source in @sources[at] {
      invariant are_marked_rightly(@search, can_leave, waiting) and can_leave[at]
      invariant every other, is_marked in can_leave {
        if is_marked and other != at and not waiting.has(other) {
          every each in @sources[other] { can_leave[each] }
        }
      }

      invariant every earlier in 0..done { can_leave[@sources[at][earlier]] }

      if can_leave[source] { continue }
      proof edge_stays_shut_in(@search, source, at)
      can_leave[source] = true
      waiting.push(source)
    }
  }

  prove every at, is_marked in can_leave {
    is_marked or is_shut_in(@search, @search.positions[at])
  } by {
    if not is_marked { unmarked_is_shut_in(@search, can_leave, at) }
  }

  can_leave
}

// Whether every exit is marked, only positions that lead to one are, and those waiting are among
// them.
spec fn are_marked_rightly(search: Search, marks: [Bool], waiting: [Size]) -> Bool {
  marks.size == search.positions.size
    and (every at in waiting { at < marks.size and marks[at] })
    and every at, is_marked in marks {
      if is_marked { not is_shut_in(search, search.positions[at]) } else { not is_exit(search, at) }
    }
}

// Whether the move between the positions with these numbers is one that shuts a reader in.
spec fn is_fall(search: Search, from: Int, to: Int) -> Bool {
  is_edge(search, from, to)
    and not is_shut_in(search, search.positions[from])
    and is_shut_in(search, search.positions[to])
}

// Whether each scene has the first position with a fall into it, going by the falls to the first
// `count` positions.
spec fn are_first_brinks(search: Search, brinks: [Size?], count: Int) -> Bool {
  (every scene, brink in brinks {
    if brink is some(from) {
      any to in 0..search.positions.size {
        is_fall(search, from, to) and search.positions[to].scene == scene
      }
    }
  })
    and every to in 0..count {
      every from in 0..search.positions.size {
        if is_fall(search, from, to) {
          brinks.get(search.positions[to].scene) is some(some(first)) and first <= from
        }
      }
    }
}

// Returns, for each scene, the first brink with a fall into that scene.
fn Graph.first_brinks(self, can_leave: [Bool]) -> List<Size?> {
  proved require can_leave.size == @search.positions.size
  proved require every at, is_open in can_leave {
    is_open == not is_shut_in(@search, @search.positions[at])
  }

  claim result.size == @search.story.scenes.size
  claim are_first_brinks(@search, result, @search.positions.size)

  var brinks: List<Size?> = @search.story.scenes.map(_ => none)
  for at, sources in @sources {
    if can_leave[at] { continue }
    scene = @search.positions[at].scene
    for done, from in sources {
      invariant are_first_brinks(@search, brinks, at)
      invariant every earlier in 0..done {
        if can_leave[sources[earlier]] {
          brinks.get(scene) is some(some(first)) and first <= sources[earlier]
        }
      }

      if can_leave[from] { brinks[scene] = min(from, brinks[scene] else from) }
    }
  }

  brinks
}
