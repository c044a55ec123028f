// Finds where a reader is left going round forever, with moves to make but no ending ahead.
import ./play { moves_from }
import ./search { Search }

// Returns the numbers of the positions at which a reader becomes trapped, one for each scene that
// has any, in the order of the scenes.
pub fn points_of_no_return(search: Search) -> List<Size> {
  graph = Graph.of(search)
  can_leave = graph.leads_to_an_exit()
  var first: List<Size?> = search.story.scenes.map(_ => none)
  for at, sources in graph.sources {
    is_entrance = not can_leave[at] and (at == 0 or sources.any(source => can_leave[source]))
    scene = search.positions.key_at(at).scene
    if is_entrance and first[scene] is none { first[scene] = at }
  }

  first.filter_map(at => at)
}

// `sources[at]` has the positions with a move to that one.
//
// An exit is a position where the story stops, or one with a move that the limit left unexplored,
// since that may lead anywhere. A dead end counts as a stop, because it has a report of its own.
type Graph { sources: List<List<Size>>, exits: List<Size> }

fn Graph.of(search: Search) -> Graph {
  var graph = Graph { sources: List.filled_by(search.positions.size, _ => []), exits: [] }
  for from in 0..search.positions.size {
    moves = moves_from(search.story, search.positions.key_at(from))
    targets = moves.filter_map(move => search.positions.position(move.to))
    if moves.is_empty() or targets.size < moves.size { graph.exits.push(from) }
    for to in targets { graph.sources[to].push(from) }
  }

  graph
}

fn Graph.leads_to_an_exit(self) -> List<Bool> {
  var can_leave = List.filled(@sources.size, false), waiting = copy @exits
  for at in @exits { can_leave[at] = true }
  while waiting.pop() is some(at) {
    for source in @sources[at] {
      if can_leave[source] { continue }
      can_leave[source] = true
      waiting.push(source)
    }
  }

  can_leave
}
