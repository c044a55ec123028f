// Says whether a thing can happen to a reader, going by the positions that a search found.
import ./play { Move, Position, turn_at }
import ./rules {
  Route, destination, happens, is_impossible, is_reachable, is_route, is_route_to,
  is_shortest_route_to,
}
import ./search { Search, first_arrival_is_typical, found_is_reachable, misses_nothing }
import ./story { Story }

pub type Event = visit(scene: Size) | offer(choice: Size) | end(ending: Size) | stuck(scene: Size)

// What can be said of an event that a search didn't see.
pub type Verdict = impossible | undecided

// `first_seen` has the number of the first position at which each event happens.
pub type Survey { pub readonly search: Search, first_seen: Map<Event, Size> }
  claim is_record_of(@first_seen, @search, @search.positions.size)
  claim every at in 0..@search.positions.size {
    @search.positions[at].scene < @search.story.scenes.size
  }

// Whether this has the events of the search's first `count` positions, and no false ones.
spec fn is_record_of(first_seen: Map<Event, Size>, search: Search, count: Int) -> Bool {
  count <= search.positions.size
    and (every event, at in first_seen {
      at < search.positions.size
        and at <= count
        and happens(search.story, search.positions[at], event)
    })
    and every at in 0..count {
      every event: Event {
        if happens(search.story, search.positions[at], event) {
          first_seen.get(event) is some(first) and first <= at
        }
      }
    }
}

pub fn Survey.of(take search: Search) -> Survey {
  claim identical(result.search, old search)

  var first_seen = Map<Event, Size>()
  for at in 0..search.positions.size {
    events = events_at(search.story, search.positions[at])
    for done, event in events {
      invariant is_record_of(first_seen, search, at)
      invariant every earlier in 0..done { first_seen.has(events[earlier]) }

      if not first_seen.has(event) { first_seen[event] = at }
    }
  }

  Survey { search, first_seen }
}

fn events_at(story: Story, position: Position) -> List<Event> {
  claim every event: Event { result.has(event) == happens(story, position, event) }
  claim position.scene < story.scenes.size

  turn = turn_at(story, position)
  var events: List<Event> = turn.offered.map(choice => Event.offer(choice))
  events.push(:visit(position.scene))
  if turn.departure is some(:end(ending)) { events.push(:end(ending)) }
  if turn.departure is none and turn.offered.is_empty() { events.push(:stuck(position.scene)) }
  events
}

// Whether this happens at any position that was explored.
pub spec fn Survey.was_seen(self, event: Event) -> Bool {
  any at in 0..@search.positions.size { happens(@search.story, @search.positions[at], event) }
}

pub spec fn Survey.is_shown_soonest_by(self, route: [Move], event: Event) -> Bool {
  is_shortest_route_to(@search.story, @search.start, route, event)
}

pub fn Survey.saw(self, event: Event) -> Bool {
  claim result == @was_seen(event)

  @first_seen.has(event)
}

// Returns the verdict on every event that wasn't seen.
pub fn Survey.verdict(self) -> Verdict {
  claim (result == :impossible) == @search.is_finished
  claim if result == :impossible {
    every event: Event {
      @was_seen(event) != is_impossible(@search.story, @search.start, event)
    }
  }

  if not @search.is_finished { return :undecided }
  prove every event: Event {
    @was_seen(event) != is_impossible(@search.story, @search.start, event)
  } by {
    seen_is_possible(self, event)
    unseen_is_impossible(self, event)
  }

  :impossible
}

// Returns a shortest route on which this happens, if it was seen.
pub fn Survey.route_to(self, event: Event) -> List<Move>? {
  claim (result is not none) == @was_seen(event)
  claim if result is some(route) { @is_shown_soonest_by(route, event) }

  prove every position: Position {
    if @search.number(position) is some(at) and happens(@search.story, position, event) {
      @first_seen.get(event) is some(first) and first <= at
    }
  } by {
    first_arrival_is_typical(@search, position)
  }

  @search.route_to(try @first_seen.get(event))
}

proof fn unseen_is_impossible(survey: Survey, event: Event) {
  claim if survey.search.is_finished and not survey.was_seen(event) {
    is_impossible(survey.search.story, survey.search.start, event)
  }

  if not survey.search.is_finished or survey.was_seen(event) { return }
  search = survey.search
  prove every route: Route {
    not is_route_to(search.story, search.start, route.moves, event)
  } by {
    if is_route(search.story, search.start, route.moves) {
      misses_nothing(search, route.moves)
      first_arrival_is_typical(search, destination(search.start, route.moves))
    }
  }
}

proof fn seen_is_possible(survey: Survey, event: Event) {
  claim if survey.was_seen(event) {
    not is_impossible(survey.search.story, survey.search.start, event)
  }

  search = survey.search
  prove every at in 0..search.positions.size {
    is_reachable(search.story, search.start, search.positions[at])
  } by {
    found_is_reachable(search, at)
  }
}
