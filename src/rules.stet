// What a story means. Only claims use this module, and it shares no logic with the code that plays
// a scene, so that each checks the other.
import ./flag_rules { combination }
import ./flags { Flags }
import ./play { Departure, Move, Position }
import ./story { Arm, Consequence, Condition, Step, Story }
import ./survey { Event }

// How things stand partway through a scene.
pub spec data Reading { flags: Flags, offered: List<Size>, departure: Departure? }

// A reader who leaves by a jump or an ending isn't offered a choice too.
pub spec fn Reading.is_consistent(self) -> Bool { @departure is none or @offered.is_empty() }

pub spec fn is_met(condition: Condition, flags: Flags) -> Bool {
  match condition {
    :otherwise => true
    :fixed(value) => value
    :flag(flag) => flags.is_true(flag)
    :negated(inner) => not is_met(inner, flags)
    :all_of(parts) => every part in parts { is_met(part, flags) }
    :any_of(parts) => any part in parts { is_met(part, flags) }
  }
}

// The steps run in order, until one leaves the scene.
pub spec fn after_steps(steps: [Step], at: Int, now: Reading) -> Reading {
  claim if now.is_consistent() { result.is_consistent() }

  if now.departure is not none or not 0 <= at < steps.size { return now }
  after_steps(steps, at + 1, after_step(steps[at], now))
}

// Leaving a scene withdraws the choices that it has listed, since the reader never sees them.
pub spec fn after_step(step: Step, now: Reading) -> Reading {
  claim if now.departure is none { result.is_consistent() }

  match step {
    :change(flag, value, _) => Reading {
      ..now,
      flags: now.flags.changed(flag, is_met(value, now.flags)),
    }
    :branch(arms) => after_arms(arms, 0, now)
    :offer(choice) => Reading { ..now, offered: now.offered + [choice] }
    :jump(scene) => Reading { ..now, offered: [], departure: :jump(scene) }
    :end(ending) => Reading { ..now, offered: [], departure: :end(ending) }
  }
}

// Only the first arm whose condition is met runs.
pub spec fn after_arms(arms: [Arm], at: Int, now: Reading) -> Reading {
  claim if now.is_consistent() { result.is_consistent() }

  if not 0 <= at < arms.size { return now }
  if is_met(arms[at].condition, now.flags) { return after_steps(arms[at].steps, 0, now) }
  after_arms(arms, at + 1, now)
}

pub spec fn is_written(story: Story, scene: Int) -> Bool {
  0 <= scene < story.scenes.size and story.scenes[scene].written_on is not none
}

// How the scene turns out for a reader who arrives at this position.
pub spec fn outcome(story: Story, position: Position) -> Reading {
  arrival = Reading { flags: position.flags, offered: [], departure: none }
  scene = story.scenes.get(position.scene) else return arrival
  after_steps(scene.steps, 0, arrival)
}

pub spec fn after_consequences(consequences: [Consequence], flags: Flags) -> Flags {
  last = consequences.last() else return flags
  after_consequences(consequences[..consequences.size - 1], flags).changed(last.flag, last.value)
}

// Whether a reader can get from one position to the next by this choice, or by a jump if it's none.
pub spec fn leads(story: Story, from: Position, choice: Size?, to: Position) -> Bool {
  end = outcome(story, from)
  taken = choice else return end.departure == :jump(to.scene) and to.flags == end.flags
  end.offered.has(taken)
    and taken < story.choices.size
    and to.scene == story.choices[taken].target
    and to.flags == after_consequences(story.choices[taken].consequences, end.flags)
}

// These have no limit on their size, as a plain List would, so a claim about every Route covers
// routes of any length.
pub spec data Route { moves: List<Move> }
pub spec data Places { positions: List<Position> }

// Where a reader is after the first `count` moves of a route.
pub spec fn position_after(start: Position, route: [Move], count: Int) -> Position {
  if 0 < count <= route.size { route[count - 1].to } else { start }
}

pub spec fn destination(start: Position, route: [Move]) -> Position {
  position_after(start, route, route.size)
}

// Whether a reader can make each of these moves in turn.
pub spec fn is_route(story: Story, start: Position, route: [Move]) -> Bool {
  every at, move in route {
    leads(story, position_after(start, route, at), move.choice, move.to)
  }
}

// Whether a reader can follow this route, and it ends at this position.
pub spec fn connects(story: Story, start: Position, route: [Move], end: Position) -> Bool {
  is_route(story, start, route) and destination(start, route) == end
}

pub spec fn is_reachable(story: Story, start: Position, position: Position) -> Bool {
  any route: Route { connects(story, start, route.moves, position) }
}

pub spec fn can_all_be_reached(story: Story, start: Position, places: Places) -> Bool {
  places.positions.all_distinct(position => combination(story, position))
    and every position in places.positions { is_reachable(story, start, position) }
}

// Whether readers can get to this many different combinations, or more.
pub spec fn reaches_at_least(story: Story, start: Position, count: Int) -> Bool {
  any places: Places {
    places.positions.size >= count and can_all_be_reached(story, start, places)
  }
}

// Whether this happens to a reader who arrives at this position.
pub spec fn happens(story: Story, position: Position, event: Event) -> Bool {
  end = outcome(story, position)
  match event {
    :visit(scene) => position.scene == scene
    :offer(choice) => end.offered.has(choice)
    :end(ending) => end.departure == :end(ending)
    :stuck(scene) => position.scene == scene and end.offered.is_empty() and end.departure is none
  }
}

// Whether a reader can follow this route, and this happens where it ends.
pub spec fn is_route_to(story: Story, start: Position, route: [Move], event: Event) -> Bool {
  is_route(story, start, route) and happens(story, destination(start, route), event)
}

// Whether this happens at the end of this route, and on no shorter one.
pub spec fn is_shortest_route_to(
  story: Story,
  start: Position,
  route: [Move],
  event: Event,
) -> Bool {
  is_route_to(story, start, route, event) and every other: Route {
    if is_route_to(story, start, other.moves, event) { other.moves.size >= route.size }
  }
}

// Whether this happens on no route, however long.
pub spec fn is_impossible(story: Story, start: Position, event: Event) -> Bool {
  every route: Route { not is_route_to(story, start, route.moves, event) }
}

// Whether the story stops here, at an ending, a dead end or a missing scene.
pub spec fn stops(story: Story, position: Position) -> Bool {
  outcome(story, position).departure is some(:end(_))
    or happens(story, position, :stuck(position.scene))
}

// Whether the story never stops for a reader at this position, whatever they choose.
pub spec fn is_trapped(story: Story, position: Position) -> Bool {
  every route: Route {
    if is_route(story, position, route.moves) {
      not stops(story, destination(position, route.moves))
    }
  }
}

pub spec fn has_move(story: Story, from: Position, to: Position) -> Bool {
  any choice: Size? { leads(story, from, choice, to) }
}

// Whether some reader is trapped here, and wasn't a move earlier.
pub spec fn is_point_of_no_return(story: Story, start: Position, position: Position) -> Bool {
  is_trapped(story, position)
    and (position == start or any from: Position {
      is_reachable(story, start, from)
        and not is_trapped(story, from)
        and has_move(story, from, position)
    })
}

// Whether a reader can follow this route to this scene, and is trapped at its end but not before.
pub spec fn traps_on_arrival(story: Story, start: Position, route: [Move], scene: Int) -> Bool {
  is_route(story, start, route)
    and destination(start, route).scene == scene
    and is_trapped(story, destination(start, route))
    and every count in 0..route.size { not is_trapped(story, position_after(start, route, count)) }
}

// Whether this route traps a reader on arriving at this scene, and no shorter one does.
pub spec fn traps_soonest(story: Story, start: Position, route: [Move], scene: Int) -> Bool {
  traps_on_arrival(story, start, route, scene) and every other: Route {
    if traps_on_arrival(story, start, other.moves, scene) { other.moves.size >= route.size }
  }
}

// Whether no reader is ever trapped.
pub spec fn is_free_of_traps(story: Story, start: Position) -> Bool {
  every route: Route {
    if is_route(story, start, route.moves) {
      not is_trapped(story, destination(start, route.moves))
    }
  }
}
