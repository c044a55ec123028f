// What the count of problems says about a story. Only claims use this module.
import ./flag_change_rules { has_flag_change_never_made, is_never_made }
import ./findings { Unseen, examine }
import ./play { Position, opening }
import ./promises {
  endless_loops_are_traps, lists_the_impossible, no_end_is_missed, routes_are_shortest,
  the_impossible_is_listed,
}
import ./rules {
  Route, connects, destination, is_free_of_traps, is_impossible, is_point_of_no_return, is_route,
  is_route_to, is_trapped, is_written, outcome, stops,
}
import ./search { Limit }
import ./story { Story }
import ./survey { Event }

spec fn can_happen(story: Story, start: Position, event: Event) -> Bool {
  not is_impossible(story, start, event)
}

// Whether nothing is wrong with a story, apart from how its flags are spelled.
pub spec fn is_sound(story: Story, start: Position) -> Bool {
  (every number, scene in story.scenes {
    scene.written_on is not none and can_happen(story, start, :visit(number))
  })
    and (every scene: Size { is_impossible(story, start, :stuck(scene)) })
    and (every choice in 0..story.choices.size { can_happen(story, start, :offer(choice)) })
    and (every ending in 0..story.endings.size { can_happen(story, start, :end(ending)) })
    and is_free_of_traps(story, start)
    and not has_flag_change_never_made(story)
}

// Whether a reader can still get to an ending, whatever they've chosen so far.
pub spec fn can_always_end(story: Story, start: Position) -> Bool {
  every route: Route {
    if is_route(story, start, route.moves) { can_end(story, destination(start, route.moves)) }
  }
}

spec fn can_end(story: Story, position: Position) -> Bool {
  any route: Route {
    is_route(story, position, route.moves)
      and outcome(story, destination(position, route.moves)).departure is some(:end(_))
  }
}

// The number of things that are wrong with a story, apart from how its flags are spelled.
pub spec fn fault_count(story: Story, start: Position) -> Int {
  scenes = range_list(0, story.scenes.size)
  scenes.count(scene => not is_written(story, scene))
    + scenes.count(scene => is_dead_end(story, start, scene))
    + scenes.count(scene => is_endless_loop(story, start, scene))
    + scenes.count(scene => is_unreachable(story, start, scene))
    + range_list(0, story.choices.size).count(choice => is_never_offered(story, start, choice))
    + range_list(0, story.endings.size).count(ending => is_never_reached(story, start, ending))
    + range_list(0, story.flag_changes.size).count(flag_change => is_never_made(story, flag_change))
}

spec fn is_dead_end(story: Story, start: Position, scene: Int) -> Bool {
  is_written(story, scene) and not is_impossible(story, start, :stuck(scene))
}

spec fn is_endless_loop(story: Story, start: Position, scene: Int) -> Bool {
  any position: Position {
    position.scene == scene and is_point_of_no_return(story, start, position)
  }
}

spec fn is_unreachable(story: Story, start: Position, scene: Int) -> Bool {
  is_written(story, scene) and is_impossible(story, start, :visit(scene))
}

spec fn is_never_offered(story: Story, start: Position, choice: Int) -> Bool {
  0 <= choice < story.choices.size and is_impossible(story, start, :offer(choice))
}

spec fn is_never_reached(story: Story, start: Position, ending: Int) -> Bool {
  0 <= ending < story.endings.size and is_impossible(story, start, :end(ending))
}

// Even at the limit, a problem is only counted if something is really wrong.
pub proof fn problems_are_real(story: Story, limit: Limit, to: Size?) {
  claim if examine(story, limit, to) returns found {
    if found.problem_count() > found.suspect_flags.size { not is_sound(story, opening(story)) }
  }

  if examine(story, limit, to) returns found {
    start = opening(story)
    routes_are_shortest(story, limit, to)
    the_impossible_is_listed(story, limit, to)
    endless_loops_are_traps(story, limit, to)

    // The first entry of any list shows a fault.
    prove found.dead_ends.is_empty() or not is_sound(story, start) by {
      if found.dead_ends.first() is some(first) {
        shows_possible(story, start, Route { moves: first.route }, :stuck(first.number))
        one_fault_is_enough(story, start, first.number)
      }
    }

    prove every each in found.endless_loops { not is_free_of_traps(story, start) }
    prove if found.never_made.size > 0 {
      is_never_made(story, found.never_made[0]) and not is_sound(story, start)
    }

    if found.is_finished { the_impossible_is_a_fault(story, start, found.unseen) }
  }
}

proof fn the_impossible_is_a_fault(story: Story, start: Position, unseen: Unseen) {
  require unseen.is_part_of(story) and lists_the_impossible(story, start, unseen)
  claim if unseen.scenes.size + unseen.choices.size + unseen.endings.size > 0 {
    not is_sound(story, start)
  }

  // Whichever list isn't empty, its first entry is a fault. The three cases go alike.
  if unseen.scenes.first() is some(scene) {
    prove is_unreachable(story, start, scene)
    one_fault_is_enough(story, start, scene)
  } else if unseen.choices.first() is some(choice) {
    prove is_never_offered(story, start, choice)
    one_fault_is_enough(story, start, choice)
  } else if unseen.endings.first() is some(ending) {
    prove is_never_reached(story, start, ending)
    one_fault_is_enough(story, start, ending)
  }
}

proof fn one_fault_is_enough(story: Story, start: Position, number: Size) {
  claim if is_dead_end(story, start, number) { not is_sound(story, start) }
  claim if is_unreachable(story, start, number) { not is_sound(story, start) }
  claim if is_never_offered(story, start, number) { not is_sound(story, start) }
  claim if is_never_reached(story, start, number) { not is_sound(story, start) }
}

pub proof fn no_problem_is_missed(story: Story, limit: Limit, to: Size?) {
  claim if examine(story, limit, to) returns found {
    if found.is_finished and found.problem_count() == found.suspect_flags.size {
      is_sound(story, opening(story))
    }
  }

  if examine(story, limit, to) returns _ {
    the_impossible_is_listed(story, limit, to)
    no_end_is_missed(story, limit, to)
    endless_loops_are_traps(story, limit, to)
  }
}

pub proof fn problems_are_counted(story: Story, limit: Limit, to: Size?) {
  claim if examine(story, limit, to) returns found {
    if found.is_finished {
      found.problem_count() == fault_count(story, opening(story)) + found.suspect_flags.size
    }
  }

  if examine(story, limit, to) returns found {
    if not found.is_finished { return }
    start = opening(story)
    routes_are_shortest(story, limit, to)
    the_impossible_is_listed(story, limit, to)
    no_end_is_missed(story, limit, to)
    endless_loops_are_traps(story, limit, to)
    prove every each in found.dead_ends {
      not is_impossible(story, start, :stuck(each.number))
    } by {
      shows_possible(story, start, Route { moves: each.route }, :stuck(each.number))
    }

    prove every each in found.endless_loops {
      is_endless_loop(story, start, each.number) and each.number < story.scenes.size
    } by {
      shows_possible(story, start, Route { moves: each.route }, :visit(each.number))
    }

    scene_count = story.scenes.size
    size_is_count(
      found.dead_ends.map(each => each.number),
      scene_count,
      scene => is_dead_end(story, start, scene),
    )
    size_is_count(
      found.endless_loops.map(each => each.number),
      scene_count,
      scene => is_endless_loop(story, start, scene),
    )
    size_is_count(found.unseen.scenes, scene_count, scene => is_unreachable(story, start, scene))
    size_is_count(
      found.unseen.choices,
      story.choices.size,
      choice => is_never_offered(story, start, choice),
    )
    size_is_count(
      found.unseen.endings,
      story.endings.size,
      ending => is_never_reached(story, start, ending),
    )
    size_is_count(
      found.never_made,
      story.flag_changes.size,
      flag_change => is_never_made(story, flag_change),
    )
  }
}

pub proof fn a_sound_story_can_always_end(story: Story, start: Position) {
  claim if is_sound(story, start) { can_always_end(story, start) }

  if not is_sound(story, start) { return }
  prove every route: Route {
    if is_route(story, start, route.moves) { can_end(story, destination(start, route.moves)) }
  } by {
    here = destination(start, route.moves)
    prove not is_trapped(story, here)
    prove every onward: Route {
      if is_route(story, here, onward.moves) and stops(story, destination(here, onward.moves)) {
        can_end(story, here)
      }
    } by {
      end = destination(here, onward.moves)
      joined = Route { moves: route.moves + onward.moves }
      prove connects(story, start, joined.moves, end)
    }
  }
}

// A list that has each wanted number once is as long as the count of those numbers.
proof fn size_is_count(numbers: [Size], size: Int, is_wanted: fn(Int) -> Bool) {
  require numbers.all_distinct(number => number)
  require every number in numbers { number < size and is_wanted(number) }
  require every number in 0..size {
    if is_wanted(number) {
      any each in numbers { each == number }
    }
  }

  claim numbers.size == range_list(0, size).count(is_wanted)

  wanted = range_list(0, size).filter(is_wanted)
  prove every number in numbers { range_list(0, size)[number] == number and wanted.has(number) }
  pigeonhole(numbers, number => Int(number), wanted)
  pigeonhole(wanted, number => number, numbers.map(number => Int(number)))
}

proof fn shows_possible(story: Story, start: Position, route: Route, event: Event) {
  require is_route_to(story, start, route.moves, event)
  claim not is_impossible(story, start, event)
}
