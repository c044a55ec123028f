// What the findings promise about a story, in the terms of rules.stet. None of these claims
// mentions how the story was explored. Like a claim on `examine` itself, each covers every call
// that returns. Only claims use this module.
import ./findings { Asked, Unseen, examine, is_listed }
import ./loops {
  entrances_are_points_of_no_return, every_trap_is_entered, shows_a_trap,
  entrance_route_traps_soonest,
}
import ./play { Position, opening }
import ./rules {
  Route, destination, is_free_of_traps, is_impossible, is_point_of_no_return, is_shortest_route_to,
  is_trapped, is_written, reaches_at_least, traps_soonest,
}
import ./search { Limit, counts_exactly, explore }
import ./story { Story }

// **Routes can be followed,** and end as they say. None is longer than it has to be. `examine`
// claims this of the routes into endless loops, as part of `lists_the_entrances`.
pub proof fn routes_are_shortest(story: Story, limit: Limit, to: Size?) {
  require examine(story, limit, to) returns _

  spec found = examine(story, limit, to)
  claim every each in found.endings {
    is_shortest_route_to(story, opening(story), each.route, :end(each.number))
  }

  claim every each in found.dead_ends {
    is_shortest_route_to(story, opening(story), each.route, :stuck(each.number))
  }
}

// **The scene that was asked for gets a shortest route,** unless it wasn't seen.
pub proof fn the_answer_is_true(story: Story, limit: Limit, to: Size?) {
  require examine(story, limit, to) returns _

  spec found = examine(story, limit, to)
  claim found.asked?.scene == to
  claim if found.asked is some(asked) {
    is_true_answer(story, opening(story), asked, found.is_finished)
  }

  // The harm: the answer contradicts the report's list of unreachable or undecided scenes.
  claim if found.asked is some(asked) and is_written(story, asked.scene) {
    if found.unseen.scenes.has(asked.scene) {
      asked.answer == :unseen(found.unseen.verdict)
    } else {
      asked.answer is :route(_)
    }
  }
}

spec fn is_true_answer(story: Story, start: Position, asked: Asked, is_finished: Bool) -> Bool {
  match asked.answer {
    :route(route) => is_shortest_route_to(story, start, route, :visit(asked.scene))
    :unseen(:impossible) => is_finished and is_impossible(story, start, :visit(asked.scene))
    :unseen(:undecided) => not is_finished
  }
}

// **Only a finished search calls anything impossible,** and it lists exactly what is.
pub proof fn the_impossible_is_listed(story: Story, limit: Limit, to: Size?) {
  require examine(story, limit, to) returns _

  spec found = examine(story, limit, to)
  claim (found.unseen.verdict is :impossible) == found.is_finished
  claim if found.is_finished { lists_the_impossible(story, opening(story), found.unseen) }
}

pub spec fn lists_the_impossible(story: Story, start: Position, unseen: Unseen) -> Bool {
  (every number, scene in story.scenes {
    unseen.scenes.has(number)
      == (scene.written_on is not none and is_impossible(story, start, :visit(number)))
  })
    and (every choice in 0..story.choices.size {
      unseen.choices.has(choice) == is_impossible(story, start, :offer(choice))
    })
    and every ending in 0..story.endings.size {
      unseen.endings.has(ending) == is_impossible(story, start, :end(ending))
    }
}

// **A finished search misses no ending and no dead end.**
pub proof fn no_end_is_missed(story: Story, limit: Limit, to: Size?) {
  require examine(story, limit, to) returns _

  spec found = examine(story, limit, to)
  claim if found.is_finished {
    every ending in 0..story.endings.size {
      is_listed(found.endings, ending) or is_impossible(story, opening(story), :end(ending))
    }
  }

  claim if found.is_finished {
    every number: Size {
      (number < story.scenes.size and not is_written(story, number))
        or is_listed(found.dead_ends, number)
        or is_impossible(story, opening(story), :stuck(number))
    }
  }
}

// **An endless loop is a real trap,** and a finished search lists just the scenes where one begins.
pub proof fn endless_loops_are_traps(story: Story, limit: Limit, to: Size?) {
  require examine(story, limit, to) returns _

  spec found = examine(story, limit, to)
  spec start = opening(story)
  claim every each in found.endless_loops { is_trapped(story, destination(start, each.route)) }
  claim if found.is_finished {
    every each in found.endless_loops {
      is_point_of_no_return(story, start, destination(start, each.route))
    }
  }

  claim if found.is_finished {
    every position: Position {
      if is_point_of_no_return(story, start, position) {
        is_listed(found.endless_loops, position.scene)
      }
    }
  }

  // The harm: a route is trapped before its last move, so the writers mend the wrong choice.
  claim if found.is_finished {
    every each in found.endless_loops { traps_soonest(story, start, each.route, each.number) }
  }

  // The harm: a reader goes round forever, and the writers aren't told.
  claim if found.is_finished {
    found.endless_loops.is_empty() == is_free_of_traps(story, start)
  }

  search = explore(story, limit)
  entrances_are_points_of_no_return(search)
  every_trap_is_entered(story, start)
  prove every each in found.endless_loops {
    if found.is_finished { traps_soonest(story, start, each.route, each.number) }
  } by {
    entrance_route_traps_soonest(search, each.route, each.number)
  }

  // Any one loop shows that the story has a trap. Without this step, the proof needs a long search.
  prove found.endless_loops.is_empty() or not is_free_of_traps(story, start) by {
    if found.endless_loops.first() is some(first) {
      shows_a_trap(story, start, Route { moves: first.route })
    }
  }
}

// **The limit is kept,** and stops a search only if readers can reach more combinations.
pub proof fn the_limit_is_kept(story: Story, limit: Limit, to: Size?) {
  require examine(story, limit, to) returns _

  spec found = examine(story, limit, to)
  claim found.explored <= limit
  claim found.is_finished or found.explored == limit
  claim reaches_at_least(story, opening(story), found.explored)
  claim found.is_finished == not reaches_at_least(story, opening(story), found.explored + 1)

  counts_exactly(explore(story, limit))
}
