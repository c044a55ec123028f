// Everything that the proofreader has to say about a story, before it's put into words.
import ./crowding { Crowd, largest_crowd }
import ./flag_changes
import ./loops { is_entrance, shuts_in_soonest }
import ./names { MissingScene, SuspectFlag }
import ./play { Move, Position, opening }
import ./rules { destination, is_route_to, is_written }
import ./search { Limit, Search, explore }
import ./story { Story }
import ./survey { Survey, Verdict }

// `number` is an ending's or a scene's.
pub data Reached { number: Size, route: List<Move> }

// The written scenes, choices and endings that exploration didn't come to.
pub data Unseen { verdict: Verdict, scenes: List<Size>, choices: List<Size>, endings: List<Size> }

// The scene that a writer asked for a route to, and what came of looking for one.
pub data Asked { scene: Size, answer: Answer }
pub type Answer = route(List<Move>) | unseen(Verdict)

pub data Findings {
  explored: Size,
  is_finished: Bool,
  crowd: Crowd?,
  endings: List<Reached>,
  dead_ends: List<Reached>,
  endless_loops: List<Reached>,
  unseen: Unseen,
  missing_scenes: List<MissingScene>,
  never_made: List<Size>,
  suspect_flags: List<SuspectFlag>,
  asked: Asked?,
}

// These claims tie the findings to the search. promises.stet has what they say about the story.
pub fn examine(story: Story, limit: Limit, to: Size?) -> Findings {
  claim opening(story) returns _  // This lets a caller's proofs name the opening position.

  // **The lists agree with what was explored,** even if the limit was reached.
  claim lists_the_seen(Survey.of(explore(story, limit)), result)
  claim lists_the_unseen(Survey.of(explore(story, limit)), result.unseen)
  claim lists_the_entrances(explore(story, limit), result.endless_loops)

  // **Nothing is listed twice,** and a missing scene is only ever reported as missing.
  claim result.endings.all_distinct(found => found.number)
  claim result.dead_ends.all_distinct(found => found.number)
  claim every found in result.dead_ends { is_written(story, found.number) }
  claim result.unseen.is_part_of(story)

  // **The rest is as these functions' own claims describe it.**
  claim result.crowd == largest_crowd(explore(story, limit))
  claim result.missing_scenes == names.missing_scenes(story)
  claim result.never_made == flag_changes.never_made(story)
  claim result.suspect_flags == names.suspect_flags(story)

  survey = Survey.of(explore(story, limit))
  Findings {
    explored: survey.search.positions.size,
    is_finished: survey.search.is_finished,
    crowd: largest_crowd(survey.search),
    endings: endings_found(survey),
    dead_ends: dead_ends_found(survey),
    endless_loops: endless_loops_found(survey.search),
    unseen: unseen_in(survey),
    missing_scenes: names.missing_scenes(story),
    never_made: flag_changes.never_made(story),
    suspect_flags: names.suspect_flags(story),
    asked: to.map(scene => Asked { scene, answer: answer_for(survey, scene) }),
  }
}

pub spec fn is_listed(list: [Reached], number: Int) -> Bool {
  any found in list { found.number == number }
}

// Whether these are written scenes, choices and endings of this story, with none repeated.
pub spec fn Unseen.is_part_of(self, story: Story) -> Bool {
  are_distinct_below(@scenes, story.scenes.size)
    and are_distinct_below(@choices, story.choices.size)
    and are_distinct_below(@endings, story.endings.size)
    and every scene in @scenes { is_written(story, scene) }
}

spec fn are_distinct_below(numbers: [Size], count: Int) -> Bool {
  numbers.all_distinct(number => number) and every number in numbers { number < count }
}

spec fn lists_the_seen(survey: Survey, found: Findings) -> Bool {
  story = survey.search.story
  (every ending in 0..story.endings.size {
    if survey.was_seen(:end(ending)) { is_listed(found.endings, ending) }
  })
    and every number, scene in story.scenes {
      if scene.written_on is not none and survey.was_seen(:stuck(number)) {
        is_listed(found.dead_ends, number)
      }
    }
}

spec fn lists_the_unseen(survey: Survey, unseen: Unseen) -> Bool {
  story = survey.search.story
  (every number, scene in story.scenes {
    unseen.scenes.has(number)
      == (scene.written_on is not none and not survey.was_seen(:visit(number)))
  })
    and (every choice in 0..story.choices.size {
      unseen.choices.has(choice) == not survey.was_seen(:offer(choice))
    })
    and every ending in 0..story.endings.size {
      unseen.endings.has(ending) == not survey.was_seen(:end(ending))
    }
}

// Whether this has each scene with an entrance, once, with a shortest entrance route.
spec fn lists_the_entrances(search: Search, list: [Reached]) -> Bool {
  list.all_distinct(found => found.number)
    and (every found in list { found.number < search.story.scenes.size })
    and (every found in list { is_route_to_entrance(search, found.route, found.number) })
    and (every found in list { shuts_in_soonest(search, found.route, found.number) })
    and every position: Position {
      if is_entrance(search, position) { is_listed(list, position.scene) }
    }
}

spec fn is_route_to_entrance(search: Search, route: [Move], scene: Size) -> Bool {
  is_route_to(search.story, search.start, route, :visit(scene))
    and is_entrance(search, destination(search.start, route))
}

fn endings_found(survey: Survey) -> List<Reached> {
  claim every ending in 0..survey.search.story.endings.size {
    is_listed(result, ending) or not survey.was_seen(:end(ending))
  }

  claim every each in result { survey.is_shown_soonest_by(each.route, :end(each.number)) }
  claim result.all_distinct(each => each.number)

  var found = List<Reached>()
  for number in 0..survey.search.story.endings.size {
    if survey.route_to(:end(number)) is some(route) { found.push(Reached { number, route }) }
  }

  found
}

// A scene that isn't written stops the reader too, but it's reported as missing.
fn dead_ends_found(survey: Survey) -> List<Reached> {
  claim every number, scene in survey.search.story.scenes {
    is_listed(result, number)
      or not (scene.written_on is not none and survey.was_seen(:stuck(number)))
  }

  claim every each in result { survey.is_shown_soonest_by(each.route, :stuck(each.number)) }
  claim every each in result { is_written(survey.search.story, each.number) }
  claim result.all_distinct(each => each.number)

  var found = List<Reached>()
  for number, scene in survey.search.story.scenes {
    if scene.is_written() and survey.route_to(:stuck(number)) is some(route) {
      found.push(Reached { number, route })
    }
  }

  found
}

fn endless_loops_found(search: Search) -> List<Reached> {
  claim lists_the_entrances(search, result)

  routes = loops.entrance_routes(search)
  var found = List<Reached>()
  for number, best in routes {
    invariant every each in found { each.number < number and routes[each.number] == each.route }
    invariant every scene in 0..number { routes[scene] is none or is_listed(found, scene) }

    if best is some(route) { found.push(Reached { number, route }) }
  }

  found
}

fn answer_for(survey: Survey, scene: Size) -> Answer {
  if survey.route_to(:visit(scene)) is some(route) { return :route(route) }
  :unseen(survey.verdict())
}

fn unseen_in(survey: Survey) -> Unseen {
  claim result.verdict == survey.verdict()
  claim result.is_part_of(survey.search.story)
  claim lists_the_unseen(survey, result)

  story = survey.search.story
  Unseen {
    verdict: survey.verdict(),
    scenes: numbers_where(story.scenes.size, scene => {
      story.scenes[scene].is_written() and not survey.saw(:visit(scene))
    }),
    choices: numbers_where(story.choices.size, choice => not survey.saw(:offer(choice))),
    endings: numbers_where(story.endings.size, ending => not survey.saw(:end(ending))),
  }
}

fn numbers_where(count: Size, is_wanted: fn(Size) -> Bool) -> List<Size> {
  var numbers = List<Size>()
  for number in 0..count {
    if is_wanted(number) { numbers.push(number) }
  }

  numbers
}

pub spec fn Findings.lists_a_problem(self) -> Bool {
  not (@dead_ends.is_empty()
    and @endless_loops.is_empty()
    and (@unseen.verdict is :undecided
      or @unseen == Unseen { verdict: :impossible, scenes: [], choices: [], endings: [] })
    and @missing_scenes.is_empty()
    and @never_made.is_empty()
    and @suspect_flags.is_empty())
}

pub fn Findings.problem_count(self) -> Int {
  @dead_ends.size
    + @endless_loops.size
    + @unseen.problem_count()
    + @missing_scenes.size
    + @never_made.size
    + @suspect_flags.size
}

// What's undecided isn't counted, since it may be fine.
fn Unseen.problem_count(self) -> Int {
  match @verdict {
    :impossible => @scenes.size + @choices.size + @endings.size
    :undecided => 0
  }
}
