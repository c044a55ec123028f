// Works out which flags matter at each scene, and so which arrivals are the same combination.
import graph
import ./flag_rules {
  carried_flag_matters, carries, closed_has_all_that_matter, combination, is_closed, leaves_alone,
  matters, scene_reaches, tested_flag_matters,
}
import ./flags { Flags, same_values_are_equal }
import ./play { Position }
import ./story { Story }
import ./ways { Goal, Way, has_way, ways_down }

pub type Mattering { by_scene: List<Flags> }

// A way from the top of one scene into another, with the flags that it always sets.
data Link { from: Size, to: Size, set: Flags }

// The flags that are known to matter so far. A stale scene has gained some since it last passed
// them back to the scenes that lead to it.
type Tracing {
  story: read Story,
  links_into: List<List<Link>>,
  by_scene: List<Flags>,
  is_stale: List<Bool>,
}
  claim are_links(@story, @links_into, @story.scenes.size)
  claim @by_scene.size == @story.scenes.size and @is_stale.size == @story.scenes.size
  claim are_partly_traced(@story, @by_scene)
  claim every scene, is_stale in @is_stale {
    is_stale or is_passed_back(@by_scene, scene, @links_into[scene])
  }

pub spec fn Mattering.is_of(self, story: Story) -> Bool {
  every scene, flags in @by_scene {
    every flag: Size { flags.is_true(flag) == matters(story, scene, flag) }
  }
}

// Each flag is traced back from the scenes that test it, as far as the ways that set it.
pub fn Mattering.of(story: Story) -> Mattering {
  claim result.is_of(story)

  var tracing = Tracing.new(story)
  var waiting = List.filled_by(story.scenes.size, scene => Size(scene))

  // The second loop would do by itself, but could walk a long story once for each flag. The first
  // gathers the flags at the top of each loop, so that they can go round it together.
  for scene in latest_first(story, tracing.links_into) { tracing.pass_back(scene, edit waiting) }

  while waiting.pop() is some(scene) {
    invariant identical(tracing.story, story) and tracing.stale_are_among(waiting)

    tracing.pass_back(scene, edit waiting)
  }

  prove is_closed(story, tracing.by_scene)
  prove every scene, flags in tracing.by_scene {
    every flag: Size { flags.is_true(flag) == matters(story, scene, flag) }
  } by {
    closed_has_all_that_matter(story, tracing.by_scene, scene, flag)
  }

  Mattering { by_scene: tracing.by_scene }
}

fn Tracing.new(story: Story) -> Tracing {
  claim identical(result.story, story)

  blank = Flags.all_false(story.flags.size)
  var by_scene = List<Flags>(), links_into: List<List<Link>> = story.scenes.map(_ => [])
  for from, scene in story.scenes {
    invariant by_scene.size == from and are_partly_traced(story, by_scene)

    ways = ways_down(scene.steps, blank)
    tested = tested_first(ways, blank)
    prove every flag: Size { not tested.is_true(flag) or matters(story, from, flag) } by {
      tested_flag_matters(story, from, flag)
    }

    by_scene.push(tested)
    add_links(story, from, ways, edit links_into)
  }

  Tracing { story, links_into, by_scene, is_stale: List.filled(story.scenes.size, true) }
}

fn add_links(story: Story, from: Size, ways: [Way], edit links_into: List<List<Link>>) {
  proved require are_links(story, links_into, from) and from < story.scenes.size
  proved require every goal: Goal, flag: Size {
    goal is :bottom or has_way(ways, goal, flag) == scene_reaches(story, from, goal, flag)
  }

  claim are_links(story, links_into, from + 1)

  for done, way in ways {
    invariant every at in 0..done {
      every to: Size, flag: Size {
        if takes(story, ways[at], to, flag) { has_link(links_into, from, to, flag) }
      }
    }

    link = link_by(story, from, way) else continue
    links_into[link.to].push(link)
  }
}

fn tested_first(ways: [Way], blank: Flags) -> Flags {
  proved require blank.is_blank()
  claim every flag: Size { result.is_true(flag) == has_way(ways, :test(flag), flag) }

  var tested = blank
  for way in ways {
    if way.goal is :test(flag) and not way.set.get(flag) { tested.set(flag, true) }
  }

  tested
}

fn link_by(story: Story, from: Size, way: Way) -> Link? {
  claim if result is some(link) { link.from == from }
  claim every to: Size, flag: Size {
    takes(story, way, to, flag)
      == (result is some(link) and link.to == to and not link.set.is_true(flag))
  }

  if way.goal is :jump(to) { return Link { from, to, set: way.set } }
  :offer(number) = way.goal else return none
  choice = story.choices[number]
  var set = way.set
  for done, consequence in choice.consequences {
    invariant every flag: Size {
      set.is_true(flag)
        == (way.set.is_true(flag) or not leaves_alone(choice.consequences[..done], flag))
    }

    set.set(consequence.flag, true)
  }

  Link { from, to: choice.target, set }
}

// Lists each scene after those that it leads to, as far as loops allow.
fn latest_first(story: Story, links_into: [List<Link>]) -> List<u32> {
  sources = graph.Graph.of(links_into, (edges, links) => {
    for link in links { edges.add(link.from) }
  })

  // allow(slow-guard): it checks the scenes' numbers once.
  sources.reversed().postorder([Int(story.start)] + List.filled_by(links_into.size, scene => scene))
}

// A scene that gains flags is added to those that are waiting.
fn Tracing.pass_back(edit self, scene: Size, edit waiting: List<Size>) {
  claim identical(@story, old @story)
  claim every other, is_stale in @is_stale {
    if is_stale {
      waiting.has(other)
        or (other != scene and (old @is_stale)[other] and not (old waiting).has(other))
    }
  }

  if not @is_stale[scene] { return }
  @is_stale[scene] = false
  for done, link in @links_into[scene] {
    invariant every other, is_stale in @is_stale {
      is_stale or other == scene or is_passed_back(@by_scene, other, @links_into[other])
    }

    invariant @is_stale[scene] or is_passed_back(@by_scene, scene, @links_into[scene][..done])

    passed = @by_scene[scene].without(link.set)
    prove every flag: Size { not passed.is_true(flag) or matters(@story, link.from, flag) } by {
      carried_flag_matters(@story, link.from, scene, flag)
    }

    grown = passed.union(@by_scene[link.from])
    if grown == @by_scene[link.from] { continue }
    @by_scene[link.from] = grown
    @is_stale[link.from] = true
    waiting.push(link.from)
  }
}

// Returns the position with every flag that doesn't matter there made false.
pub fn Mattering.combination_of(self, take position: Position) -> Position {
  claim every story: Story {
    if @is_of(story) { result == combination(story, old position) }
  }

  spec arrival = position
  flags = position.flags.intersection(@by_scene[position.scene])
  prove every story: Story {
    if @is_of(story) { flags == combination(story, arrival).flags }
  } by {
    same_values_are_equal(flags, combination(story, arrival).flags)
  }

  Position { scene: position.scene, flags }
}

// Whether these links carry just what the story does, going by its first `count` scenes.
spec fn are_links(story: Story, links_into: [List<Link>], count: Int) -> Bool {
  links_into.size == story.scenes.size
    and (every to, links in links_into {
      every link in links {
        link.from < story.scenes.size and every flag: Size {
          link.set.is_true(flag) or carries(story, link.from, to, flag)
        }
      }
    })
    and every from: Size, to: Size, flag: Size {
      if from < count and carries(story, from, to, flag) { has_link(links_into, from, to, flag) }
    }
}

spec fn has_link(links_into: [List<Link>], from: Size, to: Size, flag: Size) -> Bool {
  to < links_into.size
    and any link in links_into[to] { link.from == from and not link.set.is_true(flag) }
}

// Whether this way takes the flag to that scene without setting it.
spec fn takes(story: Story, way: Way, to: Size, flag: Size) -> Bool {
  not way.set.is_true(flag) and match way.goal {
    :jump(scene) => scene == to
    :offer(number) => story.choices.get(number) is some(choice)
      and choice.target == to
      and leaves_alone(choice.consequences, flag)
    :test(_) | :bottom => false
  }
}

// Whether each scene has the flags that it tests first, and none that doesn't matter.
spec fn are_partly_traced(story: Story, by_scene: [Flags]) -> Bool {
  every scene, flags in by_scene {
    every flag: Size {
      if flags.is_true(flag) {
        matters(story, scene, flag)
      } else {
        not scene_reaches(story, scene, :test(flag), flag)
      }
    }
  }
}

spec fn is_passed_back(by_scene: [Flags], scene: Size, links: [Link]) -> Bool {
  scene < by_scene.size and every link in links {
    link.from < by_scene.size and every flag: Size {
      if by_scene[scene].is_true(flag) and not link.set.is_true(flag) {
        by_scene[link.from].is_true(flag)
      }
    }
  }
}

spec fn Tracing.stale_are_among(self, scenes: [Size]) -> Bool {
  every scene, is_stale in @is_stale { not is_stale or scenes.has(scene) }
}
