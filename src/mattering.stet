// Works out which flags matter at each scene, and so which arrivals are the same combination.
import graph
import ./flags { Flags }
import ./play { Position }
import ./story { Story }
import ./ways { Way, ways_down }

pub type Mattering { by_scene: List<Flags> }

// A way from the top of one scene into another, with the flags that it always sets.
data Link { from: Size, to: Size, set: Flags }

// The flags that are known to matter so far. A stale scene has gained some since it last passed
// them back to the scenes that lead to it.
data Tracing { by_scene: List<Flags>, is_stale: List<Bool>, waiting: List<Size> }

// Each flag is traced back from the scenes that test it, as far as the ways that set it.
pub fn Mattering.of(story: Story) -> Mattering {
  blank = Flags.all_false(story.flags.size)
  var by_scene = List<Flags>(), links_into: List<List<Link>> = story.scenes.map(_ => [])
  for from, scene in story.scenes {
    ways = ways_down(scene.steps, blank)
    by_scene.push(tested_first(ways, blank))
    for way in ways {
      if link_by(story, from, way) is some(link) { links_into[link.to].push(link) }
    }
  }

  scenes = List.filled_by(story.scenes.size, scene => Size(scene))
  var tracing = Tracing { by_scene, is_stale: scenes.map(_ => true), waiting: scenes }

  // The second loop would do by itself, but could walk a long story once for each flag. The first
  // gathers the flags at the top of each loop, so that they can go round it together.
  for scene in latest_first(story, links_into) { tracing.pass_back(scene, links_into[scene]) }
  while tracing.waiting.pop() is some(scene) { tracing.pass_back(scene, links_into[scene]) }

  Mattering { by_scene: tracing.by_scene }
}

fn tested_first(ways: [Way], blank: Flags) -> Flags {
  var tested = blank
  for way in ways {
    if way.goal is :test(flag) and not way.set.get(flag) { tested.set(flag, true) }
  }

  tested
}

fn link_by(story: Story, from: Size, way: Way) -> Link? {
  if way.goal is :jump(to) { return Link { from, to, set: way.set } }
  :offer(number) = way.goal else return none
  choice = story.choices[number]
  var set = way.set
  for change in choice.changes { set.set(change.flag, true) }
  Link { from, to: choice.target, set }
}

// Lists each scene after those that it leads to, as far as loops allow.
fn latest_first(story: Story, links_into: [List<Link>]) -> List<u32> {
  sources = graph.Graph.of(links_into, (edges, links) => {
    for link in links { edges.add(link.from) }
  })

  // allow(slow-guard): it checks the scenes' numbers once.
  sources.reversed().postorder([Int(story.start)] + List.filled_by(links_into.size, scene => scene))
}

fn Tracing.pass_back(edit self, scene: Size, links: [Link]) {
  if not @is_stale[scene] { return }
  @is_stale[scene] = false
  for link in links {
    passed = @by_scene[scene].without(link.set)
    grown = passed.union(@by_scene[link.from])
    if grown == @by_scene[link.from] { continue }
    @by_scene[link.from] = grown
    @is_stale[link.from] = true
    @waiting.push(link.from)
  }
}

// Returns the position with every flag that doesn't matter there made false.
pub fn Mattering.combination_of(self, take position: Position) -> Position {
  Position { scene: position.scene, flags: position.flags.intersection(@by_scene[position.scene]) }
}
