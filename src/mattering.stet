// Works out which flags matter at each scene, and so which arrivals are the same combination.
import ./flags { Flags }
import ./play { Position }
import ./story { Story }
import ./ways { Way, ways_down }

pub type Mattering { by_scene: List<Flags> }

// A way into a scene from the top of another, with the flags that it always sets.
data Link { from: Size, set: Flags }

// A flag that's known to matter at a scene.
data Need { scene: Size, flag: Size }

// Each flag is traced back from the scenes that test it, as far as the ways that set it. It crosses
// each link at most once, however the story loops and whatever order it's written in.
pub fn Mattering.of(story: Story) -> Mattering {
  blank = Flags.all_false(story.flags.size)
  var links_into: List<List<Link>> = story.scenes.map(_ => []), waiting = List<Need>()
  for from, scene in story.scenes {
    for way in take ways_down(scene.steps, blank) {
      match way.goal {
        :test(flag) => if not way.set.get(flag) { waiting.push(Need { scene: from, flag }) }
        :jump(to) => links_into[to].push(Link { from, set: way.set })
        :offer(number) => {
          choice = story.choices[number]
          var set = way.set
          for change in choice.changes { set.set(change.flag, true) }
          links_into[choice.target].push(Link { from, set })
        }
        :bottom => {}
      }
    }
  }

  var by_scene = List.filled(story.scenes.size, blank)
  while waiting.pop() is some(need) {
    if by_scene[need.scene].get(need.flag) { continue }
    by_scene[need.scene].set(need.flag, true)
    for link in links_into[need.scene] {
      if not link.set.get(need.flag) { waiting.push(Need { scene: link.from, flag: need.flag }) }
    }
  }

  Mattering { by_scene }
}

// Returns the position with every flag that doesn't matter there made false.
pub fn Mattering.combination_of(self, take position: Position) -> Position {
  Position { scene: position.scene, flags: position.flags.intersection(@by_scene[position.scene]) }
}
