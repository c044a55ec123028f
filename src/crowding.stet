// Finds where the combinations went, so that the writers know what to simplify.
import ./flag_rules { matters }
import ./flags { Flags }
import ./search { Search }

// `flags` are those that are true in some of the scene's `count` combinations, and false in others.
pub data Crowd { scene: Size, count: Size, flags: List<Size> }

// The number of explored combinations at this scene.
pub spec fn count_at(search: Search, scene: Int) -> Int {
  search.positions.count(position => position.scene == scene)
}

// Whether some explored combination at this scene has this value for the flag.
pub spec fn has_value(search: Search, scene: Size, flag: Size, value: Bool) -> Bool {
  any position in search.positions {
    position.scene == scene and position.flags.is_true(flag) == value
  }
}

pub spec fn differs_at(search: Search, scene: Size, flag: Size) -> Bool {
  matters(search.story, scene, flag)
    and has_value(search, scene, flag, true)
    and has_value(search, scene, flag, false)
}

// Returns none if the search finished, or no scene has more than one combination. Scenes are
// numbered as they're written, so the lowest number settles a tie.
pub fn largest_crowd(search: Search) -> Crowd? {
  spec scene_count = search.story.scenes.size
  claim (result is none)
    == (search.is_finished or every other in 0..scene_count { count_at(search, other) <= 1 })
  claim if result is some(crowd) {
    crowd.count == count_at(search, crowd.scene)
      and (every other in 0..scene_count { count_at(search, other) <= crowd.count })
      and every other in 0..crowd.scene { count_at(search, other) < crowd.count }
  }

  claim if result is some(crowd) {
    every flag in 0..search.story.flags.size {
      crowd.flags.has(flag) == differs_at(search, crowd.scene, flag)
    }
  }

  if search.is_finished { return none }
  counts = counts_by_scene(search)
  var scene: Size = 0
  for other, count in counts {
    if count > counts[scene] { scene = other }
  }

  if counts[scene] <= 1 { return none }
  Crowd { scene, count: counts[scene], flags: differing_flags(search, scene) }
}

fn counts_by_scene(search: Search) -> List<Size> {
  claim result.size == search.story.scenes.size
  claim every scene, count in result { count == count_at(search, scene) }

  var counts: List<Size> = search.story.scenes.map(_ => 0)
  for position in search.positions { counts[position.scene] += 1 }
  counts
}

// A flag that doesn't matter is false in every combination, so it never differs.
fn differing_flags(search: Search, scene: Size) -> List<Size> {
  claim every flag in 0..search.story.flags.size {
    result.has(flag) == differs_at(search, scene, flag)
  }

  var in_some = Flags.all_false(search.story.flags.size), in_all: Flags? = none
  for done in 0..search.combinations.size {
    invariant every flag: Size {
      in_some.is_true(flag) == is_among(search, done, scene, flag, true)
    }

    invariant every flag: Size {
      (in_all is some(flags) and not flags.is_true(flag))
        == is_among(search, done, scene, flag, false)
    }

    each = search.combinations.key_at(done)
    if each.scene != scene { continue }
    in_some = in_some.union(each.flags)
    in_all = (in_all else each.flags).intersection(each.flags)
  }

  differing = in_some.without(in_all else return [])
  List.filled_by(search.story.flags.size, flag => Size(flag)).filter(flag => differing.get(flag))
}

spec fn is_among(search: Search, count: Int, scene: Size, flag: Size, value: Bool) -> Bool {
  any at in 0..min(count, search.combinations.size) {
    search.combinations.key_at(at).scene == scene
      and search.combinations.key_at(at).flags.is_true(flag) == value
  }
}
