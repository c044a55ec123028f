// Finds where the combinations went, so that the writers know what to simplify.
import ./flags { Flags }
import ./play { Position }
import ./search { Search }

// `flags` are those that are true in some of the scene's `count` combinations, and false in others.
pub data Crowd { scene: Size, count: Size, flags: List<Size> }

// Returns none if the search finished, or no scene has more than one combination. Scenes are
// numbered as they're written, so the lowest number settles a tie.
pub fn largest_crowd(search: Search) -> Crowd? {
  if search.is_finished { return none }
  counts = counts_by_scene(search)
  var scene: Size = 0
  for other, count in counts {
    if count > counts[scene] { scene = other }
  }

  if counts[scene] <= 1 { return none }
  Crowd { scene, count: counts[scene], flags: differing_flags(search, scene) }
}

fn counts_by_scene(search: Search) -> List<Size> {
  var counts: List<Size> = search.story.scenes.map(_ => 0)
  for position in search.positions { counts[position.scene] += 1 }
  counts
}

// A flag that doesn't matter is false in every combination, so it never differs.
fn differing_flags(search: Search, scene: Size) -> List<Size> {
  var in_some = Flags.all_false(search.story.flags.size), in_all: Flags? = none
  for each in search.combinations {
    if each.scene != scene { continue }
    in_some = in_some.union(each.flags)
    in_all = (in_all else each.flags).intersection(each.flags)
  }

  differing = in_some.without(in_all else return [])
  List.filled_by(search.story.flags.size, flag => Size(flag)).filter(flag => differing.get(flag))
}
