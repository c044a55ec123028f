import ./helpers { scene_with_flags }
import ./reader { Reader }

// Describes each scene, with the flags that matter there.
fn flags_that_matter(source: Str) -> List<Text> {
  story = Reader.read(source)
  var described = List<Text>()
  for scene, flags in Mattering.of(story).by_scene {
    described.push(scene_with_flags(story, scene, flags))
  }

  described
}

test "a flag matters as far back as the line or the choice that sets it" {
  source = """
    def start(): choice("", hall, key=True)
    def hall():
      choice("", stairs)
      lamp = False
    def stairs(): goto(door)
    def door():
      if key and lamp and rope: goto(unwritten)
    """
  expect flags_that_matter(source)
    == ["start rope", "hall key rope", "stairs key lamp rope", "door key lamp rope", "unwritten"]
}

test "one way that leaves a flag alone is enough, even if no reader can take it" {
  source = """
    def start():
      choice("", door, key=True)
      if False: choice("", door)
    def door():
      if key: ending("")
    """
  expect flags_that_matter(source) == ["start key", "door key"]
}

test "a flag matters all round a loop, and not once the loop is left" {
  source = """
    def start(): goto(hub)
    def hub():
      if not saw_attic: choice("", attic)
      if not saw_cellar: choice("", cellar)
      choice("", town)
    def attic():
      saw_attic = True
      goto(hub)
    def cellar(): choice("", hub, saw_cellar=True)
    def town():
      if saw_attic: say("")
    """
  both = "saw_attic saw_cellar"
  expect flags_that_matter(source)
    == ["start {both}", "hub {both}", "attic saw_cellar", "cellar saw_attic", "town"]
}

test "a flag that's copied matters, even if the copy never does" {
  expect flags_that_matter("def start(): heard = rang") == ["start rang"]
}
