import ./helpers { scene_with_flags }
import ./reader { Reader }

// Describes each move from the first scene, with the flags that are true afterward.
fn first_moves(source: Str) -> List<Text> {
  story = Reader.read(source)
  moves_from(story, opening(story))
    .map(move => scene_with_flags(story, move.to.scene, move.to.flags))
}

test "only the first arm whose condition is met runs" {
  source = """
    lit = True
    def start():
      if wet or not lit: choice("", a)
      elif lit and not wet: choice("", b)
      elif lit: choice("", c)
      else: choice("", d)
      choice("", e)
    """
  expect first_moves(source) == ["b lit", "e lit"]
}

test "a condition sees the flags as they are on its line" {
  source = """
    def start():
      if not seen: choice("", early)
      seen = True
      if not seen: choice("", late)
    """
  expect first_moves(source) == ["early seen"]
}

test "a choice's consequences come after the scene's flag changes, and don't reach other choices" {
  source = """
    def start():
      choice("", a, lit=False, wet=True)
      choice("", b)
      lit = not lit
    """
  expect first_moves(source) == ["a wet", "b lit"]
}

test "a jump or an ending leaves at once, and withdraws the choices above it" {
  before = "def start():\n  choice('', a)\n  if True: "
  after = "\n  lit = True\n  choice('', b)"
  expect first_moves("{before}goto(c){after}") == ["c"]
  expect first_moves("{before}ending('End'){after}").is_empty()
}
