import ./reader { Reader }
import ./search { Limit, explore }

fn traps(source: Str, limit: Limit = 100) -> List<Text> {
  search = explore(Reader.read(source), limit)
  entrance_routes(search).filter_map(best => {
    route = try best
    arrival = route.last()?.to else search.start
    search.story.scenes[arrival.scene].name
  })
}

// Returns the labels of the choices on the entrance route into the story's first scene.
fn route_into_first_scene(source: Str) -> Text {
  search = explore(Reader.read(source), 100)
  route = entrance_routes(search)[0] else return "no entrance"
  route
    .map(move => move.choice.map(number => search.story.choices[number].label) else "jump")
    .join(", ")
}

test "a scene that jumps to itself is a trap" {
  expect traps("def start(): goto(start)") == ["start"]
}

test "a loop that the reader can leave isn't one, even if it leads to a dead end" {
  last_line = each("ending('Out')", "pass")
  source = "def start():\n  choice('', start)\n  choice('', out)\ndef out(): {last_line}"
  expect traps(source).is_empty()
}

const locked_in = """
  def start():
    choice("Take the key", hall, key=True)
    choice("Leave it", hall)
  def hall():
    choice("Wander", kitchen)
    if key: choice("Unlock", out)
  def kitchen(): goto(hall)
  def out(): ending("Out")
  """

test "only the scene where the reader becomes trapped is named" {
  expect traps(locked_in) == ["hall"]
}

test "a loop isn't a trap until all of it has been explored" {
  expect traps(locked_in, each(1..=5)).is_empty()
}

// Here and below, `lamp = lamp` makes the lamp matter, so that a scene has two different traps.
test "a trap with two entrances is named by both, and a scene with two traps only once" {
  source = """
    def start():
      choice("Fall", pit)
      choice("Fall with the lamp", pit, lamp=True)
      choice("Crawl", tunnel)
      choice("Leave", out)
    def pit(): goto(tunnel)
    def tunnel(): lamp = lamp; goto(pit)
    def out(): ending("Out")
    """
  expect traps(source) == ["pit", "tunnel"]
}

test "a trap is reported at the limit, if all of it was explored" {
  source = """
    def start():
      choice("Fall", pit)
      choice("Leave", out)
    def pit(): goto(pit)
    def out(): ending("Out")
    """
  expect traps(source, 2) == ["pit"]
}

test "a shorter route in wins, even if a longer one has earlier choices and a nearer trap" {
  source = """
    def tunnel(): goto(well)
    def well(): lamp = lamp; goto(tunnel)
    def start():
      choice("Well", well)
      choice("Long way", lane)
      choice("Short way", inn, lamp=True)
    def lane(): choice("On", inn)
    def inn():
      choice("Trapdoor", tunnel)
      choice("Leave", out)
    def out(): ending("Out")
    """
  expect route_into_first_scene(source) == "Short way, Trapdoor"
}

test "of two choices in one scene, the earlier wins, even if the later one's trap was found first" {
  source = """
    def tunnel(): goto(well)
    def well(): lamp = lamp; goto(tunnel)
    def start():
      choice("Well", well)
      choice("Inn", inn)
    def inn():
      choice("Trapdoor", tunnel, lamp=True)
      choice("Floor", tunnel)
      choice("Leave", out)
    def out(): ending("Out")
    """
  expect route_into_first_scene(source) == "Inn, Trapdoor"
}

test "a tie is settled where the routes first differ, and not by their last choices" {
  source = """
    def tunnel(): goto(well)
    def well(): lamp = lamp; goto(tunnel)
    def mill():
      choice("Chute", tunnel)
      choice("Leave", out)
    def start():
      choice("Well", well)
      choice("Inn", inn)
      choice("Mill", mill)
    def inn():
      choice("Leave", out)
      choice("Trapdoor", tunnel, lamp=True)
    def out(): ending("Out")
    """
  expect route_into_first_scene(source) == "Inn, Trapdoor"
}

test "an entrance route may pass through its own scene, while the reader can still leave" {
  source = """
    def hall():
      if not locked: choice("Leave", out)
      choice("Lock the door", hall, locked=True)
    def start(): goto(hall)
    def out(): ending("Out")
    """
  expect route_into_first_scene(source) == "jump, Lock the door"
}
