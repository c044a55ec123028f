import ./reader { Reader }
import ./search { Limit, explore }

fn traps(source: Str, limit: Limit = 100) -> List<Text> {
  search = explore(Reader.read(source), limit)
  points_of_no_return(search).map(at => search.story.scenes[search.positions.key_at(at).scene].name)
}

test "a scene that jumps to itself is a trap" {
  expect traps("def start(): goto(start)") == ["start"]
}

test "a loop that the reader can leave isn't one, even if it leads to a dead end" {
  last_line = each("ending('Out')", "pass")
  source = "def start():\n  choice('', start)\n  choice('', out)\ndef out(): {last_line}"
  expect traps(source).is_empty()
}

const locked_in = """
  def start():
    choice("Take the key", hall, key=True)
    choice("Leave it", hall)
  def hall():
    choice("Wander", kitchen)
    if key: choice("Unlock", out)
  def kitchen(): goto(hall)
  def out(): ending("Out")
  """

test "only the scene where the reader becomes trapped is named" {
  expect traps(locked_in) == ["hall"]
}

test "a loop isn't a trap until all of it has been explored" {
  expect traps(locked_in, each(1..=5)).is_empty()
}

test "a trap with two ways in is named by both, and a scene with two traps only once" {
  source = """
    def start():
      choice("Fall", pit)
      choice("Fall with the lamp", pit, lamp=True)
      choice("Crawl", tunnel)
      choice("Leave", out)
    def pit(): goto(tunnel)
    def tunnel(): goto(pit)
    def out(): ending("Out")
    """
  expect traps(source) == ["pit", "tunnel"]
}

test "a trap is reported at the limit, if all of it was explored" {
  source = """
    def start():
      choice("Fall", pit)
      choice("Leave", out)
    def pit(): goto(pit)
    def out(): ending("Out")
    """
  expect traps(source, 2) == ["pit"]
}
