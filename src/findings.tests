import ./reader { Reader }

const story_with_faults = """
  def start():
    choice("Enter", cave)
    choice("Swim", unwritten)
    if rope: choice("Climb", cliff)
  def cave():
    choice("Back", start)
    choice("Jump", pit)
    choice("On", daylight)
  def pit(): pass
  def daylight(): ending("Out")
  def cliff():
    choice("Down", also_unwritten)
    ending("Up")
  """

test "a finished search sorts everything into found and impossible" {
  found = examine(Reader.read(story_with_faults), 100, none)
  expect found.is_finished and found.explored == 5
  expect found.endings.map(ending => (ending.number, ending.route.size)) == [(0, 2)]
  expect found.dead_ends.map(scene => (scene.number, scene.route.size)) == [(2, 2)]
  expect found.unseen == Unseen { verdict: :impossible, scenes: [4], choices: [2, 6], endings: [1] }
}

test "at the limit, what wasn't seen is undecided" {
  found = examine(Reader.read(story_with_faults), 4, none)
  expect not found.is_finished and found.endings.is_empty()
  expect found.dead_ends.map(scene => scene.number) == [2]
  expect found.unseen
    == Unseen { verdict: :undecided, scenes: [3, 4], choices: [2, 6], endings: [0, 1] }
}
