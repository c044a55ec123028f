import ./reader { Reader }
import ./search { explore }

// The reader who drops the lamp gets stuck in the cave, and nobody has the rope.
const cave = """
  lamp = True
  def start():
    choice("Enter", cave)
    choice("Drop the lamp", cave, lamp=False)
    if rope: choice("Climb", cliff)
  def cave():
    if lamp: ending("Out")
  def cliff(): ending("Up")
  """

fn survey(limit: search.Limit) -> Survey { Survey.of(explore(Reader.read(cave), limit)) }

test "a finished search decides everything" {
  all_of_it = survey(3)
  expect all_of_it.saw(:visit(1))
  expect not all_of_it.saw(each(:visit(2), :offer(2), :end(1), :stuck(0)))
  expect all_of_it.verdict() == :impossible
  expect all_of_it.route_to(:end(0)) is some([move]) and move.choice == 0
  expect all_of_it.route_to(:stuck(1)) is some([move]) and move.choice == 1
  expect all_of_it.route_to(:end(1)) is none
}

test "a search that reached its limit calls nothing impossible" {
  part_of_it = survey(2)
  expect part_of_it.saw(:end(0))
  expect not part_of_it.saw(each(:visit(2), :offer(2), :end(1), :stuck(1)))
  expect part_of_it.verdict() == :undecided
}
