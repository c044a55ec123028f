import ./reader { Reader }

// It has four combinations: the start without the key and with it, the corridor, and the vault.
const locked_door = """
  def start():
    choice("Wait", start)
    if not has_key: choice("Take the key", start, has_key=True)
    if has_key:
      choice("Go the long way", corridor)
      choice("Unlock", vault)
  def corridor(): goto(vault)
  def vault(): ending("Rich")
  """

test "a route is a shortest one, and gets the key first" {
  search = explore(Reader.read(locked_door), 100)
  expect search.route_to(0).is_empty()
  expect search.route_to(3).map(move => move.choice) == [1, 3]
}

test "a search is finished unless the limit left a combination out" {
  limit = each(1..=5)
  search = explore(Reader.read(locked_door), limit)
  expect search.positions.size == min(limit, 4)
  expect search.is_finished == (limit >= 4)
}
