// Stories that the tests of more than one subject use.

pub const two_scenes = "def start(): choice('Go\\non', home)\ndef home(): ending('Home')"

pub const cellar_and_no_attic = """
  def start():
      choice("Go down", cellar)
      choice("Go up", attic)

  def cellar(): ...
  """

pub const house_and_town = """
  def start():
      if not saw_attic:
          choice("Visit the attic", start, saw_attic=True)
      if not saw_cellar:
          choice("Visit the cellar", start, saw_cellar=True)
      choice("Leave the house", town)

  def town():
      if not saw_inn:
          choice("Visit the inn", town, saw_inn=True)
      if saw_attic:
          choice("Sell the painting", rich)
      choice("Go home", home)

  def rich():
      ending("Rich")

  def home():
      ending("Home")
  """

pub const haunted_hall = """
  def start():
      choice("Light the lamp", hall, lit=True)
      choice("Take the rope", hall, has_rope=True)
      choice("Ring the bell", hall, rang=True)
      choice("Walk in", hall)

  def hall():
      choice("Go down", cellar, has_rope=False)
      lit = False
      if haunted:
          rang = False

  def cellar():
      heard = rang
      if lit or has_rope:
          say("You could get out.")
      elif heard:
          ending("Rescued")
      ending("Lost")
  """

pub const muddy_hall = """
  is_night = True

  def start():
      if not has_key:
          choice("Search the shed", shed)
      choice("Try the door", door)

  def shed():
      has_key = True
      is_muddy = True
      goto(start)

  def door():
      if has_key:
          choice("Unlock it", hall)
      choice("Go back", start)

  def hall():
      if is_muddy and is_night:
          say("You leave dark prints on the floor.")
      is_night = False
      is_muddy = False
      choice("Go to bed", bedroom)

  def bedroom():
      ending("Asleep")
  """
