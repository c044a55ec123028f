// Endless loops, and the routes into them.
import server/scenarios { CommandResult }
import ../main { expect_run }

test "each entrance to an endless loop is shown" with scenarios {
  source = """
    def start():
        choice("Jump in the well", well)
        choice("Walk to the village", village)

    def village():
        choice("Go to the inn", inn)
        choice("Go home", home)

    def inn():
        choice("Open the trapdoor", tunnel)
        choice("Go home", home)

    def well():
        choice("Crawl", tunnel)

    def tunnel():
        choice("Crawl back", well)

    def home():
        ending("Home")
    """
  stdout = """
    Exploration finished after 6 combinations of scene and flags.

    Endings found:
      "Home" in home (line 20)
        start: choose "Walk to the village" (line 3)
        village: choose "Go home" (line 7)
        home: the end

    Endless loops:
      well (line 13)
        start: choose "Jump in the well" (line 2)
        well: goes round forever from here, arriving with no flags
      tunnel (line 16)
        start: choose "Walk to the village" (line 3)
        village: choose "Go to the inn" (line 6)
        inn: choose "Open the trapdoor" (line 10)
        tunnel: goes round forever from here, arriving with no flags

    2 problems found.

    """
  expect_run(source, "story.py", CommandResult { exit_code: 1, stdout })
}

test "a reader who's trapped from the beginning has no moves to make" with scenarios {
  source = """
    def start():
        choice("Pace", corridor)

    def corridor():
        goto(start)
    """
  stdout = """
    Exploration finished after 2 combinations of scene and flags.

    Endless loops:
      start (line 1)
        start: goes round forever from here, arriving with no flags

    1 problem found.

    """
  expect_run(source, "story.py", CommandResult { exit_code: 1, stdout })
}

test "the earliest of equal routes into a loop is shown, with the flags at its end" with scenarios {
  source = """
    def start():
        choice("Jump in the well", well)
        choice("Take the lamp", village, has_lamp=True)

    def village():
        choice("Go to the inn", inn)
        choice("Go to the mill", mill)
        choice("Go home", home)

    def mill():
        choice("Slide down the chute", tunnel)
        choice("Go home", home)

    def inn():
        choice("Go home", home)
        choice("Open the trapdoor", tunnel, has_lamp=False)
        choice("Fall through the floor", tunnel)

    def well():
        goto(tunnel)

    def tunnel():
        if has_lamp:
            say("The walls shine.")
        choice("Crawl back", well)

    def home():
        ending("Home")
    """
  stdout = """
    Exploration finished after 7 combinations of scene and flags.

    Endings found:
      "Home" in home (line 28)
        start: choose "Take the lamp" (line 3)
        village: choose "Go home" (line 8)
        home: the end

    Endless loops:
      well (line 19)
        start: choose "Jump in the well" (line 2)
        well: goes round forever from here, arriving with no flags
      tunnel (line 22)
        start: choose "Take the lamp" (line 3)
        village: choose "Go to the inn" (line 6)
        inn: choose "Open the trapdoor" (line 16)
        tunnel: goes round forever from here, arriving with no flags

    2 problems found.

    """
  expect_run(source, "story.py", CommandResult { exit_code: 1, stdout })
}

test "a loop that can lead to a dead end or a missing scene isn't endless" with scenarios {
  source = """
    def start():
        choice("Enter the maze", maze)
        choice("Enter the wood", wood)
    def maze():
        choice("Wander", maze)
        choice("Jump", pit)
    def wood():
        choice("Wander", wood)
        choice("Swim", lake)
    def pit():
        ...
    """
  stdout = """
    Exploration finished after 5 combinations of scene and flags.

    Dead ends:
      pit (line 10)
        start: choose "Enter the maze" (line 2)
        maze: choose "Jump" (line 6)
        pit: no way on, arriving with no flags

    Missing scenes:
      lake (line 9) is named but never written

    2 problems found.

    """
  expect_run(source, "story.py", CommandResult { exit_code: 1, stdout })
}

test "the route into a loop is shown at the limit too" with scenarios {
  source = """
    def start():
        choice("Jump in the well", well)
        choice("Walk", lane)

    def lane():
        choice("Walk on", inn)

    def inn():
        choice("Open the trapdoor", tunnel)
        choice("Walk on", hill)

    def hill():
        choice("Go home", home)

    def well():
        choice("Crawl", tunnel)

    def tunnel():
        choice("Crawl back", well)

    def home():
        ending("Home")
    """
  stdout = """
    Exploration stopped at the limit of 6 combinations of scene and flags.

    Endless loops:
      well (line 15)
        start: choose "Jump in the well" (line 2)
        well: goes round forever from here, arriving with no flags
      tunnel (line 18)
        start: choose "Walk" (line 3)
        lane: choose "Walk on" (line 6)
        inn: choose "Open the trapdoor" (line 9)
        tunnel: goes round forever from here, arriving with no flags
      The limit was reached, so a reader may be trapped earlier than shown.

    Undecided scenes:
      home (line 21)

    Undecided endings:
      "Home" in home (line 22)

    2 problems found so far. Raise --limit to explore the rest.

    """
  expect_run(source, "--limit 6 story.py", CommandResult { exit_code: 1, stdout })
}

test "at the limit, the endless loops end with a warning" with scenarios {
  source = """
    def start():
        choice("Left", left)
        choice("Right", right)
        choice("On", lane)
    def left(): goto(left)
    def right(): goto(right)
    def lane(): goto(left)
    """
  stdout = """
    Exploration stopped at the limit of 3 combinations of scene and flags.

    Endless loops:
      left (line 5)
        start: choose "Left" (line 2)
        left: goes round forever from here, arriving with no flags
      right (line 6)
        start: choose "Right" (line 3)
        right: goes round forever from here, arriving with no flags
      The limit was reached, so a reader may be trapped earlier than shown.

    Undecided scenes:
      lane (line 7)

    2 problems found so far. Raise --limit to explore the rest.

    """
  expect_run(source, "--limit 3 story.py", CommandResult { exit_code: 1, stdout })
}
