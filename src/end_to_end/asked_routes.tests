// The route that --to asks for.
import server/scenarios { CommandResult }
import ../main { expect_run }
import ./stories { cellar_and_no_attic, muddy_hall, two_scenes }

const muddy_hall_findings = """
  Exploration finished after 7 combinations of scene and flags.

  Endings found:
    "Asleep" in bedroom (line 26)
      start: choose "Search the shed" (line 5)
      shed: jumps to start
      start: choose "Try the door" (line 6)
      door: choose "Unlock it" (line 15)
      hall: choose "Go to bed" (line 23)
      bedroom: the end
  """

test "the route asked for ends with every flag that's true on arrival" with scenarios {
  stdout = """
    {muddy_hall_findings}

    Route asked for:
      hall (line 18)
        start: choose "Search the shed" (line 5)
        shed: jumps to start
        start: choose "Try the door" (line 6)
        door: choose "Unlock it" (line 15)
        hall: you are here, arriving with is_night, has_key, is_muddy

    No problems found.

    """
  expect_run(muddy_hall, "--to hall story.py", CommandResult { stdout })
}

test "the route to the start has no moves" with scenarios {
  stdout = """
    {muddy_hall_findings}

    Route asked for:
      start (line 3)
        start: you are here, arriving with is_night

    No problems found.

    """
  expect_run(muddy_hall, "story.py --to start", CommandResult { stdout })
}

test "the route asked for is the earliest of the shortest" with scenarios {
  source = """
    def start():
        choice("Take the road", road)
        choice("Take the river", river)
        choice("Take the ridge", ridge)

    def ridge():
        choice("Climb down", inn)

    def road():
        goto(bridge)

    def bridge():
        choice("Cross", inn)

    def river():
        choice("Swim", inn, is_wet=True)
        choice("Row", inn)

    def inn():
        if is_wet:
            say("You drip on the mat.")
        ending("Supper")
    """
  stdout = """
    Exploration finished after 6 combinations of scene and flags.

    Endings found:
      "Supper" in inn (line 22)
        start: choose "Take the river" (line 3)
        river: choose "Swim" (line 16)
        inn: the end

    Route asked for:
      inn (line 19)
        start: choose "Take the river" (line 3)
        river: choose "Swim" (line 16)
        inn: you are here, arriving with is_wet

    No problems found.

    """
  expect_run(source, "--to inn story.py", CommandResult { stdout })
}

test "the route asked for can go on inside an endless loop" with scenarios {
  source = """
    def start():
        choice("Enter the marsh", marsh, has_lantern=True)
        choice("Go home", home)

    def marsh():
        choice("Press on", reeds)

    def reeds():
        goto(marsh)

    def home():
        ending("Safe")
    """
  stdout = """
    Exploration finished after 4 combinations of scene and flags.

    Endings found:
      "Safe" in home (line 12)
        start: choose "Go home" (line 3)
        home: the end

    Endless loops:
      marsh (line 5)
        start: choose "Enter the marsh" (line 2)
        marsh: goes round forever from here, arriving with has_lantern

    Flags that look misspelled:
      has_lantern (line 2) is set but never tested

    Route asked for:
      reeds (line 8)
        start: choose "Enter the marsh" (line 2)
        marsh: choose "Press on" (line 6)
        reeds: you are here, arriving with has_lantern

    2 problems found.

    """
  expect_run(source, "--to reeds story.py", CommandResult { exit_code: 1, stdout })
}

test "the route asked for can lead to a dead end" with scenarios {
  stdout = """
    Exploration finished after 3 combinations of scene and flags.

    Dead ends:
      cellar (line 5)
        start: choose "Go down" (line 2)
        cellar: no way on, arriving with no flags

    Missing scenes:
      attic (line 3) is named but never written

    Route asked for:
      cellar (line 5)
        start: choose "Go down" (line 2)
        cellar: you are here, arriving with no flags

    2 problems found.

    """
  expect_run(cellar_and_no_attic, "--to cellar story.py", CommandResult { exit_code: 1, stdout })
}

test "a scene that's asked for and unreachable is counted once" with scenarios {
  source = """
    def start():
        if has_pass:
            choice("Show the pass", vault)
        choice("Ask for a pass", office, has_pass=True)

    def office():
        ending("Closing time")

    def vault():
        goto(office)
    """
  stdout = """
    Exploration finished after 2 combinations of scene and flags.

    Endings found:
      "Closing time" in office (line 7)
        start: choose "Ask for a pass" (line 4)
        office: the end

    Unreachable scenes:
      vault (line 9)

    Choices that can never be offered:
      "Show the pass" in start (line 3)

    Route asked for:
      vault (line 9) is unreachable

    2 problems found.

    """
  expect_run(source, "--to vault story.py", CommandResult { exit_code: 1, stdout })
}

test "at the limit, a scene that's asked for has a route if it was seen, or else is undecided"
    with scenarios {
  (name, entry) = each(
    ("start", "start (line 1)\n    start: you are here, arriving with no flags"),
    ("home", "home (line 2) is undecided"),
  )

  stdout = """
    Exploration stopped at the limit of 1 combination of scene and flags.

    Undecided scenes:
      home (line 2)

    Undecided endings:
      "Home" in home (line 2)

    Route asked for:
      {entry}

    No problems found so far. Raise --limit to explore the rest.

    """
  expect_run(two_scenes, "story.py --limit 1 --to {name}", CommandResult { exit_code: 3, stdout })
}

test "the last --to counts, and a flag can have the name of its scene" with scenarios {
  source = """
    def start():
        if hall:
            ending("Been there")
        choice("Go in", hall)
    def hall():
        hall = True
        goto(start)
    """
  stdout = """
    Exploration stopped at the limit of 2 combinations of scene and flags.

    Undecided endings:
      "Been there" in start (line 3)

    Route asked for:
      hall (line 5)
        start: choose "Go in" (line 4)
        hall: you are here, arriving with no flags

    No problems found so far. Raise --limit to explore the rest.

    """
  expect_run(source, "--limit 2 --to start --to hall story.py", CommandResult {
    exit_code: 3,
    stdout,
  })
}
