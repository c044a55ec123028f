// What's reported when exploration comes to the limit.
import server/scenarios { CommandResult }
import ../main { expect_run }
import ./stories { house_and_town, two_scenes }

test "a sound story passes, even at exactly the limit" with scenarios {
  stdout = """
    Exploration finished after 2 combinations of scene and flags.

    Endings found:
      "Home" in home (line 2)
        start: choose "Go\u{fffd}on" (line 1)
        home: the end

    No problems found.

    """
  expect_run(two_scenes, "story.py --limit 2", CommandResult { stdout })
}

test "at the limit, scenes not yet seen are undecided" with scenarios {
  stdout = """
    Exploration stopped at the limit of 1 combination of scene and flags.

    Undecided scenes:
      home (line 2)

    Undecided endings:
      "Home" in home (line 2)

    No problems found so far. Raise --limit to explore the rest.

    """
  expect_run(two_scenes, "story.py --limit 1", CommandResult { exit_code: 3, stdout })
}

test "a problem that's found before the limit gives exit code 1, and not 3" with scenarios {
  stdout = """
    Exploration stopped at the limit of 2 combinations of scene and flags.

    Dead ends:
      pit (line 4)
        start: choose "Fall" (line 2)
        pit: no way on, arriving with no flags

    Undecided scenes:
      hall (line 5)

    1 problem found so far. Raise --limit to explore the rest.

    """
  source = """
    def start():
      choice("Fall", pit)
      choice("Walk", hall)
    def pit(): pass
    def hall(): goto(start)
    """
  expect_run(source, "story.py --limit 2", CommandResult { exit_code: 1, stdout })
}

test "at the limit, the scene with the most combinations is named" with scenarios {
  source = """
    has_purse = True

    def start():
        goto(market)

    def market():
        if has_purse and not has_hat:
            choice("Buy a hat", market, has_hat=True, shopped=True)
        if has_purse and not has_boots:
            choice("Buy boots", market, has_boots=True, shopped=True)
        if has_hat and has_boots:
            choice("Go to the ball", ball)

    def ball():
        if shopped:
            say("Heads turn.")
        ending("Belle of the ball")
    """
  stdout = """
    Exploration stopped at the limit of 5 combinations of scene and flags.

    Most combinations:
      market (line 6) has 4, which differ in has_hat, has_boots

    Undecided scenes:
      ball (line 14)

    Undecided endings:
      "Belle of the ball" in ball (line 17)

    No problems found so far. Raise --limit to explore the rest.

    """
  expect_run(source, "--limit 5 story.py", CommandResult { exit_code: 3, stdout })
}

test "of scenes with equally many combinations, the first written is named" with scenarios {
  source = """
    def cellar():
        if has_lamp:
            ending("Treasure")

    def start():
        choice("Climb up", attic)
        choice("Climb up with a rope", attic, has_rope=True)
        choice("Go down", cellar)
        choice("Go down with a lamp", cellar, has_lamp=True)

    def attic():
        if has_rope:
            choice("Climb out", roof)
        choice("Go down", cellar)

    def roof():
        ending("Stars")
    """
  stdout = """
    Exploration stopped at the limit of 5 combinations of scene and flags.

    Most combinations:
      cellar (line 1) has 2, which differ in has_lamp

    Endings found:
      "Treasure" in cellar (line 3)
        start: choose "Go down with a lamp" (line 9)
        cellar: the end

    Dead ends:
      cellar (line 1)
        start: choose "Go down" (line 8)
        cellar: no way on, arriving with no flags

    Undecided scenes:
      roof (line 16)

    Undecided endings:
      "Stars" in roof (line 17)

    1 problem found so far. Raise --limit to explore the rest.

    """
  expect_run(source, "--limit 5 story.py", CommandResult { exit_code: 1, stdout })
}

test "no scene is named if none has more than one combination" with scenarios {
  stdout = """
    Exploration stopped at the limit of 1 combination of scene and flags.

    Undecided scenes:
      town (line 8)
      rich (line 15)
      home (line 18)

    Undecided choices:
      "Visit the inn" in town (line 10)
      "Sell the painting" in town (line 12)
      "Go home" in town (line 13)

    Undecided endings:
      "Rich" in rich (line 16)
      "Home" in home (line 19)

    No problems found so far. Raise --limit to explore the rest.

    """
  expect_run(house_and_town, "--limit 1 story.py", CommandResult { exit_code: 3, stdout })
}
