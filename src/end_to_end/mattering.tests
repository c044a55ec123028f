// Which flags matter, and so how many combinations are counted.
import server/scenarios { CommandResult }
import ../main { expect_run }
import ./stories { haunted_hall, house_and_town }

test "the limit counts only the flags that still matter" with scenarios {
  stdout = """
    Exploration finished after 10 combinations of scene and flags.

    Endings found:
      "Rich" in rich (line 16)
        start: choose "Visit the attic" (line 3)
        start: choose "Leave the house" (line 6)
        town: choose "Sell the painting" (line 12)
        rich: the end
      "Home" in home (line 19)
        start: choose "Leave the house" (line 6)
        town: choose "Go home" (line 13)
        home: the end

    No problems found.

    """
  expect_run(house_and_town, "--limit 10 story.py", CommandResult { stdout })
}

test "a flag that only picks prose doesn't count, but is still arrived with and spelled"
    with scenarios {
  source = """
    def start():
        choice("Take the cloak", road, has_cloak=True)
        choice("Go as you are", road)

    def road():
        choice("Ford the river", bank, wet=True)
        choice("Take the bridge", bank)

    def bank():
        if wet:
            say("You drip.")
        elif has_cloak:
            if has_clock:
                "You are warm."
        else:
            ...
        choice("Enter the cave", cave)
        choice("Enter the fog", fog, wet=False)
        choice("Go home", home)

    def cave():
        ...

    def fog():
        choice("Press on", fog)

    def home():
        ending("Home")
    """
  stdout = """
    Exploration finished after 6 combinations of scene and flags.

    Endings found:
      "Home" in home (line 28)
        start: choose "Take the cloak" (line 2)
        road: choose "Ford the river" (line 6)
        bank: choose "Go home" (line 19)
        home: the end

    Dead ends:
      cave (line 21)
        start: choose "Take the cloak" (line 2)
        road: choose "Ford the river" (line 6)
        bank: choose "Enter the cave" (line 17)
        cave: no way on, arriving with has_cloak, wet

    Endless loops:
      fog (line 24)
        start: choose "Take the cloak" (line 2)
        road: choose "Ford the river" (line 6)
        bank: choose "Enter the fog" (line 18)
        fog: goes round forever from here, arriving with has_cloak

    Flags that look misspelled:
      has_clock (line 13) is tested but never set, and looks like has_cloak

    3 problems found.

    """
  expect_run(source, "story.py", CommandResult { exit_code: 1, stdout })
}

test "a flag that's set before it's tested doesn't count" with scenarios {
  stdout = """
    Exploration finished after 5 combinations of scene and flags.

    Endings found:
      "Rescued" in cellar (line 20)
        start: choose "Ring the bell" (line 6)
        hall: choose "Go down" (line 10)
        cellar: the end
      "Lost" in cellar (line 21)
        start: choose "Light the lamp" (line 4)
        hall: choose "Go down" (line 10)
        cellar: the end

    No problems found.

    """
  expect_run("haunted = False\n\n{haunted_hall}", "story.py", CommandResult { stdout })
}

test "a flag counts if a written way tests it, even one that no reader takes" with scenarios {
  source = """
    locked = False

    def start():
        choice("Take the key", gate, has_key=True)
        choice("Take the coin", gate, has_coin=True)
        choice("Take nothing", gate)

    def gate():
        if locked:
            goto(toll)
        else:
            choice("Try the vault", vault)
            goto(yard)
        if has_key:
            ending("Let in")

    def toll():
        if has_coin:
            ending("Paid")

    def vault():
        if has_key:
            ending("Rich")

    def yard():
        ending("Outside")
    """
  stdout = """
    Exploration finished after 4 combinations of scene and flags.

    Endings found:
      "Outside" in yard (line 26)
        start: choose "Take the key" (line 4)
        gate: jumps to yard
        yard: the end

    Unreachable scenes:
      toll (line 17)
      vault (line 21)

    Choices that can never be offered:
      "Try the vault" in gate (line 12)

    Endings that can never be reached:
      "Let in" in gate (line 15)
      "Paid" in toll (line 19)
      "Rich" in vault (line 23)

    6 problems found.

    """
  expect_run(source, "story.py", CommandResult { exit_code: 1, stdout })
}
