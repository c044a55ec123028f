// Flag changes that can never be made.
import server/scenarios { CommandResult }
import ../main { expect_run }

test "a flag change below a jump is listed as never made" with scenarios {
  source = """
    def start():
        choice("Search", shed)
        choice("Pick the lock", vault)
    def shed():
        goto(door)
        has_key = True
    def door():
        if has_key:
            goto(vault)
        ending("Locked out")
    def vault(): ending("Rich")
    """
  stdout = """
    Exploration finished after 4 combinations of scene and flags.

    Endings found:
      "Locked out" in door (line 10)
        start: choose "Search" (line 2)
        shed: jumps to door
        door: the end
      "Rich" in vault (line 11)
        start: choose "Pick the lock" (line 3)
        vault: the end

    Flag changes that can never be made:
      has_key in shed (line 6)

    1 problem found.

    """
  expect_run(source, "story.py", CommandResult { exit_code: 1, stdout })
}

test "flag changes that are never made are listed at the limit too" with scenarios {
  source = """
    def start():
        if is_late:
            goto(hall)
        is_late = True
        choice("Go in", hall)
    def hall():
        if is_late:
            choice("Go down", cellar)
        elif True:
            ending("Early")
        is_seen = True
    def cellar():
        if is_seen:
            ending("Caught")
            is_late = False
        else:
            goto(start)
        if is_late:
            is_seen = False
    """
  stdout = """
    Exploration stopped at the limit of 2 combinations of scene and flags.

    Undecided scenes:
      cellar (line 12)

    Undecided endings:
      "Early" in hall (line 10)
      "Caught" in cellar (line 14)

    Flag changes that can never be made:
      is_late in cellar (line 15)
      is_seen in cellar (line 19)

    Route asked for:
      cellar (line 12) is undecided

    2 problems found so far. Raise --limit to explore the rest.

    """
  expect_run(source, "--limit 2 --to cellar story.py", CommandResult { exit_code: 1, stdout })
}
