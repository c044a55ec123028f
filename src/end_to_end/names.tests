// Flags that look misspelled, and missing scenes.
import server/scenarios { CommandResult }
import ../main { expect_run }

test "a repeated typo doesn't get the right spelling blamed" with scenarios {
  source = """
    def start():
        has_key = True
        if has_kye: say("It glints.")
        if has_kye: say("It's cold.")
        if has_kye: say("It's heavy.")
        if has_key: ending("In")
    """
  stdout = """
    Exploration finished after 1 combination of scene and flags.

    Endings found:
      "In" in start (line 6)
        start: the end

    Flags that look misspelled:
      has_kye (line 3) is tested but never set, and looks like has_key

    1 problem found.

    """
  expect_run(source, "story.py", CommandResult { exit_code: 1, stdout })
}

test "an unused starting value gets no flag blamed, and the others are still compared"
    with scenarios {
  source = """
    has_lmap = False
    def start():
        choice("Take the lamp", hall, has_lamp=True)
        choice("Take the rope", hall, has_rope=True)
        choice("Take the cord", hall, has_roep=True)
    def hall():
        if has_lamp: ending("Lit")
        if has_rope: ending("Tied")
        if has_roep: ending("Bound")
    """
  stdout = """
    Exploration finished after 4 combinations of scene and flags.

    Endings found:
      "Lit" in hall (line 7)
        start: choose "Take the lamp" (line 3)
        hall: the end
      "Tied" in hall (line 8)
        start: choose "Take the rope" (line 4)
        hall: the end
      "Bound" in hall (line 9)
        start: choose "Take the cord" (line 5)
        hall: the end

    Flags that look misspelled:
      has_lmap (starting value) is set but never tested, and looks like has_lamp
      has_roep (line 5) is both set and tested, and looks like has_rope

    2 problems found.

    """
  expect_run(source, "story.py", CommandResult { exit_code: 1, stdout })
}

test "a starting value for one of two flags that look alike only moves the blame" with scenarios {
  source = """
    met_don = False
    def start():
        choice("Greet Ron", start, met_ron=True)
        choice("Greet Don", start, met_don=True)
        if met_ron and met_don:
            ending("Friends")
    """
  stdout = """
    Exploration finished after 4 combinations of scene and flags.

    Endings found:
      "Friends" in start (line 6)
        start: choose "Greet Ron" (line 3)
        start: choose "Greet Don" (line 4)
        start: the end

    Flags that look misspelled:
      met_ron (line 3) is both set and tested, and looks like met_don

    1 problem found.

    """
  expect_run(source, "story.py", CommandResult { exit_code: 1, stdout })
}

test "two flags that look alike pass if both have a starting value" with scenarios {
  source = """
    met_ron = False
    met_don = False
    def start():
        choice("Greet Ron", start, met_ron=True)
        choice("Greet Don", start, met_don=True)
        if met_ron and met_don:
            ending("Friends")
    """
  stdout = """
    Exploration finished after 4 combinations of scene and flags.

    Endings found:
      "Friends" in start (line 7)
        start: choose "Greet Ron" (line 4)
        start: choose "Greet Don" (line 5)
        start: the end

    No problems found.

    """
  expect_run(source, "story.py", CommandResult { stdout })
}

test "two typos make a likeness for a flag that's never set, but not for one in full use"
    with scenarios {
  source = """
    def start():
        choice("Take the lantern", hall, has_lantern=True)
        choice("Take the other", hall, has_lanturm=True)
    def hall():
        if has_lantern:
            ending("Out")
        if has_lanturm or haz_lanterns:
            ending("Out")
    """
  stdout = """
    Exploration finished after 3 combinations of scene and flags.

    Endings found:
      "Out" in hall (line 6)
        start: choose "Take the lantern" (line 2)
        hall: the end
      "Out" in hall (line 8)
        start: choose "Take the other" (line 3)
        hall: the end

    Flags that look misspelled:
      haz_lanterns (line 7) is tested but never set, and looks like has_lantern

    1 problem found.

    """
  expect_run(source, "story.py", CommandResult { exit_code: 1, stdout })
}

test "a missing scene is given every line that names it" with scenarios {
  source = """
    def start():
        choice("Hut", hut)
        choice("Wood", wood)
    def wood():
        choice("Knock", hut); choice("Walk in", hut)
        choice("Lake", lake)
        choice("Path", path)
    def path():
        goto(hut)
    """
  stdout = """
    Exploration finished after 5 combinations of scene and flags.

    Missing scenes:
      hut (lines 2, 5, 9) is named but never written
      lake (line 6) is named but never written

    2 problems found.

    """
  expect_run(source, "story.py", CommandResult { exit_code: 1, stdout })
}

test "a choice over several lines counts as its first, and lines that no reader reaches count"
    with scenarios {
  source = """
    def start():
        choice(
            "Go up",
            lamp_rom,
        )
        choice("Go home", home)
    def home():
        ending("Home")
    def damp_room():
        goto(lamp_rom)
    def lamp_room():
        goto(hut)
    """
  stdout = """
    Exploration finished after 3 combinations of scene and flags.

    Endings found:
      "Home" in home (line 8)
        start: choose "Go home" (line 6)
        home: the end

    Unreachable scenes:
      damp_room (line 9)
      lamp_room (line 11)

    Missing scenes:
      lamp_rom (lines 2, 10) is named but never written, and looks like lamp_room
      hut (line 12) is named but never written

    4 problems found.

    """
  expect_run(source, "story.py", CommandResult { exit_code: 1, stdout })
}
