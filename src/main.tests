// These tests run the real main, and the real Python, on a simulated machine. Those in end_to_end/
// do too, with a file for each subject.
import server/scenarios { CommandResult, run_command }

// Runs the command in a folder that holds this source as story.py.
pub fn run_on(source: Str, arguments: Str) -> CommandResult {
  var result: CommandResult? = none
  scenarios.run(main, autostart: false, files: [("story.py", source)], () => {
    result = run_command(arguments)
  })

  result else panic("the command wasn't run")
}

pub fn expect_run(source: Str, arguments: Str, expected: CommandResult) {
  expect run_on(source, arguments) == expected
}

const lighthouse: [u8] = embed "../examples/lighthouse.py"
const lighthouse_report: [u8] = embed "../examples/lighthouse.txt"

test "the example's faults are reported" with scenarios {
  expected = CommandResult { exit_code: 1, stdout: lighthouse_report.utf8_lossy() }
  expect_run(lighthouse.utf8_lossy(), "story.py", expected)
}

test "the first scene can be a dead end" with scenarios {
  stdout = """
    Exploration finished after 1 combination of scene and flags.

    Dead ends:
      start (line 1)
        start: no way on, arriving with no flags

    1 problem found.

    """
  expect_run("def start(): pass", "story.py", CommandResult { exit_code: 1, stdout })
}

test "a scene that's still to be written is a dead end" with scenarios {
  source = """
    def start():
        choice("Go home", home)
        choice("Go to the fair", fair)

    def fair():
        {each("...", "pass")}

    def home():
        ending("Home")
    """
  stdout = """
    Exploration finished after 3 combinations of scene and flags.

    Endings found:
      "Home" in home (line 9)
        start: choose "Go home" (line 2)
        home: the end

    Dead ends:
      fair (line 5)
        start: choose "Go to the fair" (line 3)
        fair: no way on, arriving with no flags

    1 problem found.

    """
  expect_run(source, "story.py", CommandResult { exit_code: 1, stdout })
}

test "three dots among a scene's other lines do nothing" with scenarios {
  source = """
    def start():
        ...
        if met_cat:
            ...
        else:
            choice("Greet the cat", start, met_cat=True)
        choice("Go home", home)

    def home():
        ...  # More prose to come.
        ending("Home")
    """
  stdout = """
    Exploration finished after 3 combinations of scene and flags.

    Endings found:
      "Home" in home (line 11)
        start: choose "Go home" (line 7)
        home: the end

    No problems found.

    """
  expect_run(source, "story.py", CommandResult { stdout })
}

test "any one problem is enough for exit code 1" with scenarios {
  (heading, source) = each(
    ("Dead ends", "def start(): pass"),
    ("Endless loops", "def start(): goto(start)"),
    ("Unreachable scenes", "def start(): ending('')\ndef attic(): goto(start)"),
    ("Unreachable scenes", "def start(): ending('')\ndef attic(): ..."),
    ("Choices that can never be offered", "def start():\n  ending('')\n  choice('', start)"),
    ("Endings that can never be reached", "def start():\n  ending('')\n  ending('')"),
    ("Missing scenes", "def start(): goto(attic)"),
    ("Flag changes that can never be made", "def start():\n  ending('')\n  lit = not lit"),
    ("Flags that look misspelled", "def start():\n  lit = True\n  ending('')"),
  )

  result = run_on(source, "story.py")
  expect result.exit_code == 1
  expect result.stdout.contains("\n{heading}:\n")
    and result.stdout.ends_with("\n1 problem found.\n")
}

test "--help prints the usage" with scenarios {
  result = run_on("", "--help")
  expect result.exit_code == 0 and result.stdout.starts_with("usage: proofread")
  expect result.stdout.contains("--to SCENE")
}

test "a flag change below a jump is listed as never made" with scenarios {
  source = """
    def start():
        choice("Search", shed)
        choice("Pick the lock", vault)
    def shed():
        goto(door)
        has_key = True
    def door():
        if has_key:
            goto(vault)
        ending("Locked out")
    def vault(): ending("Rich")
    """
  stdout = """
    Exploration finished after 4 combinations of scene and flags.

    Endings found:
      "Locked out" in door (line 10)
        start: choose "Search" (line 2)
        shed: jumps to door
        door: the end
      "Rich" in vault (line 11)
        start: choose "Pick the lock" (line 3)
        vault: the end

    Flag changes that can never be made:
      has_key in shed (line 6)

    1 problem found.

    """
  expect_run(source, "story.py", CommandResult { exit_code: 1, stdout })
}

test "flag changes that are never made are listed at the limit too" with scenarios {
  source = """
    def start():
        if is_late:
            goto(hall)
        is_late = True
        choice("Go in", hall)
    def hall():
        if is_late:
            choice("Go down", cellar)
        elif True:
            ending("Early")
        is_seen = True
    def cellar():
        if is_seen:
            ending("Caught")
            is_late = False
        else:
            goto(start)
        if is_late:
            is_seen = False
    """
  stdout = """
    Exploration stopped at the limit of 2 combinations of scene and flags.

    Undecided scenes:
      cellar (line 12)

    Undecided endings:
      "Early" in hall (line 10)
      "Caught" in cellar (line 14)

    Flag changes that can never be made:
      is_late in cellar (line 15)
      is_seen in cellar (line 19)

    Route asked for:
      cellar (line 12) is undecided

    2 problems found so far. Raise --limit to explore the rest.

    """
  expect_run(source, "--limit 2 --to cellar story.py", CommandResult { exit_code: 1, stdout })
}

test "a repeated typo doesn't get the right spelling blamed" with scenarios {
  source = """
    def start():
        has_key = True
        if has_kye: say("It glints.")
        if has_kye: say("It's cold.")
        if has_kye: say("It's heavy.")
        if has_key: ending("In")
    """
  stdout = """
    Exploration finished after 1 combination of scene and flags.

    Endings found:
      "In" in start (line 6)
        start: the end

    Flags that look misspelled:
      has_kye (line 3) is tested but never set, and looks like has_key

    1 problem found.

    """
  expect_run(source, "story.py", CommandResult { exit_code: 1, stdout })
}

test "an unused starting value gets no flag blamed, and the others are still compared"
    with scenarios {
  source = """
    has_lmap = False
    def start():
        choice("Take the lamp", hall, has_lamp=True)
        choice("Take the rope", hall, has_rope=True)
        choice("Take the cord", hall, has_roep=True)
    def hall():
        if has_lamp: ending("Lit")
        if has_rope: ending("Tied")
        if has_roep: ending("Bound")
    """
  stdout = """
    Exploration finished after 4 combinations of scene and flags.

    Endings found:
      "Lit" in hall (line 7)
        start: choose "Take the lamp" (line 3)
        hall: the end
      "Tied" in hall (line 8)
        start: choose "Take the rope" (line 4)
        hall: the end
      "Bound" in hall (line 9)
        start: choose "Take the cord" (line 5)
        hall: the end

    Flags that look misspelled:
      has_lmap (starting value) is set but never tested, and looks like has_lamp
      has_roep (line 5) is both set and tested, and looks like has_rope

    2 problems found.

    """
  expect_run(source, "story.py", CommandResult { exit_code: 1, stdout })
}

test "a missing scene is given every line that names it" with scenarios {
  source = """
    def start():
        choice("Hut", hut)
        choice("Wood", wood)
    def wood():
        choice("Knock", hut); choice("Walk in", hut)
        choice("Lake", lake)
        choice("Path", path)
    def path():
        goto(hut)
    """
  stdout = """
    Exploration finished after 5 combinations of scene and flags.

    Missing scenes:
      hut (lines 2, 5, 9) is named but never written
      lake (line 6) is named but never written

    2 problems found.

    """
  expect_run(source, "story.py", CommandResult { exit_code: 1, stdout })
}

test "a starting value for one of two flags that look alike only moves the blame" with scenarios {
  source = """
    met_don = False
    def start():
        choice("Greet Ron", start, met_ron=True)
        choice("Greet Don", start, met_don=True)
        if met_ron and met_don:
            ending("Friends")
    """
  stdout = """
    Exploration finished after 4 combinations of scene and flags.

    Endings found:
      "Friends" in start (line 6)
        start: choose "Greet Ron" (line 3)
        start: choose "Greet Don" (line 4)
        start: the end

    Flags that look misspelled:
      met_ron (line 3) is both set and tested, and looks like met_don

    1 problem found.

    """
  expect_run(source, "story.py", CommandResult { exit_code: 1, stdout })
}

test "two flags that look alike pass if both have a starting value" with scenarios {
  source = """
    met_ron = False
    met_don = False
    def start():
        choice("Greet Ron", start, met_ron=True)
        choice("Greet Don", start, met_don=True)
        if met_ron and met_don:
            ending("Friends")
    """
  stdout = """
    Exploration finished after 4 combinations of scene and flags.

    Endings found:
      "Friends" in start (line 7)
        start: choose "Greet Ron" (line 4)
        start: choose "Greet Don" (line 5)
        start: the end

    No problems found.

    """
  expect_run(source, "story.py", CommandResult { stdout })
}

test "a choice over several lines counts as its first, and lines that no reader reaches count"
    with scenarios {
  source = """
    def start():
        choice(
            "Go up",
            lamp_rom,
        )
        choice("Go home", home)
    def home():
        ending("Home")
    def damp_room():
        goto(lamp_rom)
    def lamp_room():
        goto(hut)
    """
  stdout = """
    Exploration finished after 3 combinations of scene and flags.

    Endings found:
      "Home" in home (line 8)
        start: choose "Go home" (line 6)
        home: the end

    Unreachable scenes:
      damp_room (line 9)
      lamp_room (line 11)

    Missing scenes:
      lamp_rom (lines 2, 10) is named but never written, and looks like lamp_room
      hut (line 12) is named but never written

    4 problems found.

    """
  expect_run(source, "story.py", CommandResult { exit_code: 1, stdout })
}

test "two typos make a likeness for a flag that's never set, but not for one in full use"
    with scenarios {
  source = """
    def start():
        choice("Take the lantern", hall, has_lantern=True)
        choice("Take the other", hall, has_lanturm=True)
    def hall():
        if has_lantern:
            ending("Out")
        if has_lanturm or haz_lanterns:
            ending("Out")
    """
  stdout = """
    Exploration finished after 3 combinations of scene and flags.

    Endings found:
      "Out" in hall (line 6)
        start: choose "Take the lantern" (line 2)
        hall: the end
      "Out" in hall (line 8)
        start: choose "Take the other" (line 3)
        hall: the end

    Flags that look misspelled:
      haz_lanterns (line 7) is tested but never set, and looks like has_lantern

    1 problem found.

    """
  expect_run(source, "story.py", CommandResult { exit_code: 1, stdout })
}

test "a line break or a tab in a writer's text is printed as U+FFFD" with scenarios {
  source = """
    def start():
        choice("Go\\non", home)
    def home():
        ending("Home\\tat last")
    """
  stdout = """
    Exploration finished after 2 combinations of scene and flags.

    Endings found:
      "Home\u{fffd}at last" in home (line 4)
        start: choose "Go\u{fffd}on" (line 2)
        home: the end

    No problems found.

    """
  expect_run(source, "story.py", CommandResult { stdout })
}
