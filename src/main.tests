// These tests run the real main, and the real Python, on a simulated machine. Those in end_to_end/
// do too, with a file for each subject.
import server/scenarios { CommandResult, run_command }

// Runs the command in a folder that holds this source as story.py.
pub fn run_on(source: Str, arguments: Str) -> CommandResult {
  var result: CommandResult? = none
  scenarios.run(main, autostart: false, files: [("story.py", source)], () => {
    result = run_command(arguments)
  })

  result else panic("the command wasn't run")
}

pub fn expect_run(source: Str, arguments: Str, expected: CommandResult) {
  expect run_on(source, arguments) == expected
}

const readme: [u8] = embed "../README.md"
const cottage: [u8] = embed "../examples/cottage.py"

test "README.md shows its first story, and the whole of that story's report" with scenarios {
  result = run_on(cottage.utf8_lossy(), "story.py")
  expect result.exit_code == 1
  expect readme.contains("```python\n{cottage.utf8_lossy()}```")
  expect readme.contains("```text\n{result.stdout}```")
}

const lighthouse: [u8] = embed "../examples/lighthouse.py"
const lighthouse_report: [u8] = embed "../examples/lighthouse.txt"

test "the lighthouse's faults are reported" with scenarios {
  expected = CommandResult { exit_code: 1, stdout: lighthouse_report.utf8_lossy() }
  expect_run(lighthouse.utf8_lossy(), "story.py", expected)
}

test "the first scene can be a dead end" with scenarios {
  stdout = """
    Exploration finished after 1 combination of scene and flags.

    Dead ends:
      start (line 1)
        start: no way on, arriving with no flags

    1 problem found.

    """
  expect_run("def start(): pass", "story.py", CommandResult { exit_code: 1, stdout })
}

test "a scene that's still to be written is a dead end" with scenarios {
  source = """
    def start():
        choice("Go home", home)
        choice("Go to the fair", fair)

    def fair():
        {each("...", "pass")}

    def home():
        ending("Home")
    """
  stdout = """
    Exploration finished after 3 combinations of scene and flags.

    Endings found:
      "Home" in home (line 9)
        start: choose "Go home" (line 2)
        home: the end

    Dead ends:
      fair (line 5)
        start: choose "Go to the fair" (line 3)
        fair: no way on, arriving with no flags

    1 problem found.

    """
  expect_run(source, "story.py", CommandResult { exit_code: 1, stdout })
}

test "three dots among a scene's other lines do nothing" with scenarios {
  source = """
    def start():
        ...
        if met_cat:
            ...
        else:
            choice("Greet the cat", start, met_cat=True)
        choice("Go home", home)

    def home():
        ...  # More prose to come.
        ending("Home")
    """
  stdout = """
    Exploration finished after 3 combinations of scene and flags.

    Endings found:
      "Home" in home (line 11)
        start: choose "Go home" (line 7)
        home: the end

    No problems found.

    """
  expect_run(source, "story.py", CommandResult { stdout })
}

test "any one problem is enough for exit code 1" with scenarios {
  (heading, source) = each(
    ("Dead ends", "def start(): pass"),
    ("Endless loops", "def start(): goto(start)"),
    ("Unreachable scenes", "def start(): ending('')\ndef attic(): goto(start)"),
    ("Unreachable scenes", "def start(): ending('')\ndef attic(): ..."),
    ("Choices that can never be offered", "def start():\n  ending('')\n  choice('', start)"),
    ("Endings that can never be reached", "def start():\n  ending('')\n  ending('')"),
    ("Missing scenes", "def start(): goto(attic)"),
    ("Flag changes that can never be made", "def start():\n  ending('')\n  lit = not lit"),
    ("Flags that look misspelled", "def start():\n  lit = True\n  ending('')"),
  )

  result = run_on(source, "story.py")
  expect result.exit_code == 1
  expect result.stdout.contains("\n{heading}:\n")
    and result.stdout.ends_with("\n1 problem found.\n")
}

test "--help prints the usage" with scenarios {
  result = run_on("", "--help")
  expect result.exit_code == 0 and result.stdout.starts_with("usage: proofread")
  expect result.stdout.contains("--to SCENE")
}

test "a line break or a tab in a writer's text is printed as U+FFFD" with scenarios {
  source = """
    def start():
        choice("Go\\non", home)
    def home():
        ending("Home\\tat last")
    """
  stdout = """
    Exploration finished after 2 combinations of scene and flags.

    Endings found:
      "Home\u{fffd}at last" in home (line 4)
        start: choose "Go\u{fffd}on" (line 2)
        home: the end

    No problems found.

    """
  expect_run(source, "story.py", CommandResult { stdout })
}
