// Command lines and stories that are refused, with exit code 2.
import server/scenarios { CommandResult }
import ../main { expect_run, run_on }
import ./stories { cellar_and_no_attic, haunted_hall, muddy_hall, two_scenes }

test "a limit below 1 is refused" with scenarios {
  result = run_on(two_scenes, "story.py --limit 0")
  expect result.exit_code == 2 and result.stderr.contains("has to be at least 1")
}

test "--to refuses any name but a written scene's" with scenarios {
  (source, name) = each(
    (cellar_and_no_attic, "attic"),
    (muddy_hall, "Hall"),
    (muddy_hall, "hal"),
    (muddy_hall, "has_key"),
  )

  stderr = "proofread: --to {name}: no such scene is written\n"
  expect_run(source, "--to {name} story.py", CommandResult { exit_code: 2, stderr })
}

test "a missing file is reported" with scenarios {
  stderr = "proofread: \"x\": no such file or folder\n"
  expect_run("", "x", CommandResult { exit_code: 2, stderr })
}

test "each mistake is reported with its file and line" with scenarios {
  stderr = "story.py:2: expected goto(scene)\nstory.py: the story needs a scene named start\n"
  arguments = each("story.py", "story.py --to attic")
  expect_run("def hall():\n  goto()", arguments, CommandResult { exit_code: 2, stderr })
}

test "a scene that's written twice is refused" with scenarios {
  source = """
    def start():
        goto(hall)
    def hall():
        ending("Mine")
    def hall():
        ending("Yours")
    """
  stderr = "story.py:5: the scene hall is already written on line 3\n"
  expect_run(source, "story.py", CommandResult { exit_code: 2, stderr })
}

test "three dots are refused as an argument, and outside the scenes" with scenarios {
  as_argument = """
    def start():
        choice("Go home", home)
        choice("Go to the fair", ...)

    def home():
        ending("Home")
    """
  (source, line) = each((as_argument, 3), ("def start():\n    ending(\"Home\")\n\n...\n", 4))
  result = run_on(source, "story.py")
  expect result.exit_code == 2 and result.stdout == ""
  expect result.stderr.starts_with("story.py:{line}: ")
}

test "a flag change that has lost its indentation is refused" with scenarios {
  source = """
    def start():
        if has_key:
            choice("Unlock", hall)
        choice("Search", shed)
    def shed():
        choice("Back", start)
    has_key = True
    def hall(): ending("In")
    """
  stderr = "story.py:7: indent this flag change, or move it above the first scene "
    + "if it's a starting value\n"
  expect_run(source, "story.py", CommandResult { exit_code: 2, stderr })
}

test "a starting value below the scenes is refused, even if it's false" with scenarios {
  stderr = "story.py:21: indent this flag change, or move it above the first scene "
    + "if it's a starting value\n"
  source = "{haunted_hall}\n\nhaunted = False\n"
  expect_run(source, "story.py", CommandResult { exit_code: 2, stderr })
}
