// These tests run the real main, and the real Python, on a simulated machine.
import server/scenarios { CommandResult, run_command }

fn expect_run(source: Str, arguments: Str, expected: CommandResult) {
  scenarios.run(main, autostart: false, files: [("story.py", source)], () => {
    expect run_command(arguments) == expected
  })
}

test "a story is explored" with scenarios {
  stdout = "Explored 1 combination of scene and flags.\n"
  expect_run("def start(): pass", "story.py", CommandResult { stdout })
}

test "each mistake is reported with its file and line" with scenarios {
  stderr = "story.py:2: expected goto(scene)\nstory.py: the story needs a scene named start\n"
  expect_run("def hall():\n  goto()", "story.py", CommandResult { exit_code: 2, stderr })
}

test "a missing file is reported" with scenarios {
  stderr = "proofread: \"x\": no such file or folder\n"
  expect_run("", "x", CommandResult { exit_code: 2, stderr })
}
