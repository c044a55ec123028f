"""Runs the built program for the scripts."""
import os
import subprocess


def proofread(lines, *options):
    """Saves a story with these lines, and returns the finished run. The story mustn't be refused."""
    with open("story.py", "w", encoding="utf-8") as file:
        file.write("\n".join(lines))
    command = [os.environ["PROGRAM"], "story.py", *options]
    run = subprocess.run(command, capture_output=True, encoding="utf-8", timeout=120)
    assert run.stderr == "", run.stderr
    return run
