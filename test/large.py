#!/usr/bin/env python3
"""Runs the program on a story that reaches the default limit, very long ones, and ones with many problems."""
import os
import random
import subprocess


def proofread(lines, *options):
    with open("story.py", "w") as file:
        file.write("\n".join(lines))
    run = subprocess.run([os.environ["PROGRAM"], "story.py", *options], capture_output=True, text=True, timeout=120)
    return run.returncode, run.stdout


# Thirty things to collect in any order make a billion combinations, and the vault needs them all.
items = [f"item{number}" for number in range(30)]
code, report = proofread(
    ["def start():", '  choice("Give up", home)']
    + [f'  if not {item}: choice("Take it", start, {item}=True)' for item in items]
    + [f"  if {' and '.join(items)}: goto(vault)", "def vault(): ending('Rich')", "def home(): ending('Poor')"]
)
assert code == 3, code
assert report.startswith("Exploration stopped at the limit of 1,000,000 combinations")
assert "Undecided scenes:\n  vault (line 34)\n" in report and "Unreachable" not in report
assert f"\n\nMost combinations:\n  start (line 1) has 999,999, which differ in {', '.join(items)}\n\n" in report

# Each of 20,000 scenes leads to the next, through 2,000 flags.
lines = ["def start(): goto(page0)", "def page20000(): ending('At last')"]
for page in range(20_000):
    flag = f"read_chapter_{page // 10}"
    lines += [f"def page{page}():", f"  {flag} = True", f'  if {flag}: choice("Turn the page", page{page + 1})']
code, report = proofread(lines)
assert code == 0, code
assert report.count('choose "Turn the page"') == 20_000

# The route that's asked for is as long, and arrives with all 2,000 flags.
code, report = proofread(lines, "--to", "page20000")
route = report.split("\nRoute asked for:\n")[1]
chapters = ", ".join(f"read_chapter_{number}" for number in range(2_000))
assert code == 0, code
assert route.count('choose "Turn the page"') == 20_000
assert route.endswith(f"page20000: you are here, arriving with {chapters}\n\nNo problems found.\n")

# One scene has 20,000 ways into the same loop, and each of them is shown.
lines = ["def home(): ending('Home')", "def start():", '  choice("Go home", home)']
lines += [f'  choice("Fall", pit{pit})' for pit in range(20_000)]
lines += [f"def pit{pit}(): goto(pit{(pit + 1) % 20_000})" for pit in range(20_000)]
code, report = proofread(lines)
assert code == 1, code
assert report.count('choose "Fall"') == 20_000 and "jumps to" not in report

# 20,000 scenes link both ways and are written in no order, and 2,000 flags matter at all of them.
pages = [
    f"def page{page}():\n  choice('Back', page{max(page - 1, 0)})\n"
    f"  if not torn{page // 10}: choice('On', page{page + 1})"
    for page in range(20_000)
]
random.Random(0).shuffle(pages)
lines = [f"torn{number} = False" for number in range(2_000)] + pages
code, report = proofread(lines + ["def start(): goto(page0)", "def page20000(): ending('At last')"])
assert code == 0, code
assert report.startswith("Exploration finished after 20,002 combinations")

# 100,000 lines name one missing scene, and all but the first have a flag change below a jump.
code, report = proofread(["def start():"] + ["  lit = lit; goto(hut)"] * 100_000)
assert code == 1, code
assert f"\n  hut (lines {', '.join(map(str, range(2, 100_002)))}) is named but never written\n" in report
assert "".join(f"  lit in start (line {line})\n" for line in range(3, 100_002)) in report
assert report.endswith("\n100,000 problems found.\n")
