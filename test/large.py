#!/usr/bin/env python3
"""Runs the program on a story that reaches the default limit, very long ones, and ones with many problems."""
import random

from program import proofread

# Thirty things to collect in any order make a billion combinations, and the vault needs them all.
items = [f"item{number}" for number in range(30)]
run = proofread(
    ["def start():", '  choice("Give up", home)']
    + [f'  if not {item}: choice("Take it", start, {item}=True)' for item in items]
    + [f"  if {' and '.join(items)}: goto(vault)", "def vault(): ending('Rich')", "def home(): ending('Poor')"]
)
assert run.returncode == 3, run.returncode
assert run.stdout.startswith("Exploration stopped at the limit of 1,000,000 combinations")
assert "Undecided scenes:\n  vault (line 34)\n" in run.stdout and "Unreachable" not in run.stdout
assert f"\n\nMost combinations:\n  start (line 1) has 999,999, which differ in {', '.join(items)}\n\n" in run.stdout

# Each of 20,000 scenes leads to the next, through 2,000 flags.
lines = ["def start(): goto(page0)", "def page20000(): ending('At last')"]
for page in range(20_000):
    flag = f"read_chapter_{page // 10}"
    lines += [f"def page{page}():", f"  {flag} = True", f'  if {flag}: choice("Turn the page", page{page + 1})']
run = proofread(lines)
assert run.returncode == 0, run.returncode
assert run.stdout.count('choose "Turn the page"') == 20_000

# The route that's asked for is as long, and arrives with all 2,000 flags.
run = proofread(lines, "--to", "page20000")
route = run.stdout.split("\nRoute asked for:\n")[1]
chapters = ", ".join(f"read_chapter_{number}" for number in range(2_000))
assert run.returncode == 0, run.returncode
assert route.count('choose "Turn the page"') == 20_000
assert route.endswith(f"page20000: you are here, arriving with {chapters}\n\nNo problems found.\n")

# One scene has 20,000 entrances to the same loop, and each of them is shown.
lines = ["def home(): ending('Home')", "def start():", '  choice("Go home", home)']
lines += [f'  choice("Fall", pit{pit})' for pit in range(20_000)]
lines += [f"def pit{pit}(): goto(pit{(pit + 1) % 20_000})" for pit in range(20_000)]
run = proofread(lines)
assert run.returncode == 1, run.returncode
assert run.stdout.count('choose "Fall"') == 20_000 and "jumps to" not in run.stdout

# 20,000 scenes link both ways and are written in no order, and 2,000 flags matter at all of them.
pages = [
    f"def page{page}():\n  choice('Back', page{max(page - 1, 0)})\n"
    f"  if not torn{page // 10}: choice('On', page{page + 1})"
    for page in range(20_000)
]
random.Random(0).shuffle(pages)
lines = [f"torn{number} = False" for number in range(2_000)] + pages
run = proofread(lines + ["def start(): goto(page0)", "def page20000(): ending('At last')"])
assert run.returncode == 0, run.returncode
assert run.stdout.startswith("Exploration finished after 20,002 combinations")

# 100,000 lines name one missing scene, and all but the first have a flag change below a jump.
run = proofread(["def start():"] + ["  lit = lit; goto(hut)"] * 100_000)
assert run.returncode == 1, run.returncode
assert f"\n  hut (lines {', '.join(map(str, range(2, 100_002)))}) is named but never written\n" in run.stdout
assert "".join(f"  lit in start (line {line})\n" for line in range(3, 100_002)) in run.stdout
assert run.stdout.endswith("\n100,000 problems found.\n")
