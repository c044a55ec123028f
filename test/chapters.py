#!/usr/bin/env python3
"""Runs the program on twelve chapters, each with four side scenes that can be seen once."""
from program import proofread

PLACES, CHAPTERS, KIND = ["library", "garden", "kitchen", "tower"], range(1, 13), [1, 4, 7, 10, 12]

lines = ["def start():", "    goto(hub1)"]
for n in CHAPTERS:
    lines += [f"def hub{n}():"]
    if n > 1:
        lines += [f"    if kind{n - 1}:", '        say("They remember your kindness.")']
    for place in PLACES:
        lines += [f"    if not saw_{place}{n}:", f'        choice("Visit the {place}", {place}{n})']
    lines += [f"    if saw_library{n}:", f'        choice("Move on", crux{n})']
    for place in PLACES:
        lines += [f"def {place}{n}():", f"    saw_{place}{n} = True", f"    goto(hub{n})"]
    onward = f"hub{n + 1}" if n < 12 else "finale"
    lines += [f"def crux{n}():", f'    choice("Be kind", {onward}, kind{n}=True)', f'    choice("Be cruel", {onward})']
lines += ["def finale():", f"    if {' and '.join(f'kind{n}' for n in KIND)}:", '        ending("Beloved")']
lines += ["    if not saw_library1:", '        choice("Confess", finale)', '    choice("Leave", away)', "def away():"]
for n in CHAPTERS:
    lines += [f"    if saw_garden{n}:", '        say("You remember a garden.")']
lines += ['    ending("Alone")', "def orphan():", '    ending("Cut")']


def choose(scene, label):
    """Returns a route's line for this choice, which is the first with that label from the top of the scene."""
    top = lines.index(f"def {scene}():")
    at = next(at for at in range(top, len(lines)) if f'choice("{label}"' in lines[at])
    return f'{scene}: choose "{label}" (line {at + 1})'


# Both routes are the same up to the last chapter's last choice.
steps = ["start: jumps to hub1"]
for n in CHAPTERS:
    steps += [
        choose(f"hub{n}", "Visit the library"),
        f"library{n}: jumps to hub{n}",
        choose(f"hub{n}", "Move on"),
        choose(f"crux{n}", "Be kind"),
    ]
shared = "\n    ".join(steps[:-1])

expected = f"""Exploration finished after 3,709 combinations of scene and flags.

Endings found:
  "Beloved" in finale (line 339)
    {shared}
    crux12: choose "Be kind" (line 335)
    finale: the end
  "Alone" in away (line 368)
    {shared}
    crux12: choose "Be cruel" (line 336)
    finale: choose "Leave" (line 342)
    away: the end

Unreachable scenes:
  orphan (line 369)

Choices that can never be offered:
  "Confess" in finale (line 341)

Endings that can never be reached:
  "Cut" in orphan (line 370)

3 problems found.
"""

run = proofread(lines + [""])
assert (run.returncode, run.stdout) == (1, expected), run.stdout
