#!/usr/bin/env python3
"""Writes random stories, has Python really run them, and compares that with the program's reports.

This shares nothing with the program, so it also checks what no proof covers: reading the source,
finding endless loops, and printing. Every printed route is followed, line by line.
"""
import os
import random
import re
import subprocess
import sys
from collections import Counter, namedtuple

FLAGS = ["key", "lamp", "rope"]
START = "start"

# A move is the line that's printed for it, and the position that it leads to.
Turn = namedtuple("Turn", "moves choices ending")


def random_condition(rng, depth=2):
    if depth == 0 or rng.random() < 0.5:
        return rng.choice(FLAGS * 3 + ["True", "False"])
    if rng.random() < 0.4:
        return f"not {random_condition(rng, depth - 1)}"
    parts = [random_condition(rng, depth - 1) for _ in range(rng.randint(2, 3))]
    return "(" + rng.choice([" and ", " or "]).join(parts) + ")"


def random_block(rng, targets, depth):
    lines = []
    for _ in range(rng.randint(1, 4 if depth == 2 else 2)):
        kind = rng.choices(["choice", "if", "set", "goto", "ending", "say"], [9, 3 * depth, 4, 1, 1, 1])[0]
        if kind == "choice":
            changes = "".join(f", {flag}={rng.random() < 0.6}" for flag in rng.sample(FLAGS, rng.randint(0, 2)))
            lines.append(f'choice("Go", {rng.choice(targets)}{changes})')
        elif kind == "if":
            heads = [f"{word} {random_condition(rng)}:" for word in ["if"] + ["elif"] * rng.randint(0, 2)]
            for head in heads + ["else:"] * rng.randint(0, 1):
                lines += [head] + random_block(rng, targets, depth - 1)
        elif kind == "set":
            lines.append(f"{rng.choice(FLAGS)} = {random_condition(rng)}")
        else:
            lines.append(f"goto({rng.choice(targets)})" if kind == "goto" else f'{kind}("Text")')
    return ["  " + line for line in lines]


def random_story(rng):
    scenes = [START] + [f"room{number}" for number in range(rng.randint(1, 6))]
    rng.shuffle(scenes)
    lines = [f"{flag} = {rng.random() < 0.5}" for flag in FLAGS if rng.random() < 0.4]
    for scene in scenes:
        lines += [f"def {scene}():", f"  global {', '.join(FLAGS)}"]
        lines += random_block(rng, scenes * 4 + ["unwritten"], 2)
    return lines


class Left(Exception):
    pass


def play_everything(lines):
    """Runs the story. Returns the Turn at each position, nearest to the start first."""

    def true_flags(**changes):
        return frozenset(flag for flag in FLAGS if changes.get(flag, names[flag]))

    def choice(_label, target, **changes):
        menu.append((sys._getframe(1).f_lineno, target.__name__, changes))

    def goto(target):
        raise Left(Turn([(f"jumps to {target.__name__}", (target.__name__, true_flags()))], [], None))

    def ending(_title):
        raise Left(Turn([], [], sys._getframe(1).f_lineno))

    def unwritten():
        pass

    names = dict.fromkeys(FLAGS, False) | dict(choice=choice, goto=goto, ending=ending, say=len, unwritten=unwritten)
    exec("\n".join(lines), names)
    turns, waiting = {}, [(START, true_flags())]
    for position in waiting:
        if position in turns:
            continue
        scene, flags = position
        names.update({flag: flag in flags for flag in FLAGS})
        menu = []
        try:
            names[scene]()
            moves = [(f'choose "Go" (line {line})', (to, true_flags(**changes))) for line, to, changes in menu]
            turns[position] = Turn(moves, [line for line, _, _ in menu], None)
        except Left as left:
            turns[position] = left.args[0]
        waiting += [to for _, to in turns[position].moves]
    return turns


def parse_report(report):
    """Returns the route's lines for each entry, by the entry's line number, under each heading."""
    sections = {}
    for block in report.split("\n\n")[1:-1]:
        heading, *rows = block.split("\n")
        entries = sections[heading.rstrip(":")] = {}
        if heading.startswith(("Flags", "Missing")):
            continue
        for row in rows:
            if row.startswith("    "):
                route.append(row.strip())
            else:
                route = entries[int(re.search(r"\(line (\d+)\)", row)[1])] = []
    return sections


def follow(turns, route):
    """Returns where a printed route leads. A step that isn't on offer raises KeyError."""
    position = next(iter(turns))
    for step in route[:-1]:
        position = {f"{position[0]}: {text}": to for text, to in turns[position].moves}[step]
    last_scene, fate = route[-1].split(": ")
    assert last_scene == position[0]
    if "arriving with " in fate:
        assert set(fate.split("arriving with ")[1].split(", ")) - {"no flags"} == position[1]
    return position


def check(lines, turns, limit):
    run = subprocess.run([os.environ["PROGRAM"], "story.py", f"--limit={limit}"], capture_output=True, text=True)
    sections = parse_report(run.stdout)
    explored = dict(list(turns.items())[:limit])
    is_finished = len(turns) <= limit
    assert run.stdout.startswith("Exploration finished" if is_finished else "Exploration stopped")
    assert int(re.search(r"\d+", run.stdout)[0]) == len(explored)

    def lines_with(word):
        return {number for number, line in enumerate(lines, 1) if word in line}

    def scene_lines(positions):
        return {number for scene, _ in positions for number in lines_with(f"def {scene}(")}

    can_leave = {position for position in turns if position not in explored or not turns[position].moves}
    for _ in explored:
        can_leave |= {position for position in explored if any(to in can_leave for _, to in turns[position].moves)}
    entered = {next(iter(turns))} | {to for position in can_leave & set(explored) for _, to in turns[position].moves}
    stuck = {position for position, turn in explored.items() if not turn.moves and not turn.ending}
    endings = {turn.ending for turn in explored.values() if turn.ending}
    unseen = [
        lines_with("def ") - scene_lines(explored),
        lines_with("choice(") - {line for turn in explored.values() for line in turn.choices},
        lines_with("ending(") - endings,
    ]
    impossible = ["Unreachable scenes", "Choices that can never be offered", "Endings that can never be reached"]
    undecided = ["Undecided scenes", "Undecided choices", "Undecided endings"]
    expected = dict(zip(impossible if is_finished else undecided, unseen))
    expected |= {"Endings found": endings, "Dead ends": scene_lines(stuck)}
    expected["Endless loops"] = scene_lines(entered - can_leave)
    assert {heading: set(entries) for heading, entries in sections.items() if entries} == {
        heading: numbers for heading, numbers in expected.items() if numbers
    }
    assert ("Missing scenes" in sections) == bool(lines_with("unwritten"))

    for line, route in sections.get("Endings found", {}).items():
        assert follow(turns, route) == next(position for position in turns if turns[position].ending == line)
    for heading, positions in [("Dead ends", stuck), ("Endless loops", entered - can_leave)]:
        for line, route in sections.get(heading, {}).items():
            assert follow(turns, route) in positions and scene_lines([follow(turns, route)]) == {line}

    has_problems = set(sections) - {"Endings found", *undecided}
    assert run.returncode == (1 if has_problems else 0 if is_finished else 3)
    return list(sections)


def main(story_count):
    headings = Counter()
    for seed in range(story_count):
        rng = random.Random(seed)
        lines = random_story(rng)
        with open("story.py", "w") as file:
            file.write("\n".join(lines))
        turns = play_everything(lines)
        for limit in [len(turns), rng.randint(1, len(turns))]:
            try:
                headings.update(check(lines, turns, limit))
            except Exception:
                print(f"seed {seed}, limit {limit}:", *lines, sep="\n")
                raise
    assert len(headings) == 11, f"the stories didn't try every kind of finding: {headings}"


main(int(sys.argv[1]) if len(sys.argv) > 1 else 120)
