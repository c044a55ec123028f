#!/usr/bin/env python3
"""Writes random stories, has Python really run them, and compares that with the program's reports.

This shares nothing with the program, so it also checks what no proof covers: reading the source,
spelling, and printing. Every line of a report is read, and every printed route is followed.
Stories are played with all of their flags, so it shows that leaving some out changes no finding.
"""
import re
import sys
from collections import Counter

from draws import draw, draw_maze
from player import combination_count, explored_turns, follow
from program import proofread
from report_model import best_routes, expected_sections, problems_in, trapped_positions
from report_text import FATES, HEADINGS, NEVER_MADE, WARNING, counted, parse_sections

# Kinds of route into an endless loop that the stories have to try.
LONG_ROUTE = "a route in that's longer than a route through the trap"
LONG_ROUTE_AT_LIMIT = "such a route in, at the limit"
OTHER_FLAGS = "a route in that ends with other flags than the scene's nearest trap"
TRAPPED_EARLIER = "a route that's really trapped before its last move"

# Savings from leaving out flags that the stories have to try.
FEWER = "fewer combinations than positions"
FEWER_AT_LIMIT = "a limit that takes in more positions than combinations"


def check_that_prose_is_free(story, turns):
    lines, count = story.with_more_prose(), combination_count(turns)
    expected = f"Exploration finished after {counted(count, 'combination')} "
    assert proofread(lines, f"--limit={count}").stdout.startswith(expected), "\n".join(lines)


def check(story, turns, limit):
    """Returns what the run tried."""
    run = proofread(story.lines, f"--limit={limit}")
    extent, *blocks, summary = run.stdout.split("\n\n")
    warned = [block.split(":")[0] for block in blocks if block.endswith(WARNING)]
    sections = parse_sections(block.removesuffix(WARNING) for block in blocks)
    expected = expected_sections(story, turns, limit)
    trapped, tried = trapped_positions(turns, limit), set()
    count = combination_count(turns)
    really_trapped = trapped_positions(turns, count)
    if len(explored_turns(turns, limit)) > min(count, limit):
        tried.add(FEWER if count <= limit else FEWER_AT_LIMIT)

    assert sections.keys() == expected.keys(), (list(sections), list(expected))
    assert list(sections) == sorted(sections, key=HEADINGS.index)
    assert list(sections.get(NEVER_MADE, [])) == list(expected.get(NEVER_MADE, []))
    for heading, entries in sections.items():
        assert entries.keys() == expected[heading].keys(), (heading, entries.keys() ^ expected[heading].keys())
        for entry, route in entries.items():
            if heading not in FATES:
                assert route == []
                continue
            (*before, end), places = follow(turns, route, FATES[heading])
            if heading == "Endless loops":
                assert end in expected[heading][entry] and trapped.isdisjoint(before), entry
                assert places == best_routes(turns, trapped)[end[0]], entry
                if not really_trapped.isdisjoint(before):
                    assert warned, f"{entry} is blamed on the wrong move, with no warning"
                    tried.add(TRAPPED_EARLIER)
                if len(before) > turns[end].distance:
                    tried.add(LONG_ROUTE if count <= limit else LONG_ROUTE_AT_LIMIT)
                if end != expected[heading][entry][0]:
                    tried.add(OTHER_FLAGS)
            else:
                assert end == expected[heading][entry][0] and len(before) == turns[end].distance, entry

    assert warned == (["Endless loops"] if count > limit and "Endless loops" in expected else []), warned
    problems = problems_in(expected)
    total = counted(len(problems), "problem") if problems else "No problems"
    if count <= limit:
        assert extent == f"Exploration finished after {counted(count, 'combination')} of scene and flags."
        assert summary == f"{total} found.\n"
        assert run.returncode == (1 if problems else 0)
    else:
        assert extent == f"Exploration stopped at the limit of {counted(limit, 'combination')} of scene and flags."
        assert summary == f"{total} found so far. Raise --limit to explore the rest.\n"
        assert run.returncode == (1 if problems else 3)

    complaints = re.findall(r"\) (is [a-z ]+(?:, and looks like)?)", run.stdout)
    return {*tried, *sections, *complaints, f"exit code {run.returncode}"}


def main(story_count):
    tried = Counter()
    draws = [(draw, seed) for seed in range(story_count)] + [(draw_maze, seed) for seed in range(story_count // 4)]
    for draw_one, seed in draws:
        story, turns, limits = draw_one(seed)
        for limit in limits:
            try:
                tried.update(check(story, turns, limit))
            except Exception:
                print(f"{draw_one.__name__}, seed {seed}, limit {limit}:", *story.lines, sep="\n")
                raise
        if seed % 2:
            check_that_prose_is_free(story, turns)

    misuses = ["is set but never tested", "is tested but never set", "is named but never written"]
    wanted = [*HEADINGS, *misuses]
    wanted += [f"{complaint}, and looks like" for complaint in [*misuses, "is both set and tested"]]
    wanted += [f"exit code {code}" for code in [0, 1, 3]]
    wanted += [LONG_ROUTE, LONG_ROUTE_AT_LIMIT, OTHER_FLAGS, TRAPPED_EARLIER, FEWER, FEWER_AT_LIMIT]
    assert set(tried) == set(wanted), f"the stories didn't try every kind of finding: {set(tried) ^ set(wanted)}"


main(int(sys.argv[1]) if len(sys.argv) > 1 else 160)
