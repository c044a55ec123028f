#!/usr/bin/env python3
"""Writes random stories, has Python really run them, and compares that with the program's reports.

This shares nothing with the program, so it also checks what no proof covers: reading the source,
spelling, and printing. Every line of a report is read, and every printed route is followed.
Stories are played with all of their flags, so it shows that leaving some out changes no finding.
"""
import re
import sys

from draws import draw, draw_maze
from player import combination_count, explored_turns, follow
from program import proofread
from report_model import best_routes, entrances, expected_sections, problems_in, trapped_positions
from report_text import FATES, HEADINGS, LOOPS, NEVER_MADE, counted, parse_report

# Kinds of route into an endless loop that the stories have to try.
LONG_ROUTE = "a route in that's longer than a route through the trap"
LONG_ROUTE_AT_LIMIT = "such a route in, at the limit"
OTHER_FLAGS = "a route in that ends with other flags than the scene's nearest trap"
TRAPPED_EARLIER = "a route that's really trapped before its last move"

# Savings from leaving out flags that the stories have to try.
FEWER = "fewer combinations than positions"
FEWER_AT_LIMIT = "a limit that takes in more positions than combinations"


def check_that_prose_is_free(story, turns):
    lines, count = story.with_more_prose(), combination_count(turns)
    expected = f"Exploration finished after {counted(count, 'combination')} "
    assert proofread(lines, f"--limit={count}").stdout.startswith(expected), "\n".join(lines)


def check_entries(sections, expected):
    assert sections.keys() == expected.keys(), (list(sections), list(expected))
    assert list(sections) == sorted(sections, key=HEADINGS.index)
    assert list(sections.get(NEVER_MADE, [])) == list(expected.get(NEVER_MADE, []))
    for heading, entries in sections.items():
        assert entries.keys() == expected[heading].keys(), (heading, entries.keys() ^ expected[heading].keys())
        assert heading in FATES or not any(entries.values()), f"{heading} has a route"


def check_routes_to_ends(report, expected, turns):
    for heading in ["Endings found", "Dead ends"]:
        for entry, route in report.sections.get(heading, {}).items():
            (*before, end), _ = follow(turns, route, FATES[heading])
            assert end == expected[heading][entry][0] and len(before) == turns[end].distance, entry


def check_loops(report, expected, turns, limit):
    count = combination_count(turns)
    trapped, really_trapped = trapped_positions(turns, limit), trapped_positions(turns, count)
    for entry, route in report.sections.get(LOOPS, {}).items():
        (*before, end), places = follow(turns, route, FATES[LOOPS])
        assert end in expected[LOOPS][entry] and trapped.isdisjoint(before), entry
        assert places == best_routes(turns, trapped)[end[0]], entry
        if not really_trapped.isdisjoint(before):
            assert report.warned, f"{entry} is blamed on the wrong move, with no warning"
    assert report.warned == ([LOOPS] if count > limit and LOOPS in expected else []), report.warned


def check_totals(report, exit_code, problems, count, limit):
    total = counted(len(problems), "problem") if problems else "No problems"
    if count <= limit:
        extent = f"finished after {counted(count, 'combination')}"
        assert report.summary == f"{total} found.\n"
        assert exit_code == (1 if problems else 0)
    else:
        extent = f"stopped at the limit of {counted(limit, 'combination')}"
        assert report.summary == f"{total} found so far. Raise --limit to explore the rest.\n"
        assert exit_code == (1 if problems else 3)
    assert report.extent == f"Exploration {extent} of scene and flags."


def check(run, story, turns, limit):
    report, expected = parse_report(run.stdout), expected_sections(story, turns, limit)
    check_entries(report.sections, expected)
    check_routes_to_ends(report, expected, turns)
    check_loops(report, expected, turns, limit)
    check_totals(report, run.returncode, problems_in(expected), combination_count(turns), limit)


def kinds_tried(run, turns, limit):
    """Returns the kinds of finding that a run tried, once it has passed the check."""
    sections, count = parse_report(run.stdout).sections, combination_count(turns)
    complaints = re.findall(r"\) (is [a-z ]+(?:, and looks like)?)", run.stdout)
    tried = {*sections, *complaints, f"exit code {run.returncode}"}
    if len(explored_turns(turns, limit)) > min(count, limit):
        tried.add(FEWER if count <= limit else FEWER_AT_LIMIT)
    for route in sections.get(LOOPS, {}).values():
        (*before, end), _ = follow(turns, route, FATES[LOOPS])
        if not trapped_positions(turns, count).isdisjoint(before):
            tried.add(TRAPPED_EARLIER)
        if len(before) > turns[end].distance:
            tried.add(LONG_ROUTE if count <= limit else LONG_ROUTE_AT_LIMIT)
        if end != entrances(turns, limit)[end[0]][0]:
            tried.add(OTHER_FLAGS)
    return tried


def main(story_count):
    tried = set()
    draws = [(draw, seed) for seed in range(story_count)] + [(draw_maze, seed) for seed in range(story_count // 4)]
    for draw_one, seed in draws:
        story, turns, limits = draw_one(seed)
        for limit in limits:
            try:
                run = proofread(story.lines, f"--limit={limit}")
                check(run, story, turns, limit)
            except Exception:
                print(f"{draw_one.__name__}, seed {seed}, limit {limit}:", *story.lines, sep="\n")
                raise
            tried |= kinds_tried(run, turns, limit)
        if seed % 2:
            check_that_prose_is_free(story, turns)

    misuses = ["is set but never tested", "is tested but never set", "is named but never written"]
    wanted = [*HEADINGS, *misuses]
    wanted += [f"{complaint}, and looks like" for complaint in [*misuses, "is both set and tested"]]
    wanted += [f"exit code {code}" for code in [0, 1, 3]]
    wanted += [LONG_ROUTE, LONG_ROUTE_AT_LIMIT, OTHER_FLAGS, TRAPPED_EARLIER, FEWER, FEWER_AT_LIMIT]
    assert tried == set(wanted), f"the stories didn't try every kind of finding: {tried ^ set(wanted)}"


main(int(sys.argv[1]) if len(sys.argv) > 1 else 160)
