#!/usr/bin/env python3
"""Asks for routes in random stories, which Python plays with all of their flags.

Each report has to be the one without --to, apart from one section, and each route is followed.
"""
import random
import sys

from draws import draw
from player import explored_turns, follow
from program import proofread
from report_model import best_routes
from report_text import parse_sections

HEADING = "Route asked for"

# What the stories have to try.
ROUTE, ROUTE_AT_LIMIT, UNREACHABLE, UNDECIDED = "a route", "a route at the limit", "unreachable", "undecided"
TIE = "equally short routes that arrive with different flags"


def check(story, turns, limit, scene, plain):
    """Returns what the run tried. `plain` is the run without --to."""
    run = proofread(story.lines, f"--limit={limit}", "--to", scene)
    *blocks, section, summary = run.stdout.split("\n\n")
    assert ("\n\n".join([*blocks, summary]), run.returncode) == (plain.stdout, plain.returncode)

    explored, entry = explored_turns(turns, limit), f"{scene} (line {story.scenes[scene]})"
    if all(seen != scene for seen, _ in explored):
        verdict = UNREACHABLE if explored == turns else UNDECIDED
        assert section == f"{HEADING}:\n  {entry} is {verdict}", section
        return {verdict}

    [(printed_entry, route)] = parse_sections([section])[HEADING].items()
    positions, places = follow(turns, route, "you are here")
    assert printed_entry == entry and positions[-1][0] == scene, section

    # The route has to be the best to any arrival at the scene, even one beyond the limit.
    arrivals = {position for position in turns if position[0] == scene}
    assert places == best_routes(turns, arrivals)[scene], section
    tried = {ROUTE if explored == turns else ROUTE_AT_LIMIT}
    if sum(turns[position].distance == len(places) for position in arrivals) > 1:
        tried.add(TIE)
    return tried


def main(story_count):
    tried = set()
    for seed in range(story_count):
        story, turns, limits = draw(seed)
        rng = random.Random(seed)
        for limit in limits:
            plain = proofread(story.lines, f"--limit={limit}")
            for scene in rng.sample(list(story.scenes), min(3, len(story.scenes))):
                try:
                    tried |= check(story, turns, limit, scene, plain)
                except Exception:
                    print(f"seed {seed}, limit {limit}, to {scene}:", *story.lines, sep="\n")
                    raise

    wanted = {ROUTE, ROUTE_AT_LIMIT, UNREACHABLE, UNDECIDED, TIE}
    assert tried == wanted, f"the stories didn't try every kind of answer: {wanted - tried}"


main(int(sys.argv[1]) if len(sys.argv) > 1 else 40)
