"""Picks the random stories that are worth a run. Each draw returns a story, its turns and the limits to try."""
import random

from drawn_story import DrawnMaze, DrawnStory
from player import combination_count, play_everything
from report_model import expected_sections, problems_in, trapped_positions, ways_in


def draw(seed):
    """Most stories stop soon and have many problems. So some seeds draw until one goes far, or has few."""
    rng, kind = random.Random(seed), ["any", "goes far", "goes far", "few problems"][seed % 4]
    while True:
        story = DrawnStory(rng, is_careful=kind == "few problems")
        turns = play_everything(story)
        count = combination_count(turns)
        if kind == "goes far" and count < 12:
            continue
        if kind == "few problems" and len(problems_in(expected_sections(story, turns, count))) > seed // 4 % 2:
            continue
        return story, turns, [count, rng.randint(1, count)]


def draw_maze(seed):
    """Few stories have a loop with two ways in. So this draws until the way in isn't the nearest route to some trap."""
    rng = random.Random(seed)
    while True:
        story = DrawnMaze(rng)
        turns = play_everything(story)
        count = combination_count(turns)
        limit = rng.randint(1, count) if seed % 2 else count
        trapped = trapped_positions(turns, limit)
        for ends in expected_sections(story, turns, limit).get("Endless loops", {}).values():
            if len(ways_in(turns, trapped)[ends[0][0]]) > turns[ends[0]].distance:
                return story, turns, [limit]
