"""Picks the random stories that are worth a run. Each draw returns a story, its turns and the limits to try."""
import random

from drawn_story import DrawnMaze, DrawnStory
from player import combination_count, play_everything
from report_model import best_routes, entrances, expected_sections, problems_in, trapped_positions


def draw(seed):
    """Most stories stop soon and have many problems. So some seeds draw until one goes far, or has few."""
    rng, kind = random.Random(seed), ["any", "goes far", "goes far", "few problems"][seed % 4]
    while True:
        story = DrawnStory(rng, is_careful=kind == "few problems")
        turns = play_everything(story)
        count = combination_count(turns)
        if kind == "goes far" and count < 12:
            continue
        if kind == "few problems" and len(problems_in(expected_sections(story, turns, count))) > seed // 4 % 2:
            continue
        return story, turns, [count, rng.randint(1, count)]


def draw_maze(seed):
    """Few stories have a loop with two entrances. So this draws until one is nearer by a route through the trap."""
    rng = random.Random(seed)
    while True:
        story = DrawnMaze(rng)
        turns = play_everything(story)
        count = combination_count(turns)
        limit = rng.randint(1, count) if seed % 2 else count
        trapped = trapped_positions(turns, limit)
        for scene, ends in entrances(turns, limit).items():
            if len(best_routes(turns, trapped)[scene]) > turns[ends[0]].distance:
                return story, turns, [limit]
