#!/usr/bin/env python3
"""Writes random stories, has Python really run them, and compares that with the program's reports.

This shares nothing with the program, so it also checks what no proof covers: reading the source,
spelling, and printing. Every line of a report is read, and every printed route is followed.
Stories are played with all of their flags, so it shows that leaving some out changes no finding.
"""
import random
import re
import sys
from collections import Counter, namedtuple

import flag_change_model
import mattering_model
import spelling_model
from drawn_story import START, DrawnMaze, DrawnStory
from program import proofread

IMPOSSIBLE = ["Unreachable scenes", "Choices that can never be offered", "Endings that can never be reached"]
UNDECIDED = ["Undecided scenes", "Undecided choices", "Undecided endings"]
MOST, MISSING, MISSPELLED = "Most combinations", "Missing scenes", "Flags that look misspelled"
NEVER_MADE = "Flag changes that can never be made"
FATES = {"Endings found": "the end", "Dead ends": "no way on", "Endless loops": "goes round forever from here"}
HEADINGS = [MOST, *FATES, *IMPOSSIBLE, *UNDECIDED, MISSING, NEVER_MADE, MISSPELLED]
WARNING = "\n  The limit was reached, so a reader may be trapped earlier than shown."

# Kinds of route into an endless loop that the stories have to try.
LONG_WAY_IN = "a way in that's longer than a route through the trap"
LONG_WAY_IN_AT_LIMIT = "such a way in, at the limit"
OTHER_FLAGS = "a way in that ends with other flags than the scene's nearest trap"
TRAPPED_EARLIER = "a route that's really trapped before its last move"

# Ways to leave out flags that the stories have to try.
FEWER = "fewer combinations than positions"
FEWER_AT_LIMIT = "a limit that takes in more positions than combinations"

# A move is the line that's printed for it, and the position that it leads to. `distance` is the
# fewest moves from the start, and `combination` numbers them in the order that they're first reached.
Turn = namedtuple("Turn", "moves choices ending distance combination", defaults=[None])


class Left(Exception):
    pass


def quoted(text):
    return '"' + "".join(char if char.isprintable() else "\ufffd" for char in text) + '"'


def play_everything(story):
    """Runs the story. Returns the Turn at each position, nearest to the start first."""

    def true_flags(**changes):
        return tuple(flag for flag in story.flags if changes.get(flag, names[flag]))

    def choice(label, target, **changes):
        menu.append((sys._getframe(1).f_lineno, label, target.__name__, changes))

    def goto(target):
        raise Left(Turn([(f"jumps to {target.__name__}", (target.__name__, true_flags()))], [], None, distance))

    def ending(_title):
        raise Left(Turn([], [], sys._getframe(1).f_lineno, distance))

    names = dict.fromkeys(story.flags, False) | dict(choice=choice, goto=goto, ending=ending, say=len)
    for scene in story.named:
        exec(f"def {scene}(): pass", names)
    exec("\n".join(story.lines), names)
    turns, waiting = {}, [((START, true_flags()), 0)]
    for position, distance in waiting:
        if position in turns:
            continue
        scene, flags = position
        names.update({flag: flag in flags for flag in story.flags})
        menu = []
        try:
            names[scene]()
            moves = [
                (f"choose {quoted(label)} (line {line})", (to, true_flags(**changes)))
                for line, label, to, changes in menu
            ]
            turns[position] = Turn(moves, [line for line, *_ in menu], None, distance)
        except Left as left:
            turns[position] = left.args[0]
        waiting += [(to, distance + 1) for _, to in turns[position].moves]

    matter, numbers = mattering_model.flags_that_matter(story.lines), {}
    for (scene, flags), turn in turns.items():
        combination = scene, frozenset(flags) & frozenset(matter.get(scene, []))
        turns[scene, flags] = turn._replace(combination=numbers.setdefault(combination, len(numbers)))
    return turns


def combination_count(turns):
    return len({turn.combination for turn in turns.values()})


def explored_turns(turns, limit):
    return {position: turn for position, turn in turns.items() if turn.combination < limit}


def trapped_positions(turns, limit):
    explored = set(explored_turns(turns, limit))
    can_leave = {position for position in turns if position not in explored or not turns[position].moves}
    while more := {at for at in explored - can_leave if any(to in can_leave for _, to in turns[at].moves)}:
        can_leave |= more
    return explored - can_leave


def ways_in(turns, trapped):
    """Returns each scene's best route that's trapped only at its last move, as the place of each move in its menu."""
    best, seen, routes = {}, set(), [([], next(iter(turns)))]
    while routes:
        longer = []
        for route, position in sorted(routes):
            if position in trapped:
                best.setdefault(position[0], route)
            elif position not in seen:
                seen.add(position)
                longer += [(route + [place], to) for place, (_, to) in enumerate(turns[position].moves)]
        routes = longer
    return best


def most_combinations(story, explored):
    matter, crowds = mattering_model.flags_that_matter(story.lines), {scene: set() for scene in story.scenes}
    for scene, flags in explored:
        if scene in crowds:
            crowds[scene].add(frozenset(flags) & frozenset(matter[scene]))
    scene = min(crowds, key=lambda scene: (-len(crowds[scene]), story.scenes[scene]))
    differing = [flag for flag in story.flags if len({flag in flags for flags in crowds[scene]}) == 2]
    entry = f"{scene} (line {story.scenes[scene]}) has {len(crowds[scene]):,}, which differ in {', '.join(differing)}"
    return [entry] if len(crowds[scene]) > 1 else []


def expected_sections(story, turns, limit):
    """Returns the entries under each heading. Each has the positions where its route may end, nearest first."""
    explored = explored_turns(turns, limit)

    def scene_entry(scene):
        return f"{scene} (line {story.scenes[scene]})"

    def text_entry(texts, line):
        return f"{quoted(texts[line][0])} in {texts[line][1]} (line {line})"

    trapped = trapped_positions(turns, limit)
    entered = {next(iter(turns))} | {to for position in explored.keys() - trapped for _, to in turns[position].moves}

    sections = {heading: {} for heading in FATES}
    for position, turn in explored.items():
        if turn.ending:
            sections["Endings found"].setdefault(text_entry(story.endings, turn.ending), []).append(position)
        elif not turn.moves and position[0] in story.scenes:
            sections["Dead ends"].setdefault(scene_entry(position[0]), []).append(position)
        elif position in entered and position in trapped:
            sections["Endless loops"].setdefault(scene_entry(position[0]), []).append(position)

    offered = {line for turn in explored.values() for line in turn.choices}
    ended = {turn.ending for turn in explored.values()}
    unseen = [
        [scene_entry(scene) for scene in story.scenes.keys() - {scene for scene, _ in explored}],
        [text_entry(story.choices, line) for line in story.choices.keys() - offered],
        [text_entry(story.endings, line) for line in story.endings.keys() - ended],
    ]
    without_routes = dict(zip(IMPOSSIBLE if explored == turns else UNDECIDED, unseen))
    without_routes |= {MISSING: spelling_model.missing_scenes(story), MISSPELLED: spelling_model.suspect_flags(story)}
    without_routes[NEVER_MADE] = flag_change_model.never_made(story.lines)
    without_routes[MOST] = [] if explored == turns else most_combinations(story, explored)
    sections |= {heading: dict.fromkeys(entries, []) for heading, entries in without_routes.items()}
    return {heading: entries for heading, entries in sections.items() if entries}


def problems_in(sections):
    """Returns a heading for each entry that counts as a problem."""
    harmless = [MOST, "Endings found", *UNDECIDED]
    return [heading for heading in sections if heading not in harmless for _ in sections[heading]]


def parse_sections(blocks):
    """Returns the route's lines for each entry, under each heading."""
    sections = {}
    for block in blocks:
        heading, *rows = block.split("\n")
        assert heading.endswith(":") and heading[:-1] not in sections
        entries = sections[heading[:-1]] = {}
        for row in rows:
            if row.startswith("    "):
                route.append(row[4:])
            else:
                assert row.startswith("  ") and row[2:] not in entries
                route = entries[row[2:]] = []
    return sections


def follow(turns, route, fate):
    """Returns the positions on a printed route, and the place of each move in its menu."""
    positions, places = [next(iter(turns))], []
    for step in route[:-1]:
        moves = turns[positions[-1]].moves
        places.append([f"{positions[-1][0]}: {text}" for text, _ in moves].index(step))
        positions.append(moves[places[-1]][1])
    scene, flags = positions[-1]
    arrival = "" if fate == "the end" else f", arriving with {', '.join(flags) or 'no flags'}"
    assert route[-1] == f"{scene}: {fate}{arrival}"
    return positions, places


def counted(count, noun):
    return f"{count:,} {noun}{'' if count == 1 else 's'}"


def check_that_prose_is_free(story, turns):
    lines, count = story.with_more_prose(), combination_count(turns)
    expected = f"Exploration finished after {counted(count, 'combination')} "
    assert proofread(lines, f"--limit={count}").stdout.startswith(expected), "\n".join(lines)


def check(story, turns, limit):
    """Returns what the run tried."""
    run = proofread(story.lines, f"--limit={limit}")
    extent, *blocks, summary = run.stdout.split("\n\n")
    warned = [block.split(":")[0] for block in blocks if block.endswith(WARNING)]
    sections = parse_sections(block.removesuffix(WARNING) for block in blocks)
    expected = expected_sections(story, turns, limit)
    trapped, tried = trapped_positions(turns, limit), set()
    count = combination_count(turns)
    really_trapped = trapped_positions(turns, count)
    if len(explored_turns(turns, limit)) > min(count, limit):
        tried.add(FEWER if count <= limit else FEWER_AT_LIMIT)

    assert sections.keys() == expected.keys(), (list(sections), list(expected))
    assert list(sections) == sorted(sections, key=HEADINGS.index)
    assert list(sections.get(NEVER_MADE, [])) == list(expected.get(NEVER_MADE, []))
    for heading, entries in sections.items():
        assert entries.keys() == expected[heading].keys(), (heading, entries.keys() ^ expected[heading].keys())
        for entry, route in entries.items():
            if heading not in FATES:
                assert route == []
                continue
            (*before, end), places = follow(turns, route, FATES[heading])
            if heading == "Endless loops":
                assert end in expected[heading][entry] and trapped.isdisjoint(before), entry
                assert places == ways_in(turns, trapped)[end[0]], entry
                if not really_trapped.isdisjoint(before):
                    assert warned, f"{entry} is blamed on the wrong move, with no warning"
                    tried.add(TRAPPED_EARLIER)
                if len(before) > turns[end].distance:
                    tried.add(LONG_WAY_IN if count <= limit else LONG_WAY_IN_AT_LIMIT)
                if end != expected[heading][entry][0]:
                    tried.add(OTHER_FLAGS)
            else:
                assert end == expected[heading][entry][0] and len(before) == turns[end].distance, entry

    assert warned == (["Endless loops"] if count > limit and "Endless loops" in expected else []), warned
    problems = problems_in(expected)
    total = counted(len(problems), "problem") if problems else "No problems"
    if count <= limit:
        assert extent == f"Exploration finished after {counted(count, 'combination')} of scene and flags."
        assert summary == f"{total} found.\n"
        assert run.returncode == (1 if problems else 0)
    else:
        assert extent == f"Exploration stopped at the limit of {counted(limit, 'combination')} of scene and flags."
        assert summary == f"{total} found so far. Raise --limit to explore the rest.\n"
        assert run.returncode == (1 if problems else 3)

    complaints = re.findall(r"\) (is [a-z ]+(?:, and looks like)?)", run.stdout)
    return {*tried, *sections, *complaints, f"exit code {run.returncode}"}


def draw(seed):
    """Most stories stop soon and have many problems. So some seeds draw until one goes far, or has few."""
    rng, kind = random.Random(seed), ["any", "goes far", "goes far", "few problems"][seed % 4]
    while True:
        story = DrawnStory(rng, is_careful=kind == "few problems")
        turns = play_everything(story)
        count = combination_count(turns)
        if kind == "goes far" and count < 12:
            continue
        if kind == "few problems" and len(problems_in(expected_sections(story, turns, count))) > seed // 4 % 2:
            continue
        return story, turns, [count, rng.randint(1, count)]


def draw_maze(seed):
    """Few stories have a loop with two ways in. So this draws until the way in isn't the nearest route to some trap."""
    rng = random.Random(seed)
    while True:
        story = DrawnMaze(rng)
        turns = play_everything(story)
        count = combination_count(turns)
        limit = rng.randint(1, count) if seed % 2 else count
        trapped = trapped_positions(turns, limit)
        for ends in expected_sections(story, turns, limit).get("Endless loops", {}).values():
            if len(ways_in(turns, trapped)[ends[0][0]]) > turns[ends[0]].distance:
                return story, turns, [limit]


def main(story_count):
    tried = Counter()
    draws = [(draw, seed) for seed in range(story_count)] + [(draw_maze, seed) for seed in range(story_count // 4)]
    for draw_one, seed in draws:
        story, turns, limits = draw_one(seed)
        for limit in limits:
            try:
                tried.update(check(story, turns, limit))
            except Exception:
                print(f"{draw_one.__name__}, seed {seed}, limit {limit}:", *story.lines, sep="\n")
                raise
        if seed % 2:
            check_that_prose_is_free(story, turns)

    misuses = ["is set but never tested", "is tested but never set", "is named but never written"]
    wanted = [*HEADINGS, *misuses]
    wanted += [f"{complaint}, and looks like" for complaint in [*misuses, "is both set and tested"]]
    wanted += [f"exit code {code}" for code in [0, 1, 3]]
    wanted += [LONG_WAY_IN, LONG_WAY_IN_AT_LIMIT, OTHER_FLAGS, TRAPPED_EARLIER, FEWER, FEWER_AT_LIMIT]
    assert set(tried) == set(wanted), f"the stories didn't try every kind of finding: {set(tried) ^ set(wanted)}"


if __name__ == "__main__":
    main(int(sys.argv[1]) if len(sys.argv) > 1 else 160)
