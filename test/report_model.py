"""A slow model of what a report has to say, given the turns from player.py."""
import flag_change_model
import mattering_model
import spelling_model
from player import explored_turns
from report_text import FATES, IMPOSSIBLE, LOOPS, MISSING, MISSPELLED, MOST, NEVER_MADE, UNDECIDED, quoted


def trapped_positions(turns, limit):
    explored = set(explored_turns(turns, limit))
    can_leave = {position for position in turns if position not in explored or not turns[position].moves}
    while more := {at for at in explored - can_leave if any(to in can_leave for _, to in turns[at].moves)}:
        can_leave |= more
    return explored - can_leave


def entrances(turns, limit):
    """Returns the positions where a reader becomes trapped, by scene, nearest first."""
    explored, trapped = explored_turns(turns, limit), trapped_positions(turns, limit)
    entered = {next(iter(turns))} | {to for position in explored.keys() - trapped for _, to in turns[position].moves}
    by_scene = {}
    for position in explored:
        if position in entered and position in trapped:
            by_scene.setdefault(position[0], []).append(position)
    return by_scene


def best_routes(turns, goals):
    """Returns, by scene, the best route that ends at one of these positions and passes none of them.

    A route is the place of each move in its menu. The best is the shortest, and then the one with the earlier choices.
    """
    best, seen, routes = {}, set(), [([], next(iter(turns)))]
    while routes:
        longer = []
        for route, position in sorted(routes):
            if position in goals:
                best.setdefault(position[0], route)
            elif position not in seen:
                seen.add(position)
                longer += [(route + [place], to) for place, (_, to) in enumerate(turns[position].moves)]
        routes = longer
    return best


def most_combinations(story, explored):
    matter, crowds = mattering_model.flags_that_matter(story.lines), {scene: set() for scene in story.scenes}
    for scene, flags in explored:
        if scene in crowds:
            crowds[scene].add(frozenset(flags) & frozenset(matter[scene]))
    scene = min(crowds, key=lambda scene: (-len(crowds[scene]), story.scenes[scene]))
    differing = [flag for flag in story.flags if len({flag in flags for flags in crowds[scene]}) == 2]
    entry = f"{scene} (line {story.scenes[scene]}) has {len(crowds[scene]):,}, which differ in {', '.join(differing)}"
    return [entry] if len(crowds[scene]) > 1 else []


def expected_sections(story, turns, limit):
    """Returns the entries under each heading. Each has the positions where its route may end, nearest first."""
    explored = explored_turns(turns, limit)

    def scene_entry(scene):
        return f"{scene} (line {story.scenes[scene]})"

    def text_entry(texts, line):
        return f"{quoted(texts[line][0])} in {texts[line][1]} (line {line})"

    sections = {heading: {} for heading in FATES}
    for position, turn in explored.items():
        if turn.ending:
            sections["Endings found"].setdefault(text_entry(story.endings, turn.ending), []).append(position)
        elif not turn.moves and position[0] in story.scenes:
            sections["Dead ends"].setdefault(scene_entry(position[0]), []).append(position)
    sections[LOOPS] = {scene_entry(scene): ends for scene, ends in entrances(turns, limit).items()}

    offered = {line for turn in explored.values() for line in turn.choices}
    ended = {turn.ending for turn in explored.values()}
    unseen = [
        [scene_entry(scene) for scene in story.scenes.keys() - {scene for scene, _ in explored}],
        [text_entry(story.choices, line) for line in story.choices.keys() - offered],
        [text_entry(story.endings, line) for line in story.endings.keys() - ended],
    ]
    without_routes = dict(zip(IMPOSSIBLE if explored == turns else UNDECIDED, unseen))
    without_routes |= {MISSING: spelling_model.missing_scenes(story), MISSPELLED: spelling_model.suspect_flags(story)}
    without_routes[NEVER_MADE] = flag_change_model.never_made(story.lines)
    without_routes[MOST] = [] if explored == turns else most_combinations(story, explored)
    sections |= {heading: dict.fromkeys(entries, []) for heading, entries in without_routes.items()}
    return {heading: entries for heading, entries in sections.items() if entries}


def problems_in(sections):
    """Returns a heading for each entry that counts as a problem."""
    harmless = [MOST, "Endings found", *UNDECIDED]
    return [heading for heading in sections if heading not in harmless for _ in sections[heading]]
