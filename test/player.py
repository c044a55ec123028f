"""Has Python really run a drawn story, with all of its flags, and follows a printed route through it."""
import sys
from collections import namedtuple

import mattering_model
from drawn_story import START
from report_text import quoted

# A move is the line that's printed for it, and the position that it leads to. `distance` is the
# fewest moves from the start, and `combination` numbers them in the order that they're first reached.
Turn = namedtuple("Turn", "moves choices ending distance combination", defaults=[None])


class Left(Exception):
    pass


def play_everything(story):
    """Runs the story. Returns the Turn at each position, nearest to the start first."""

    def true_flags(**changes):
        return tuple(flag for flag in story.flags if changes.get(flag, names[flag]))

    def choice(label, target, **changes):
        menu.append((sys._getframe(1).f_lineno, label, target.__name__, changes))

    def goto(target):
        raise Left(Turn([(f"jumps to {target.__name__}", (target.__name__, true_flags()))], [], None, distance))

    def ending(_title):
        raise Left(Turn([], [], sys._getframe(1).f_lineno, distance))

    names = dict.fromkeys(story.flags, False) | dict(choice=choice, goto=goto, ending=ending, say=len)
    for scene in story.named:
        exec(f"def {scene}(): pass", names)
    exec("\n".join(story.lines), names)
    turns, waiting = {}, [((START, true_flags()), 0)]
    for position, distance in waiting:
        if position in turns:
            continue
        scene, flags = position
        names.update({flag: flag in flags for flag in story.flags})
        menu = []
        try:
            names[scene]()
            moves = [
                (f"choose {quoted(label)} (line {line})", (to, true_flags(**changes)))
                for line, label, to, changes in menu
            ]
            turns[position] = Turn(moves, [line for line, *_ in menu], None, distance)
        except Left as left:
            turns[position] = left.args[0]
        waiting += [(to, distance + 1) for _, to in turns[position].moves]

    matter, numbers = mattering_model.flags_that_matter(story.lines), {}
    for (scene, flags), turn in turns.items():
        combination = scene, frozenset(flags) & frozenset(matter.get(scene, []))
        turns[scene, flags] = turn._replace(combination=numbers.setdefault(combination, len(numbers)))
    return turns


def combination_count(turns):
    return len({turn.combination for turn in turns.values()})


def explored_turns(turns, limit):
    return {position: turn for position, turn in turns.items() if turn.combination < limit}


def follow(turns, route, fate):
    """Returns the positions on a printed route, and the place of each move in its menu."""
    positions, places = [next(iter(turns))], []
    for step in route[:-1]:
        moves = turns[positions[-1]].moves
        places.append([f"{positions[-1][0]}: {text}" for text, _ in moves].index(step))
        positions.append(moves[places[-1]][1])
    scene, flags = positions[-1]
    arrival = "" if fate == "the end" else f", arriving with {', '.join(flags) or 'no flags'}"
    assert route[-1] == f"{scene}: {fate}{arrival}"
    return positions, places
