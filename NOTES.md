# Notes

## Open questions about the spec
- **How is a story written?** SPEC.md only says "simple functions". We chose `choice(...)`, `goto(...)`, `ending(...)`, `if` and plain assignments, as README.md shows. If the circle already has a style, only src/reader.py has to learn it.
- **Is a loop with no way out a dead end?** We think that a reader would say so. It's reported too, under a heading of its own.
- **Is a "stranded" scene something other than an unreachable one?** We take them to be the same.
- **Should the route to an endless loop show the way in?** If a loop has two, the shortest route to one may go through the other, so the writers don't see the second until they've mended the first. We could print the shortest route that's trapped only at its last move.
- **Should `...` mark a scene that's still to be written?** It's refused, so one such stub holds up the whole report. We could read it as `pass`, and report a dead end.
- **Should long routes be shortened?** Each is printed in full. A chain of 500 scenes with an ending off each gives a report of 4 MB, and one of 5,000 gives 435 MB and needs 2 GB of memory. A route could begin "as for that ending, up to this scene".
- **Should the limit bound time and memory too?** It counts combinations, as SPEC.md says, but the cost also grows with the choices in each (README.md). We could count the choices tried as well, and leave more undecided.

## Rules that must always hold
1. I can follow any route that's printed: it begins at the start, and each choice on it is on offer when I get there.
2. A scene is called unreachable only if exploration finished and no reader can get there. The same goes for a choice that's called never offered, and an ending that's called never reached.
3. If the limit is reached, the scenes not yet seen are listed as undecided. No more combinations are explored than the limit allows, and I'm told that it was reached only if one was left out.
4. If exploration finished, nothing is missed: every ending that a reader can reach has a route, and every scene where a reader can get stuck or trapped is reported. A loop is called endless only if it is.
5. My story is never run.
6. A line that the proofreader doesn't understand is pointed out to me, and never skipped.
7. Exit code 0 means that exploration finished and nothing is wrong. Every problem is counted, once.

## Other rules
- A dead end is a scene that a reader can arrive at with no choice, jump or ending. A scene is listed once, with a shortest route, however many combinations of flags get stuck there.
- An endless loop is named by each scene where a reader can become trapped. Its route is a shortest one, so it may enter the loop by another of those scenes. One that can lead to a dead end, a missing scene or an unexplored combination isn't reported.
- A missing scene is one that's named but has no function. It's reported wherever it's named, even on a line that no reader reaches, and never as a dead end, unreachable or undecided.
- Each `ending(...)` is an ending of its own, even if two have the same title.
- The choices and endings of an unreachable scene are listed too, and each counts as a problem. What's undecided doesn't count.
- A flag looks misspelled if it's tested but never set, or set but never tested. So does one that's within a typo of a better established flag with the same digits: one with a starting value, or else a commoner or an earlier one.
- A flag with a starting value is never suspected, unless no scene uses it. That's how to keep both `door_a` and `door_b`.
- Names are compared without capitals and underscores. "Looks like" allows no typo up to 3 characters, one up to 7, and two beyond that, going by the longer name. It names the closest match, or the earliest of equals.
- A story is read as UTF-8. A comment such as `# coding: latin-1` only counts in a file that isn't UTF-8. Without one, such a file is refused at its first bad byte, even if that's in a comment.
- `...` isn't understood, so a scene that's still to be filled in needs `pass` or a string.
- A story is refused if it has no `start`, two scenes with one name, two starting values for one flag, or a choice that sets a flag twice.
- A flag and a scene can share a name, and have nothing to do with each other. Either can be called `choice`, `goto`, `ending` or `say`.
- A condition can be nested 40 deep, since deeper data can't be passed from Python. What's too deep for Python's own parser, such as an `if` with 3,000 `elif`s, is refused with no line number.
- Control characters, including tabs, and direction marks in a choice's text or an ending's title are printed as U+FFFD.
