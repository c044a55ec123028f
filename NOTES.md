# Notes

## Open questions about the spec
None.

## Rules that must always hold
1. I can follow any route that's printed: it begins at the start, and each choice on it is on offer when I get there. If it's to an ending, a dead end or the scene that I named with `--to`, no shorter route gets there.
2. A scene is called unreachable only if exploration finished and no reader can get there. The same goes for a choice that's called never offered, and an ending that's called never reached.
3. If the limit is reached, the scenes not yet seen are listed as undecided. No more combinations are explored than the limit allows, and I'm told that it was reached only if one was left out.
4. If exploration finished, nothing is missed: every ending that a reader can reach has a route, and every scene where a reader can get stuck or trapped is reported. A loop is called endless only if it is.
5. My story is never run.
6. A line that the proofreader doesn't understand is pointed out to me, and never skipped.
7. Exit code 0 means that exploration finished and nothing is wrong. Every problem is counted, once.
8. If exploration finished and I follow the route to an endless loop, its last move is the one that traps me, and no shorter route traps me on arriving at that scene. If I'm trapped from the beginning, it has no moves. At the limit, "Endless loops" always ends with a warning that a reader may be trapped earlier than shown, which isn't counted as a problem.
9. A story gets the same report and exit code whether its empty parts are written `...` or `pass`. Outside the scenes, in a condition, as a flag's value or as an argument, `...` is refused with its line.
10. If exploration finishes, my report and exit code are just what they'd be if every flag counted and there were no limit, apart from the count in the first line.
11. Adding an `if` that only picks prose never changes the number of combinations.
12. If I name a written scene, my report and exit code are just what they'd be without `--to`, apart from the section "Route asked for".
13. A line at the margin below my first scene never becomes a starting value.
14. A flag change is listed as never made exactly when no way gets to it, and my story then never gets exit code 0 or 3.
15. A flag that's both set and tested is never blamed for resembling one that's reported as never set or never tested.

## Other rules
SPEC.md and README.md don't give these.

### Reading a story
- A story is refused if it has no `start`, two scenes with one name, two starting values for one flag, or a choice that sets a flag twice.
- A flag and a scene can share a name, and have nothing to do with each other. Either can be called `choice`, `goto`, `ending` or `say`.
- A condition can be nested 40 deep, since deeper data can't be passed from Python. What's too deep for Python's own parser, such as an `if` with 3,000 `elif`s, is refused with no line number.
- A story is read as UTF-8. A comment such as `# coding: latin-1` only counts in a file that isn't UTF-8. Without one, such a file is refused at its first bad byte, even if that's in a comment.

### Exploring
- Only a written `else` stops a way from skipping an `if`. It can skip `if True:` or `elif True:`, and can take `if False:`.
- `flag = condition` tests the flags in its condition even if nothing tests that flag later, or only prose does. It's never a line that does nothing, even as `lit = lit`.
- The limit counts combinations, and nothing else, so it doesn't bound time or memory.

### The report
- "Most combinations" is the first section and "Endings found" the next. The problems follow in the order of README.md's table, with what's undecided in the place of what's unreachable, never offered or never reached.
- The "stranded" scenes of SPEC.md are the unreachable ones. Their choices and endings are listed too, and each counts as a problem.
- What's undecided isn't a problem, and nor is "Most combinations".
- Each `ending(...)` is an ending of its own, even if two have the same title. Each flag change is one of its own too, even if two on one line read the same.
- Of equally short routes, the one that's printed takes the earlier listed choice at the first place where they differ.
- A missing scene is one problem, and is never reported as a dead end, unreachable or undecided. The lines that name it are given once each and in rising order, even those that no reader reaches.
- A choice or a jump that's spread over several lines counts as its first.
- Control characters, including tabs, and direction marks in a choice's text or an ending's title are printed as U+FFFD.

### `--to`
- The name is checked before exploring. A story that can't be read has its mistakes reported instead.
- If `--to` is given twice, the last one counts.

### Spelling
- For spelling, a test that only picks prose is still a test, and a flag change that's never made still sets its flag and tests those in its condition.
- An unused starting value is reported as set but never tested, so it's never the better established flag.
- Names are compared without capitals and underscores. "Looks like" allows no typo up to 3 characters, one up to 7, and two beyond that, going by the longer name. It names the closest match, or the earliest of equals.
