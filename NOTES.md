# Notes

## Open questions about the spec
None.

## Rules that must always hold
1. I can follow any route that's printed: it begins at the start, and each choice on it is on offer when I get there.
2. A scene is called unreachable only if exploration finished and no reader can get there. The same goes for a choice that's called never offered, and an ending that's called never reached.
3. If the limit is reached, the scenes not yet seen are listed as undecided. No more combinations are explored than the limit allows, and I'm told that it was reached only if one was left out.
4. If exploration finished, nothing is missed: every ending that a reader can reach has a route, and every scene where a reader can get stuck or trapped is reported. A loop is called endless only if it is.
5. My story is never run.
6. A line that the proofreader doesn't understand is pointed out to me, and never skipped.
7. Exit code 0 means that exploration finished and nothing is wrong. Every problem is counted, once.
8. If exploration finished and I follow the route to an endless loop, its last move is the one that traps me, and no shorter route traps me on arriving at that scene. If I'm trapped from the beginning, it has no moves. At the limit, I'm warned that a reader may be trapped earlier than shown.
9. A story gets the same report and exit code whether its empty parts are written `...` or `pass`.
10. If exploration finishes, my report and exit code are just what they'd be if every flag counted and there were no limit, apart from the count in the first line.
11. Adding an `if` that only picks prose never changes the number of combinations.
12. I can follow the route to the scene that I named with `--to`, and no shorter route gets there.
13. If I name a written scene, my report and exit code are just what they'd be without `--to`, apart from the section "Route asked for".
14. A line at the margin below my first scene never becomes a starting value.
15. A flag change is listed as never made exactly when no way gets to it, and my story then never gets exit code 0 or 3.
16. A flag that's both set and tested is never blamed for resembling one that's reported as never set or never tested.

## Other rules
- The "simple functions" of SPEC.md are written as README.md shows, and its "stranded" scenes are the unreachable ones.
- Two arrivals at a scene are one combination if they agree on every flag that matters there, as README.md defines it. Combinations are explored nearest first, and then by the earlier listed choice.
- Only a written `else` stops a way from skipping an `if`. It can skip `if True:` or `elif True:`, and can take `if False:`.
- `flag = condition` tests the flags in its condition even if nothing tests that flag later, or only prose does. It's never a line that does nothing, even as `lit = lit`.
- The limit counts combinations, and nothing else, so it doesn't bound time or memory.
- "Most combinations" comes before the other sections. It names the scene with the most explored combinations, or the first written of equals, and the flags that matter there and differ among them, in the order that "arriving with" uses. It's left out if exploration finished or no scene has more than one, and it isn't a problem.
- "Arriving with" gives every flag that's true at the end of the printed route, whether it matters there or not.
- "Route asked for" is the last section, and isn't a problem. Of equally short routes, it has the one that takes the earlier listed choice at the first place where they differ. `--to` explores no more and no less, so at the limit it has a route just if the scene was seen.
- `--to` takes the name of a written scene, capitals included, and refuses any other before exploring. A story that can't be read has its mistakes reported instead. Two spellings that Python reads as one name, such as an accent that's typed with its letter or after it, are one name here too. If `--to` is given twice, the last one counts.
- For spelling, a test that only picks prose is still a test, and a flag change that's never made still sets its flag and tests those in its condition.
- "Flag changes that can never be made" follows "Missing scenes", and is in written order. Each change is one problem, even if two on one line read the same.
- Every route is printed in full, so that a writer can follow it without looking elsewhere.
- A dead end is a scene that a reader can arrive at with no choice, jump or ending. A scene is listed once, with a shortest route, however many combinations of flags get stuck there.
- Endless loops have their own heading, apart from dead ends. A loop is named by each scene where a reader can become trapped. One that can lead to a dead end, a missing scene or an unexplored combination isn't a trap, and isn't reported.
- Whenever the limit is reached and "Endless loops" is printed, its last line is the warning, which isn't a problem.
- Of equally short routes into an endless loop's scene, the one that's printed takes the earlier listed choice at the first place where they differ. "Arriving with" gives the flags at the end of that route.
- A missing scene is one that's named but has no function. It's one problem, and is given every line that names it, once each and in rising order, even those that no reader reaches. A choice or a jump that's spread over several lines counts as its first. A missing scene is never reported as a dead end, unreachable or undecided.
- Each `ending(...)` is an ending of its own, even if two have the same title.
- The choices and endings of an unreachable scene are listed too, and each counts as a problem. What's undecided doesn't count.
- A flag looks misspelled if it's tested but never set, or set but never tested. So does one that's within a typo of a better established flag with the same digits: one with a starting value, or else a commoner or an earlier one. A flag that's reported as never set or never tested, even an unused starting value, is never the better established one.
- A flag with a starting value is never suspected, unless no scene uses it. That's how to keep both `door_a` and `door_b`.
- Names are compared without capitals and underscores. "Looks like" allows no typo up to 3 characters, one up to 7, and two beyond that, going by the longer name. It names the closest match, or the earliest of equals.
- A story is read as UTF-8. A comment such as `# coding: latin-1` only counts in a file that isn't UTF-8. Without one, such a file is refused at its first bad byte, even if that's in a comment.
- `...` on its own does nothing, wherever `pass` is allowed. A scene with nothing else in it is a dead end if a reader can get there, and unreachable otherwise. Outside the scenes, in a condition, as a flag's value or as an argument, `...` is refused with its line.
- A story is refused if it has no `start`, two scenes with one name, two starting values for one flag, or a choice that sets a flag twice.
- A flag and a scene can share a name, and have nothing to do with each other. Either can be called `choice`, `goto`, `ending` or `say`.
- A condition can be nested 40 deep, since deeper data can't be passed from Python. What's too deep for Python's own parser, such as an `if` with 3,000 `elif`s, is refused with no line number.
- Control characters, including tabs, and direction marks in a choice's text or an ending's title are printed as U+FFFD.
