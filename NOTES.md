# Notes

## Open questions about the spec
- **How is a story written?** SPEC.md only says "simple functions". We chose `choice(...)`, `goto(...)`, `ending(...)`, `if` and plain assignments, as README.md shows. If the circle already has a style, only src/reader.py has to learn it.
- **Is a loop with no way out a dead end?** We think that a reader would say so. It's reported too, under a heading of its own.
- **Is a "stranded" scene something other than an unreachable one?** We take them to be the same.

## Rules that must always hold
1. I can follow any route that's printed: it begins at the start, and each choice on it is on offer when I get there.
2. A scene is called unreachable only if exploration finished and no reader can get there. The same goes for a choice that's called never offered, and an ending that's called never reached.
3. If the limit is reached, the scenes not yet seen are listed as undecided. No more combinations are explored than the limit allows.
4. If exploration finished, nothing is missed: every ending that a reader can reach has a route, and every scene where a reader can get stuck is reported.
5. My story is never run.
6. A line that the proofreader doesn't understand is pointed out to me, and never skipped.
