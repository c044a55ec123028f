# Branching Story Proofreader
Reads a branching story that's written as Python functions, without running it. It prints a route to each ending that it finds, and points out unreachable scenes, dead ends, endless loops, choices that can never be offered, missing scenes, and flags that look misspelled.

    stet build                                   # needs Python 3.11 or later, and a C compiler
    tmp/main examples/lighthouse.py              # prints examples/lighthouse.txt
    tmp/main --limit 5 examples/lighthouse.py    # stops early, and lists what's undecided

Keep the folder main.foreign beside the program. It explores at most 1,000,000 combinations of scene and flags, unless you give another `--limit`. That many take several seconds and a few hundred megabytes.

| Exit code | Meaning |
|-|-|
| 0 | Exploration finished, and found no problems |
| 1 | Problems were found |
| 2 | The command line or the story couldn't be read, or the report couldn't be written |
| 3 | The limit was reached, with no problems found so far |

## Writing a story
A story is one file, with a function for each scene. The reader begins at `start`.

```python
has_key = False                  # A flag starts as False, unless you say otherwise up here.

def start():
    """Prose goes in a string, or in say("...")."""
    if not has_key:
        choice("Lift the mat", start, has_key=True)
    choice("Try the door", door)

def door():
    if has_key and not tried_door:
        ending("In at the first try")
    elif has_key:
        ending("In at last")
    tried_door = True
    goto(start)
```

A scene runs from top to bottom, and then the reader picks one of the choices that it listed. All scenes share the same flags.

| Write | To |
|-|-|
| `choice("Text", scene)` | List a choice. Add changes such as `has_key=True`, which are made if the reader picks it |
| `goto(scene)` | Jump there at once. Choices listed above it aren't offered |
| `ending("Title")` | End the story at once. Choices listed above it aren't offered |
| `flag = condition` | Change a flag |
| `if`, `elif`, `else` | Test the flags as they are on that line |

A condition is made of flags, `True`, `False`, `and`, `or` and `not`. Comments, a string on its own, `pass` and `global` inside a scene, and `from ... import` of `choice`, `goto`, `ending` or `say` outside the scenes are allowed, and do nothing. Anything else is refused, with its line number.

## What's proved
These hold for every story, as it was extracted. src/rules.stet says what a story means, and the claims are in src/findings.stet.
- Every route begins at the start, takes only choices whose conditions are met, and arrives at its ending, dead end or scene.
- A scene is called unreachable only if exploration finished and no route of any length gets there. The same goes for choices and endings.
- No more combinations are explored than the limit allows. If exploration stops there, exactly the scenes, choices and endings not yet seen are undecided.
- If exploration finished, every ending and every dead end that a reader can reach is found.

## What's only tested
- Extracting the story in Python, and putting the findings into words. test/against_python.py has Python really run random stories, compares that with the reports, and follows each printed route.
- Which scenes are endless loops, and that each route is a shortest one.
- That a story with exactly as many combinations as the limit counts as finished.
- Missing scenes and misspelled flags.
- That the story is never run, and that a line that isn't understood is refused. The Python also runs in a sandbox, with no access to your files or the network.
