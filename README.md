# Branching Story Proofreader
Reads a branching story that's written as Python functions, without running it. It prints a route to each ending that it finds, and points out unreachable scenes, dead ends, endless loops, choices that can never be offered, missing scenes, flag changes that can never be made, and flags that look misspelled.

    stet build                                   # needs Python 3.11 or later, and a C compiler
    tmp/main examples/lighthouse.py              # prints examples/lighthouse.txt
    tmp/main --limit 5 examples/lighthouse.py    # stops early, and lists what's undecided
    tmp/main --to stairs examples/lighthouse.py  # also shows the route to that scene

Keep the folder main.foreign beside the program. It explores at most 1,000,000 combinations of a scene and the [flags that matter](#which-flags-matter) there, unless you give another `--limit`. That many take several seconds and a few hundred megabytes if a scene offers up to about 30 choices, and the story has up to about 500 flags. With 100 they can take a gigabyte, and with 300 a minute. Each route is printed in full, so a long story with many endings, or many ways into a loop, has a very long report.

| Exit code | Meaning |
|-|-|
| 0 | Exploration finished, and found no problems |
| 1 | Problems were found |
| 2 | The command line or the story couldn't be read, `--to` named no written scene, or the report couldn't be written |
| 3 | The limit was reached, with no problems found so far |

## Writing a story
A story is one file, with a function for each scene. The reader begins at `start`.

```python
has_key = False                  # A flag starts as False, unless you say otherwise up here.

def start():
    """Prose goes in a string, or in say("...")."""
    if not has_key:
        choice("Lift the mat", start, has_key=True)
    choice("Try the door", door)

def door():
    if has_key and not tried_door:
        ending("In at the first try")
    elif has_key:
        ending("In at last")
    tried_door = True
    goto(start)
```

A scene runs from top to bottom, and then the reader picks one of the choices that it listed. All scenes share the same flags.

Starting values go above the first scene. One anywhere below it is refused, since it looks just like a flag change that has lost its indentation.

| Write | To |
|-|-|
| `choice("Text", scene)` | List a choice. Add changes such as `has_key=True`, which are made if the reader picks it |
| `goto(scene)` | Jump there at once. Choices listed above it aren't offered |
| `ending("Title")` | End the story at once. Choices listed above it aren't offered |
| `flag = condition` | Change a flag |
| `if`, `elif`, `else` | Test the flags as they are on that line |

A condition is made of flags, `True`, `False`, `and`, `or` and `not`. Comments, a string on its own, `pass`, `...` and `global` inside a scene, and `from ... import` of `choice`, `goto`, `ending` or `say` outside the scenes are allowed, and do nothing. Anything else is refused, with its line number.

To hold a place for a scene that's still to be written, give it the body `...`. It's reported as a dead end if a reader can get there.

A `flag = condition` that no way from the top of its scene gets to, such as one below a `goto`, is listed under "Flag changes that can never be made". A way takes any one part of each `if`, whatever the condition, or none if there's no `else`, and leaves the scene at a jump or an ending. So a change under a condition that's never met isn't caught. This goes by the story as it's written, and is the same at the limit, and in a scene that no reader reaches. A choice's own changes are never listed there.

## Playing through to a scene
`--to SCENE` adds a shortest route to that scene, just above the report's last line. It changes nothing else in the report, nor the exit code.

    Route asked for:
      stairs (line 27)
        start: choose "Search the wreck" (line 9)
        wreck: jumps to start
        start: choose "Climb to the door" (line 10)
        door: choose "Unlock the door" (line 23)
        stairs: you are here, arriving with has_key, has_lantern

Those are all the flags that are true on arrival, before the scene's own lines run. If no reader can get there, the section says `smugglers_cave (line 38) is unreachable`. If the limit was reached before the scene was seen, it says `is undecided` instead, and a higher `--limit` may find a route.

The name has to be that of a written scene, capitals included. Any other is refused, and no report is printed.

## Which flags matter
Two arrivals at a scene are the same combination if they agree on every flag that matters there. A flag matters at a scene if some way onward from the top of that scene tests it before setting it.

```python
def start():
    if not saw_attic:
        choice("Visit the attic", start, saw_attic=True)
    if not saw_cellar:
        choice("Visit the cellar", start, saw_cellar=True)
    choice("Leave the house", town)

def town():
    if saw_cellar:
        say("There's coal dust on your sleeve.")
    if saw_attic:
        ending("Rich")
    ending("Poor")
```

Both flags matter at `start`, which has 4 combinations. At `town`, `saw_cellar` only picks prose, so just `saw_attic` matters, and there are 2. Routes are still a real reader's, and "arriving with" gives all of that reader's flags.

This goes by the story as it's written, and not by what a reader can really do:
- A way may take any one part of each `if`, whatever its condition, or none if there's no `else`.
- It stops at an ending or a missing scene, and follows a jump at once. From the bottom of a scene it may follow any choice that it listed, which sets that choice's flags.
- `flag = condition` tests the flags in the condition, and then sets the flag.
- A way tests every flag in each `if` or `elif` that it comes to, unless that condition only picks prose. That means that its own part and all the later parts hold, at any depth, nothing but `say` and lines that do nothing.

### Keeping a long story within the limit
Each flag that matters at a scene can double its combinations. If the limit is reached, the report begins with the scene that has the most, and the flags that they differ in. This is the story above, with `--limit 5`:

    Most combinations:
      start (line 1) has 4, which differ in saw_attic, saw_cellar

- **Let a chapter end.** Its flags stop mattering once no way leads back to a line that tests them. One choice that goes back keeps them mattering, even if its condition is never met.
- **Recall old deeds in prose,** which costs nothing. Give the prose an `if` of its own, since a later `elif` or `else` that does more makes its condition count.
- **Sum up as a chapter ends.** After `was_kind = fed_cat or freed_bird`, later chapters can test one flag in place of two.
- **Reset a flag that you'll use again,** as in `choice("Leave", town, has_torch=False)`, so that its old value doesn't matter on the way there.

## What's proved
The proofs begin with the story as Python has read it, and end with the findings, before they're put into words. Within those bounds, these rules hold for every story. They don't rule out a crash, running out of memory or a search that never ends.
- **Routes.** Every route begins at the start, takes only choices whose conditions are met, and arrives where it says. No shorter route gets to that ending, that dead end or the scene that you named, even at the limit. Which of several equally short routes is printed is only tested, for loops too.
- **`--to`.** Your scene gets a route unless the report lists it as unreachable or undecided, and then the answer says the same. Asking changes no other finding, nor the exit code. A name is accepted if a written scene has it, and refused otherwise.
- **Unreachable scenes.** A scene is called unreachable only if exploration finished and no route of any length gets there. Every written scene like that is then listed. The same goes for choices and endings.
- **Endings and dead ends.** Each one that was seen is listed, once. If exploration finished, that's every one that a reader can reach.
- **Endless loops.** A reader who follows the route to one is trapped: they go on forever, whatever they choose. Someone who can still get to a dead end or a missing scene doesn't count as trapped.
  - If exploration finished, the list has exactly the scenes where a reader becomes trapped, once each. The route's last move is the one that traps them, and no shorter route does that on arriving at that scene. If they're trapped from the beginning, it has no moves.
  - At the limit, the same is proved only of traps that were explored in full. So a loop may be missed, or the reader may really be trapped earlier than the report says. The section then ends with a warning, which is only tested: "The limit was reached, so a reader may be trapped earlier than shown."
- **Combinations.** The flags that are counted at a scene are exactly those that matter there. Two arrivals that are the same combination are offered the same choices, leave the same way, and are the same combination again after the same move.
- **The limit.** Exploration stops early if readers can reach more combinations than the limit allows, and otherwise it finishes. The number explored is the limit if it stops, and the number that they can reach if it finishes. If it stops, exactly the written scenes, choices and endings not yet seen are undecided.
- **Most combinations.** This section appears only at the limit, and then whenever some scene has more than one explored combination. It names the scene with the most, or the first written of equals, and its number is right. Its flags are exactly those that matter there and differ among those combinations. Their order is only tested.
- **Missing scenes.** Exactly the scenes that are named but not written are listed. That each is given every line that names it is only tested.
- **Flag changes.** A `flag = condition` is listed as never made exactly when no way gets to it, once, and the story then gets exit code 1, even at the limit. No reader makes a change that's listed, whatever flags they arrive with. The flag, scene and line that are given for it, and that the list is in written order, are only tested.
- **Misspelled flags.** A flag that's only set or only tested is suspected, and so is one that no scene uses. The exception is a flag with a starting value that some scene uses, which is never suspected. "Never set" and "never tested" agree with Python's list of the lines that set and test the flag. That list is only tested. A flag that's both set and tested is never blamed for resembling one that's reported as never set or never tested. The rest of the rule for suspecting it is only tested.
- **The count.** If exploration finished, the count of problems is the number of faults that the story really has, plus the suspected flags. A fault is a dead end, an endless loop, a missing or unreachable scene, a choice that's never offered, an ending that's never reached, or a flag change that no way gets to.
- **Exit codes.** A story gets 0, 1 or 3 only after its whole report was printed, for the file and the limit that you gave.
  - It gets 0 if exploration finished with no fault and no suspected flag. A reader can then always get to an ending, whatever they've chosen so far.
  - It gets 1 if a problem is listed, even at the limit. It then really has a fault, or a flag was suspected, which may still be spelled as you meant.
  - It gets 3 if the limit was reached with no problem listed.
  - It gets 2 if it can't be read, the name given to `--to` is refused, or the report can't be written.

The claims are on `examine` in src/findings.stet, and in src/mattering.stet, src/crowding.stet, src/assignments.stet, src/assignment_rules.stet, src/soundness.stet, src/names.stet and src/main.stet. They rest on src/rules.stet for what a story means, src/flag_rules.stet for which flags matter, src/assignment_rules.stet for which flag changes a way gets to, and src/soundness.stet for what a fault is.

## What's only tested
- Extracting the story in Python, which includes noting where each flag is set and tested, and putting the findings into words. test/against_python.py has Python really run random stories, compares that with every line of the reports, and follows each printed route.
- That of equally short ways into an endless loop, the one with the earlier choices is printed. The same script compares this with a slow model, on stories that are drawn to have loops with several ways in.
- That of equally short routes to an ending or a dead end, the one that's printed is the one that counting every flag would give, and that combinations are explored in that order. The same script plays each story with all of its flags, and has a slow model of which ones matter.
- That of equally short routes to the scene that you name, the one with the earlier choices is printed, and that the rest of the report is word for word what it is without `--to`. test/asked_routes.py checks both on random stories, and follows each route.
- That the name given to `--to` is matched as Python matches names, whichever way its accents are typed.
- That adding an `if` that only picks prose never changes the number of combinations. The same script adds some to half of its stories.
- That `...` is read just as `pass` is.
- Which names look alike: the "looks like" in a report, and suspecting a flag that's both set and tested. The same script compares these with a slow model.
- That the story is never run, and that a line that isn't understood is refused with its number.
- That a line at the margin below the first scene never becomes a starting value.
- The number of problems found so far, if the limit was reached.
- Reading the command line. A wrong one exits with 2, and `--help` with 0.
- That a million combinations with about 30 choices each, 20,000 scenes with one ending, even if 2,000 flags matter at all of them, or 20,000 ways into one loop are explored in good time (test/large.py).

## What's checked at run time
- Python runs in a sandbox, with no access to your files or the network.
- If Python handed over a story that refers to a scene or a choice that isn't in it, the program would crash when it got there.
