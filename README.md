# Branching Story Proofreader
This program proofreads a branching story that's written as Python functions, without running it. It shows the writers a route to each ending, and points out mistakes, such as a scene that no reader can reach or a scene where a reader gets stuck.

## A first story
This story is in examples/cottage.py. Each function is a scene, and `has_key` is a flag, which remembers what the reader has done.

```python
def start():
    """You stand at the door of a dark cottage."""
    if has_key:
        choice("Unlock the door", kitchen)
    else:
        choice("Lift the mat", start, has_key=True)
    choice("Climb down the well", well)

def kitchen():
    ending("Home at last")

def well():
    say("It's cold down here.")
```

Build the program, and give it the story. Building needs Stet, Python 3.11 or later, and a C compiler.

```sh
stet build
tmp/main examples/cottage.py
```

The report shows how to get to the ending, and that a reader who climbs down the well is stuck there.

```text
Exploration finished after 4 combinations of scene and flags.

Endings found:
  "Home at last" in kitchen (line 10)
    start: choose "Lift the mat" (line 6)
    start: choose "Unlock the door" (line 4)
    kitchen: the end

Dead ends:
  well (line 12)
    start: choose "Climb down the well" (line 7)
    well: no way on, arriving with no flags

1 problem found.
```

examples/lighthouse.py is a longer story with one of each kind of problem, and examples/lighthouse.txt is its report. If you move the program, keep the folder main.foreign beside it.

## Writing a story
A story is one file, with a function for each scene. The reader begins at `start`. A scene runs from top to bottom, and then the reader picks one of the choices that it listed.

| Write | To |
|-|-|
| `"Text"` or `say("Text")` | Tell the story. This is prose, which doesn't affect where a reader can go |
| `choice("Text", scene)` | List a choice. Add consequences such as `has_key=True`, which set flags if the reader picks it |
| `goto(scene)` | Jump there at once. Choices listed above it aren't offered |
| `ending("Title")` | End the story at once. Choices listed above it aren't offered |
| `flag = condition` | Set a flag at once. The report calls this a flag change |
| `if`, `elif`, `else` | Test the flags as they are on that line |

A condition is made of flags, `True`, `False`, `and`, `or` and `not`. Comments, a string on its own, `pass`, `...` and `global` inside a scene, and `from ... import` of `choice`, `goto`, `ending` or `say` outside the scenes are allowed, and do nothing. Anything else is refused, with its line number.

All scenes share the same flags. A flag starts as `False`, unless you give it a starting value such as `has_key = True` above the first scene. One anywhere below that is refused, since it looks just like a flag change that has lost its indentation.

To hold a place for a scene that's still to be written, give it the body `...`. It's reported as a dead end if a reader can get there.

### Misspelled flags
You don't have to declare a flag, so a typo makes a new one. The report says that a flag looks misspelled in these cases:
- It's tested but never set, or set but never tested.
- It has a starting value, but no scene uses it.
- It's both set and tested, but its name looks like a better established flag's, with at most one typo. That's a flag with a starting value, or else one that's used more often, or else an earlier one. Flags with different digits, such as `door1` and `door2`, aren't blamed for looking alike.

A flag is never suspected if it has a starting value and some scene uses it. So if two real flags look alike, give **both** of them a starting value:

```python
met_ron = False
met_don = False
```

Giving just one of them a starting value only moves the blame to the other.

## Reading the report
The program explores the combinations of a scene and flags that readers can get to. For each ending that it finds, it gives a route, which is the choices and jumps that take a reader there from the start. The report then lists these problems:

| Section | What it lists |
|-|-|
| Dead ends | Scenes where a reader can be left with no choice, jump or ending, with a route to each |
| Endless loops | Scenes where a reader becomes trapped, and goes round forever whatever they choose, with a route to each |
| Unreachable scenes | Scenes that no reader can get to |
| Choices that can never be offered | Choices that no reader ever sees |
| Endings that can never be reached | Endings that no reader can get to |
| Missing scenes | Scenes that a choice or a jump names, but that have no function |
| Flag changes that can never be made | Flag changes that no [way](#ways) gets to, such as one below a `goto` |
| Flags that look misspelled | The flags that are [described above](#misspelled-flags) |

The exit code sums up the report.

| Exit code | Meaning |
|-|-|
| 0 | Exploration finished, and found no problems |
| 1 | Problems were found |
| 2 | The command line or the story couldn't be read, `--to` named no written scene, or the report couldn't be written |
| 3 | The limit was reached, with no problems found so far |

## Playing through to a scene
`--to SCENE` adds a shortest route to that scene, just above the report's last line. It changes nothing else in the report, nor the exit code. `tmp/main --to stairs examples/lighthouse.py` adds this:

    Route asked for:
      stairs (line 27)
        start: choose "Search the wreck" (line 9)
        wreck: jumps to start
        start: choose "Climb to the door" (line 10)
        door: choose "Unlock the door" (line 23)
        stairs: you are here, arriving with has_key, has_lantern

Those are all the flags that are true on arrival, before the scene's own lines run. If no reader can get there, the section says `smugglers_cave (line 38) is unreachable`. If the limit was reached before the scene was seen, it says `is undecided` instead, and a higher `--limit` may find a route.

The name has to be that of a written scene, capitals included. Any other is refused, and no report is printed.

## Ways
Two of the program's rules go by the story as it's written, and not by what a reader can really do. One says which flag changes can never be made, and the other says [which flags matter](#which-flags-matter). Both follow every *way*, which is a path through the written lines:
- A way may take any one part of each `if`, whatever its condition, or none if there's no `else`.
- It stops at an ending or a missing scene, and follows a jump at once.
- From the bottom of a scene it may follow any choice that it listed, which sets that choice's flags.

A flag change is listed as never made if no way from the top of its scene gets to it. So one under a condition that's never met isn't caught. The list is the same at the limit, and covers the scenes that no reader reaches. A choice's consequences are never listed there.

## Long stories
The program explores at most 1,000,000 combinations, unless you give another `--limit`. If it reaches the limit, it lists the scenes, choices and endings that it hasn't yet seen as undecided. To see that, run `tmp/main --limit 5 examples/lighthouse.py`.

A million combinations take several seconds and a few hundred megabytes if a scene offers up to about 30 choices, and the story has up to about 500 flags. With 100 choices they can take a gigabyte, and with 300 a minute. Each route is printed in full, so a long story with many endings, or many entrances to a loop, has a very long report.

### Which flags matter
Two arrivals at a scene are the same combination if they agree on every flag that matters there. A flag matters at a scene if some way onward from the top of that scene tests it before setting it.

```python
def start():
    if not saw_attic:
        choice("Visit the attic", start, saw_attic=True)
    if not saw_cellar:
        choice("Visit the cellar", start, saw_cellar=True)
    choice("Leave the house", town)

def town():
    if saw_cellar:
        say("There's coal dust on your sleeve.")
    if saw_attic:
        ending("Rich")
    ending("Poor")
```

Both flags matter at `start`, which has 4 combinations. At `town`, `saw_cellar` only picks prose, so just `saw_attic` matters, and there are 2. Routes are still a real reader's, and "arriving with" gives all of that reader's flags.

These are the lines that test a flag:
- `flag = condition` tests the flags in the condition, and then sets the flag.
- A way tests every flag in each `if` or `elif` that it comes to, unless that condition only picks prose. That means that its own part and all the later parts hold, at any depth, nothing but `say` and lines that do nothing.

### Keeping a long story within the limit
Each flag that matters at a scene can double its combinations. If the limit is reached, the report begins with the scene that has the most, and the flags that they differ in. This is the story above, with `--limit 5`:

    Most combinations:
      start (line 1) has 4, which differ in saw_attic, saw_cellar

- **Let a chapter end.** Its flags stop mattering once no way leads back to a line that tests them. One choice that goes back keeps them mattering, even if its condition is never met.
- **Recall old deeds in prose,** which adds no combinations, though it does take time. Give the prose an `if` of its own, since a later `elif` or `else` that does more makes its condition count.
- **Sum up as a chapter ends.** After `was_kind = fed_cat or freed_bird`, later chapters can test one flag in place of two.
- **Reset a flag that you'll use again,** as in `choice("Leave", town, has_torch=False)`, so that its old value doesn't matter in the scenes that lead up to that choice.

## What's proved
The proofs begin with the story as Python has read it, and end with the findings, before they're put into words. Within those bounds, these rules hold for every story. They don't rule out a crash, running out of memory or a search that never ends.

**Routes**
- Every route begins at the start, takes only choices whose conditions are met, and arrives where it says.
- The route to an ending, a dead end or the scene that you named is a shortest one, even at the limit.

**`--to`**
- Your scene gets a route unless the report lists it as unreachable or undecided, and then the answer says the same.
- Asking changes no other finding, nor the exit code.
- A name is accepted if a written scene has it, and refused otherwise.

**Scenes, choices and endings**
- A scene is called unreachable only if exploration finished and no route of any length gets there. Every written scene like that is then listed. The same goes for choices and endings.
- Each ending and dead end that was seen is listed, once. If exploration finished, that's every one that a reader can reach.
- Exactly the scenes that are named but not written are listed as missing.

**Endless loops**
- A reader who follows the route to one is trapped. Someone who can still get to a dead end or a missing scene doesn't count as trapped.
- If exploration finished, the list has exactly the scenes where a reader becomes trapped, once each. The route's last move is the one that traps them, and no shorter route does that on arriving at that scene. If they're trapped from the beginning, it has no moves.
- At the limit, the same is proved only of traps that were explored in full. So a loop may be missed, or the reader may really be trapped earlier than the report says.

**Combinations and the limit**
- The flags that are counted at a scene are exactly those that matter there.
- Two arrivals that are the same combination get the same choices, jump or ending, and are the same combination again after the same move.
- Exploration stops early if readers can reach more combinations than the limit allows, and otherwise it finishes.
- The number explored is the limit if it stops, and the number that readers can reach if it finishes.
- If it stops, exactly the written scenes, choices and endings not yet seen are undecided.
- "Most combinations" appears only at the limit, and then whenever some scene has more than one explored combination.
- That section names the scene with the most, or the first written of equals, and its number is right. Its flags are exactly those that matter there and differ among those combinations.

**Flag changes**
- A flag change is listed as never made exactly when no way gets to it, and is listed once. The story then gets exit code 1, even at the limit.
- No reader makes a flag change that's listed, whatever flags they arrive with.

**Misspelled flags**
- A flag that's only set or only tested is suspected, and so is one that no scene uses. The exception is a flag with a starting value that some scene uses, which is never suspected.
- "Never set" and "never tested" agree with Python's list of the lines that set and test the flag.
- A flag that's both set and tested is never blamed for resembling one that's reported as never set or never tested.

**The count and the exit code**
- If exploration finished, the count of problems is the number of faults that the story really has, plus the suspected flags. A fault is a dead end, an endless loop, a missing or unreachable scene, a choice that's never offered, an ending that's never reached, or a flag change that no way gets to.
- A story gets 0, 1 or 3 only after its whole report was printed, for the file and the limit that you gave.
- It gets 0 if exploration finished with no fault and no suspected flag. A reader can then always get to an ending, whatever they've chosen so far.
- It gets 1 if a problem is listed, even at the limit. It then really has a fault, or a flag was suspected, which may still be spelled as you meant.
- It gets 3 if the limit was reached with no problem listed.
- It gets 2 if it can't be read, the name given to `--to` is refused, or the report can't be written.

## What's only tested
**Reading the story and the command line** is tested in src/reader.tests, src/names.tests, src/main.tests, src/end_to_end/ and test/never_run.sh.
- The scenes, choices, jumps and flag changes are extracted as they're written, along with the lines that set and test each flag.
- The story is never run, and a line that isn't understood is refused with its number.
- A line at the margin below the first scene never becomes a starting value.
- `...` is read just as `pass` is.
- The name given to `--to` is matched as Python matches names, however its accents are typed.
- A wrong command line exits with 2, and `--help` with 0.

**The wording of the report** is tested by test/against_python.py. It has Python really run random stories, compares every line of their reports with slow models, and follows each printed route. That covers these rules too:
- Combinations are explored nearest first, and then by the earlier listed choice.
- Of equally short routes to an ending, a dead end or an endless loop, the one with the earlier choices is printed.
- At the limit, "Endless loops" ends with the warning "The limit was reached, so a reader may be trapped earlier than shown."
- At the limit, the number of problems found so far is right.
- The flags in "Most combinations" are in the order that "arriving with" uses.
- A missing scene is given every line that names it.
- The flag changes that are never made are in written order, each with the right flag, scene and line.
- "Looks like" names the right flag or scene, and a flag that's both set and tested is suspected just when it looks like a better established one.

**The section that `--to` adds** is tested by test/asked_routes.py, on random stories.
- Of equally short routes to your scene, the one with the earlier choices is printed.
- The rest of the report is word for word what it is without `--to`.

**Long stories** are tested by three scripts.
- test/against_python.py checks that adding an `if` that only picks prose never changes the number of combinations.
- test/chapters.py checks the whole report for a story of twelve chapters.
- test/large.py checks that very large stories are explored in good time. They have a million combinations with about 30 choices each, 20,000 scenes with one ending and 2,000 flags that matter at all of them, or 20,000 entrances to one loop.

## What's checked at run time
- Python runs in a sandbox, with no access to your files or the network.
- If Python handed over a story that refers to a scene or a choice that isn't in it, the program would crash when it got there.

## For programmers
NOTES.md has the rules that must always hold, and the finer ones that this page leaves out. A change has to pass `stet prove --thorough` and `stet test --thorough --scripts`.

| To find | Look in src/ at |
|-|-|
| How a story is read, examined and reported | reader.py, findings.stet and report.stet, which main.stet calls in turn |
| The claims behind "What's proved" | promises.stet first, and then findings.stet, soundness.stet, mattering.stet, crowding.stet, flag_changes.stet, names.stet, main.stet and proofs/ |
| What a story means, in those claims | rules.stet |
| Which flags matter, and which flag changes a way gets to | flag_rules.stet and flag_change_rules.stet |
| What a fault is | soundness.stet |
| The tests of the whole command | main.tests, and end_to_end/ by subject |
