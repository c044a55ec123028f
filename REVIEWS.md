# Reviews

## 2027-01-07, at 3ca1ab4 (after `--to`)
No bug found.

### What was tried
- 6,000 random stories, against a separate model that plays with every flag. Every route, tie, section, count of problems and exit code agreed, with `--to` naming a random scene. The model left out the first line and the misspelled flags. At a random `--limit`, `--to` gave the same route or "undecided", and changed nothing else.
- Odd text: byte order marks, UTF-16, eight named encodings, CR and CR LF, form feeds, smart quotes, escapes, Python that a story can't use, 99 levels of indentation around a condition 40 deep, and up to 10,000 `elif`s.
- Names: accented, Thai, full-width and empty ones for `--to`, and flags that look alike. Wrong values for `--limit`.
- Files: a link, a folder, a pipe, a story cut short at every seventh byte, one pasted twice, a report fed back in, and a folder that holds its own ast.py and reader.py, which weren't run.
- Size: a million combinations took 2 to 10 s, and 80 MB of prose 2 s. Maps of 20,000 scenes with 2,000 flags took up to 6 s. The slowest was 20,000 missing scenes, at 17 s.

### For the owner to decide
README.md or NOTES.md allows each of these, but each could hurt a writer.

1. **At the limit, an endless loop can be blamed on the wrong choice.** With `--limit 3`, this story has two problems: loops at `left` and `right`, entered by "Left" and "Right". In full it has one, at `start`, since the reader is trapped from the beginning. README.md allows that, but rule 8 in NOTES.md makes no exception for the limit. Should the report warn that the trap may begin earlier, or should the rule have the exception?

   ```python
   def start():
       choice("Left", left)
       choice("Right", right)
       choice("On", lane)
   def left(): goto(left)
   def right(): goto(right)
   def lane(): goto(left)
   ```

2. **A flag change that loses its indentation becomes a starting value, with no warning.** This story gets "No problems found", and its route unlocks the door without a visit to the shed. README.md puts starting values at the top, but one of the given examples has one below the scenes, so they can't just be refused.

   ```python
   def start():
       if has_key:
           choice("Unlock", hall)
       choice("Search", shed)
   def shed():
       choice("Back", start)
   has_key = True
   def hall(): ending("In")
   ```

3. **Two real flags that look alike fail a sound story, and the cure is only in NOTES.md.** With `met_ron` and `met_don` both set and tested, the report says that `met_don` looks like `met_ron`, and the exit code is 1. Neither the report nor README.md's guide to writing says that a starting value clears it. The other way round, `has_lantern` and `has_lanturm`, or `key` and `kye`, pass if each is both set and tested.
4. **The limit doesn't bound the report or its memory.** A chain of 5,000 scenes with an ending off each has only 10,002 combinations, but gives a report of 400 MB and takes 1.9 GB. With 500 scenes the report is 4 MB.
5. **`--to` says "is undecided" if the limit comes before its scene,** where the ticket has "is unreachable". This is the open question in NOTES.md. SPEC.md supports what the program does.

## 2027-01-07, at e2eaf53 (a second look)
No bug found. This looked where the review above didn't, and its five points still stand.

### What was tried
- 4,000 random stories, against a new model of what the last one left out: the count in the first line, and the misspelled flags. It also covered "Most combinations", undecided and unreachable scenes, and what a missing scene looks like. Every line agreed. The limit was the exact count, one less, or random, and a fifth of the stories were padded with up to several hundred flags.
- Text that resembles a story: a scene inside another or inside prose, merge conflict marks, type comments, a choice over several lines, quotes and joined emoji in a title, and 16 more coding comments, such as `rot13` and `hex`.
- Mistakes: prose without its quotes, syntax errors under 95 `if`s or after 1,500 `elif`s, and 100,000 `not`s. Each was refused at once. All of 20,000 mistakes got through to a slow pipe.
- Running it: through a link and by PATH, from a moved folder, without main.foreign, with no environment or with Python's variables set wrongly, with each standard stream closed, on a file whose name isn't UTF-8, with a pipe that stalls at either end, and 40 at once.
- Disturbing it: replacing the story throughout 200 runs, interrupting it, and killing its Python process. The last is a crash with exit code 101, and no report.
- Size: 1,000 chapters with 7,000 flags took 3 s and 1.1 GB, and 10,000 suspected flags took 5 s. With 700 scenes that each offer all 700, it took 21 s.

### For the owner to decide
README.md or NOTES.md allows each of these, or can be read so, but each could hurt a writer.

1. **A flag change below a `goto` never runs, and nothing says so.** This story gets "No problems found", though no reader can ever have the key. Line 6 counts as setting the flag, and a jump that's never taken isn't a fault, as a choice that's never offered is.

   ```python
   def start():
       choice("Search", shed)
       choice("Pick the lock", vault)
   def shed():
       goto(door)
       has_key = True
   def door():
       if has_key:
           goto(vault)
       ending("Locked out")
   def vault(): ending("Rich")
   ```

2. **A typo that's repeated gets the right spelling blamed too.** This story has two problems. The first is `has_key (line 2) is both set and tested, and looks like has_kye`, though the next line says that `has_kye` is never set. NOTES.md lets the commoner name be the better established one, even if it's suspected itself.

   ```python
   def start():
       has_key = True
       if has_kye: say("It glints.")
       if has_kye: say("It's cold.")
       if has_kye: say("It's heavy.")
       if has_key: ending("In")
   ```

3. **Only the first line that names a missing scene is given.** With `choice("Hut", hut)` on line 7 and `goto(hut)` on line 8, the report has just `hut (line 7)`. A writer who mends that line learns of the next on another run. NOTES.md says that it's "reported wherever it's named", which could mean each line, or no matter where.
4. **Prose costs no combinations, but it does cost time.** README.md says that recalling old deeds in prose "costs nothing". A scene with 19 things to collect in any order took 1.3 s. With 100 `if`s in it that only pick prose it took 3 s, with 1,000 it took 21 s, and with 3,000 it took 63 s.
