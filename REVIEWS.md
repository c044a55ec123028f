# Reviews

## 2027-01-07, at 3ca1ab4 (after `--to`)
No bug found.

### What was tried
- 6,000 random stories, against a separate model that plays with every flag. Every route, tie, section, count of problems and exit code agreed, with `--to` naming a random scene. The model left out the first line and the misspelled flags. At a random `--limit`, `--to` gave the same route or "undecided", and changed nothing else.
- Odd text: byte order marks, UTF-16, eight named encodings, CR and CR LF, form feeds, smart quotes, escapes, Python that a story can't use, 99 levels of indentation around a condition 40 deep, and up to 10,000 `elif`s.
- Names: accented, Thai, full-width and empty ones for `--to`, and flags that look alike. Wrong values for `--limit`.
- Files: a link, a folder, a pipe, a story cut short at every seventh byte, one pasted twice, a report fed back in, and a folder that holds its own ast.py and reader.py, which weren't run.
- Size: a million combinations took 2 to 10 s, and 80 MB of prose 2 s. Maps of 20,000 scenes with 2,000 flags took up to 6 s. The slowest was 20,000 missing scenes, at 17 s.

### For the owner to decide
README.md or NOTES.md allows each of these, but each could hurt a writer.

1. **At the limit, an endless loop can be blamed on the wrong choice.** With `--limit 3`, this story has two problems: loops at `left` and `right`, entered by "Left" and "Right". In full it has one, at `start`, since the reader is trapped from the beginning. README.md allows that, but rule 8 in NOTES.md makes no exception for the limit. Should the report warn that the trap may begin earlier, or should the rule have the exception?

   ```python
   def start():
       choice("Left", left)
       choice("Right", right)
       choice("On", lane)
   def left(): goto(left)
   def right(): goto(right)
   def lane(): goto(left)
   ```

2. **A flag change that loses its indentation becomes a starting value, with no warning.** This story gets "No problems found", and its route unlocks the door without a visit to the shed. README.md puts starting values at the top, but one of the given examples has one below the scenes, so they can't just be refused.

   ```python
   def start():
       if has_key:
           choice("Unlock", hall)
       choice("Search", shed)
   def shed():
       choice("Back", start)
   has_key = True
   def hall(): ending("In")
   ```

3. **Two real flags that look alike fail a sound story, and the cure is only in NOTES.md.** With `met_ron` and `met_don` both set and tested, the report says that `met_don` looks like `met_ron`, and the exit code is 1. Neither the report nor README.md's guide to writing says that a starting value clears it. The other way round, `has_lantern` and `has_lanturm`, or `key` and `kye`, pass if each is both set and tested.
4. **The limit doesn't bound the report or its memory.** A chain of 5,000 scenes with an ending off each has only 10,002 combinations, but gives a report of 400 MB and takes 1.9 GB. With 500 scenes the report is 4 MB.
5. **`--to` says "is undecided" if the limit comes before its scene,** where the ticket has "is unreachable". This is the open question in NOTES.md. SPEC.md supports what the program does.
