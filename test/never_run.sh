#!/bin/sh
set -eu

# Running any part of this story would end the reader's process, or hang it. Each line has to be
# refused instead.
cat > story.py <<'STORY'
__import__("os")._exit(7)
@__import__("os")._exit(7)
def start(door=__import__("os")._exit(7)):
    say(__import__("os")._exit(7))
    while True: pass
def hall() -> __import__("os")._exit(7): pass
STORY

code=0
"$PROGRAM" story.py > out 2> err || code=$?
test "$code" = 2
test ! -s out
test "$(cut -d: -f2 err | tr '\n' ' ')" = "1 2 3 4 5 6 "

# This one is understood, though Python would fail at its first line, and again in its scene.
cat > story.py <<'STORY'
from no_such_engine import ending
def start():
    ending("Never run")
STORY

"$PROGRAM" story.py > out 2> err
test ! -s err
grep -q '"Never run" in start (line 3)' out
