#!/bin/sh
# Running any part of this story would end the reader's process, or hang it. Each line has to be
# refused instead.
set -eu

cat > story.py <<'STORY'
__import__("os")._exit(7)
def start(door=__import__("os")._exit(7)):
    say(__import__("os")._exit(7))
    while True: pass
STORY

code=0
"$PROGRAM" story.py > out 2> err || code=$?
test "$code" = 2
test ! -s out
test "$(cut -d: -f2 err | tr '\n' ' ')" = "1 2 3 4 "
