#!/bin/sh
# A sound story mustn't pass if its report couldn't be written.
set -eu

if [ ! -w /dev/full ]; then
  echo "this machine has no /dev/full" > "$SKIP_FILE"
  exit 0
fi

echo 'def start(): ending("Home")' > story.py
"$PROGRAM" story.py > out

code=0
"$PROGRAM" story.py > /dev/full 2> err || code=$?
test "$code" = 2
grep -q "the report is incomplete" err
