#!/bin/sh
# Interrupts a run of the built program, $PROGRAM, and looks at what it had printed.
set -eu

printf 'fn main() {\n  print("started")\n  while true {}\n}\n' > hang.wv

code=0
timeout --preserve-status -k 10 -s INT 2 "$PROGRAM" --run hang.wv > out || code=$?
[ "$code" = 130 ]
[ "$(cat out)" = started ]

[ "$(timeout -k 10 -s INT 2 "$PROGRAM" --run hang.wv | cat)" = started ]
