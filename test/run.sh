#!/bin/sh
# Tries the built program, $PROGRAM, in an empty folder.
set -eu

echo 'fn main() { return 1 + 2 }' > core.wv
"$PROGRAM" core.wv > woven.wv
grep -q '^  return 1 + 2  *# core core.wv:1$' woven.wv

# Output that can't be written isn't a success.
code=0
"$PROGRAM" core.wv > /dev/full 2> err || code=$?
[ "$code" = 3 ]
grep -q 'the output is incomplete' err

# Nor is it under --run, though the program goes on to its end.
printf 'fn main() {\n  print(1)\n  print(2)\n}\n' > chatty.wv
code=0
"$PROGRAM" --run chatty.wv > /dev/full 2> err || code=$?
[ "$code" = 101 ]

# A recursion with no end is stopped before the real stack runs out.
echo 'fn main() { if true { return 1 + main() } }' > endless.wv
code=0
"$PROGRAM" --run endless.wv 2> err || code=$?
[ "$code" = 4 ]
grep -q 'calls are nested too deeply' err
