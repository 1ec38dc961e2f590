#!/bin/sh
# Weaves large programs with the built program, $PROGRAM, and runs what comes out.
set -eu

# 20,000 functions, each with a hook of its own and five that all of them share.
awk 'BEGIN {
  for (i = 0; i < 20000; i++) print "fn m.f" i "(a, b) { return a + b }" > "core.wv"
  print "fn main() { print(m.f7(1, 2)) }" > "core.wv"
  print "plugin each" > "each.wv"
  for (i = 0; i < 20000; i++)
    print "around h" i " on \"m.f" i "\" { return proceed() + " i " }" > "each.wv"
  print "plugin all\norder all outside each" > "all.wv"
  for (i = 0; i < 5; i++) print "around h" i " on \"m.*\" { return proceed() * 2 }" > "all.wv"
}'
"$PROGRAM" core.wv each.wv all.wv > woven.wv
[ "$("$PROGRAM" --run woven.wv)" = 320 ]

# A plugin that's added to that woven program is on all six inner layers of each function.
printf 'plugin added\nbefore h on "m.*" {}\n' > added.wv
"$PROGRAM" woven.wv added.wv > out 2> err
grep -q '^added.wv:2: .* is on both m.f0 and m.f0__all__h1, .* (and 119999 more)$' err

# 3,000 hooks on one function, which a chain of requests turns around.
awk 'BEGIN {
  print "plugin many"
  for (i = 1; i <= 3000; i++) print "before h" i " on \"main\" { print(" i ") }"
  for (i = 1; i < 3000; i++) print "order many.h" i " after many.h" (i + 1)
}' > many.wv
echo 'fn main() {}' > main.wv
"$PROGRAM" --run main.wv many.wv > out
seq 3000 -1 1 | cmp - out

# One more request closes the chain. The error has a heading and a line for each step.
echo 'order many.h3000 after many.h1' > loop.wv
code=0
"$PROGRAM" main.wv many.wv loop.wv > out 2> err || code=$?
[ "$code" = 1 ]
[ ! -s out ]
[ "$(wc -l < err)" -eq 3001 ]

# A ring through 20,000 hooks that never meet, and then each of them asking to be its plugin's first.
awk 'BEGIN {
  for (i = 1; i < 20000; i++) print "order each.h" (i - 1) " before each.h" i > "ring.wv"
  print "order each.h19999 before all\norder all.h0 before each.h0" > "ring.wv"
  for (i = 0; i < 20000; i++) print "order each.h" i " before each" > "rivals.wv"
}'
"$PROGRAM" main.wv each.wv all.wv ring.wv > out 2> err
[ "$(grep -c 'form a cycle.*: each.h0 -> .* -> each.h19999 -> all.h0 -> each.h0$' err)" -eq 1 ]
"$PROGRAM" main.wv each.wv rivals.wv > out 2> err
[ "$(grep -c 'form a cycle.*: each.h0 -> each.h1 -> each.h0$' err)" -eq 1 ]

# A plugin that starts late on all 20,000 functions.
printf 'plugin late\nafter note on "m.*" {}\norder late before each\n' > late.wv
"$PROGRAM" core.wv each.wv late.wv > out 2> err
grep -q '^late.wv:3: .* each.h0 starts before the after hook late.note on m.f0 (and 19999 more)$' err
[ "$(wc -l < err)" -eq 1 ]

# 20,000 functions that call one another, each with a hook whose shared helper leads back to them.
awk 'BEGIN {
  print "fn helper() { m.f0() }" > "web.wv"
  print "plugin each" > "calling.wv"
  for (i = 0; i < 20000; i++) {
    print "fn m.f" i "() {" > "web.wv"
    for (j = 0; j < 5; j++) print "  m.f" (i * 5 + j) % 20000 "()" > "web.wv"
    print "}" > "web.wv"
    print "around h" i " on \"m.f" i "\" { helper() }" > "calling.wv"
  }
}'
"$PROGRAM" web.wv calling.wv > out 2> err
[ "$(grep -c 'can set itself off' err)" -eq 20000 ]
grep -q ' off: each.h38 -> helper -> m.f0 -> m.f1 -> m.f7 -> m.f38 -> each.h38$' err

# None of them can once they're nonreentrant.
sed 's/^around/nonreentrant around/' calling.wv > guarded.wv
"$PROGRAM" web.wv guarded.wv > out 2> err
[ ! -s err ]

# But each can be passed through, so none shuts anything off. With no way back, all of them do.
[ "$(grep -c 'never runs' out)" -eq 0 ]
sed '1s/m.f0()//' web.wv > dead_end.wv
"$PROGRAM" dead_end.wv guarded.wv > out 2> err
[ "$(grep -c 'the original (never runs)' out)" -eq 20000 ]
[ ! -s err ]

# Each of 20,000 hooks' only way back is through the original that the hook before it replaces. So
# nothing is shut off if the first has a way back, and every original is if it hasn't.
awk 'BEGIN {
  print "plugin each\nnonreentrant around h0 on \"m.f0\" { m.f0() }" > "dominoes.wv"
  for (i = 1; i < 20000; i++)
    print "nonreentrant around h" i " on \"m.f" i "\" { m.f" (i - 1) "() }" > "dominoes.wv"
  for (i = 0; i < 20000; i++) print "fn m.f" i "() { m.f" (i + 1) % 20000 "() }" > "row.wv"
}'
"$PROGRAM" row.wv dominoes.wv > out
[ "$(grep -c 'never runs' out)" -eq 0 ]
sed '2s/{ m.f0() }/{}/' dominoes.wv > standing.wv
"$PROGRAM" row.wv standing.wv > out
[ "$(grep -c 'the original (never runs)' out)" -eq 20000 ]

# One hook that shuts off all six on each of 20,000 functions.
printf 'plugin wall\naround h on "m.*" { return 9 }\n' > wall.wv
"$PROGRAM" core.wv wall.wv each.wv all.wv > woven.wv 2> err
[ "$(grep -c '(never runs)' woven.wv)" -eq 140000 ]
[ "$(grep -c '^fn ' woven.wv)" -eq 20001 ]
[ "$(wc -l < err)" -eq 20005 ]
tail -n 1 err | grep -q ' the hook all.h4 never runs on m.f0 (and 19999 more)$'
[ "$("$PROGRAM" --run woven.wv)" = 9 ]

# One route through 20,000 functions, and a hook that leaves all but the last of them out by name.
awk 'BEGIN {
  for (i = 0; i < 20000; i++) print "fn m.f" i "() { m.f" (i + 1) "() }" > "chain.wv"
  print "fn m.f20000() {}" > "chain.wv"
  printf "plugin far\nbefore h on \"*\" except \"m.f0\""
  for (i = 1; i < 20000; i++) printf ", \"m.f" i "\""
  print " { m.f0() }"
}' > far.wv
"$PROGRAM" chain.wv far.wv > out 2> err
[ "$(grep -o ' -> ' err | wc -l)" -eq 20002 ]
[ "$(grep -c 'from the outside in' out)" -eq 1 ]

# A sum of 200,000 terms, inside nearly the deepest nesting that's allowed.
awk 'BEGIN {
  printf "fn main() { "
  for (i = 0; i < 495; i++) printf "if true { "
  for (i = 0; i < 495; i++) printf (i == 0 ? "print(" : "(")
  for (i = 0; i < 200000; i++) printf (i == 0 ? "1" : " + 1")
  for (i = 0; i < 495; i++) printf ")"
  for (i = 0; i < 496; i++) printf " }"
}' > deep.wv
"$PROGRAM" deep.wv > woven.wv
[ "$("$PROGRAM" --run woven.wv)" = 200000 ]
