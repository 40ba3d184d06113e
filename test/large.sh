#!/bin/sh
# Runs the built program, $PROGRAM, on profiles that are large in each way that one can be.
set -eu

# Compares the files before and after, and checks which function is ranked first.
expect_culprit() {
  culprit=$1
  shift
  "$PROGRAM" before after -o graph.svg "$@" > out
  grep -q "^ *1 .*  $culprit " out || { echo "expected $culprit first, but got: $(cat out)"; exit 1; }
}

# 100,000 stacks that are 30 calls deep.
awk 'BEGIN {
  srand(1)
  for (line = 0; line < 100000; line++) {
    for (depth = 0; depth < 30; depth++) printf "module::step_%d_%d;", depth, rand() * rand() * 3
    print "leaf_" line % 500, 1 + line % 9
  }
}' > before
{ cat before; echo 'module::step_0_0;slow 5000'; } > after
expect_culprit slow
expect_culprit slow --unchanged leaf_7
expect_culprit slow $(seq -f '--hide module::step_%g_0' 0 2000)
grep -q ' slow  *(top level)$' out

# One caller with 200,000 children, which are merged and then aren't.
awk 'BEGIN { for (line = 0; line < 200000; line++) print "main;f" line, 1 }' > before
{ cat before; echo 'main;f7 1'; } > after
expect_culprit f7
grep -q '(200,000 small calls)' graph.svg
expect_culprit f7 --min-width 0
test "$(grep -c 'class="box"' graph.svg)" = 200002
expect_culprit f7 --min-width 0 --work 2:1
grep -qF '(10 of 200,000)' out

# Recursion that's a million calls deep.
echo 'main 1' > before
awk 'BEGIN { for (depth = 0; depth < 500000; depth++) printf "even;odd;"; print "base 1" }' > after
expect_culprit base
test "$(grep -c 'class="box' graph.svg)" = 5
expect_culprit base --hide odd
test "$(grep -c 'class="box' graph.svg)" = 4

# 100,000 different functions in one stack, which can't be folded.
awk 'BEGIN { for (depth = 0; depth < 100000; depth++) printf "f%d;", depth; print "top 1" }' > after
expect_culprit top
expect_culprit top --work 1:1
expect_culprit top --hide f7

# A stack as deep, which is one call short of repeating all of itself, with recursion on top.
awk 'BEGIN {
  for (depth = 0; depth < 99999; depth++) printf "f%d;", depth % 50000
  for (lap = 0; lap < 50000; lap++) printf "f49997;f49998;"
  print "leaf 1"
}' > after
(ulimit -t 10; expect_culprit leaf)
test "$(grep -c 'class="box' graph.svg)" = 100002

# 500 samples of an interpreter, whose recursion takes varied paths and so mostly doesn't fold.
awk 'BEGIN {
  srand(1)
  for (line = 0; line < 500; line++) {
    for (depth = 0; depth < 5000; depth++) printf "eval;eval_%d;", rand() * 8
    print "lookup 1"
  }
}' > after
(ulimit -t 40; expect_culprit lookup)

# The largest counts.
echo 'a 9223372036854775807' > before
echo 'b 9223372036854775807' > after
expect_culprit b
grep -qF '+100.00 pts' out
expect_culprit b --work 9223372036854775807:1
expect_culprit b --work 1:9223372036854775807
grep -qF 'Listed: +<0.01 pts. Other growth: no change. Savings: -100.00 pts.' out
