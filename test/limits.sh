#!/bin/sh
# Runs the built program, $PROGRAM, into each of its limits. That takes it 30 seconds.
set -eu

# Explains `slow`, and another function after it.
expect_quiet_unknown() {
  echo 'def other(xs): return xs[:]' >> "$1"
  code=0
  "$PROGRAM" "$1" slow other > out 2> err || code=$?
  cat err
  test ! -s err
  test "$code" = 1
  grep -q '^slow: unknown$' out
  grep -q 'too many loops, branches or calls to follow' out
  grep -q '^other: O(n)$' out
}

# The explanation of 2^60 calls runs out of memory.
{
  echo 'def slow(): f1()'
  for i in $(seq 60); do echo "def f$i(): f$((i + 1))(); f$((i + 1))()"; done
  echo 'def f61(): pass'
} > memory.py
expect_quiet_unknown memory.py

# Each loop is followed several times for each pass through the one around it, which runs out of time.
{
  printf 'def slow(n):\n out = []\n'
  indent=' '
  for i in $(seq 19); do
    printf '%sfor i%s in range(n):\n%s out.append(n)\n' "$indent" "$i" "$indent"
    indent="$indent "
  done
} > time.py
expect_quiet_unknown time.py
