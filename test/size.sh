#!/bin/sh
# Runs the built program, $PROGRAM, on far more than a student would write.
set -eu

# A whole class's work in one file.
for i in $(seq 3000); do
  printf 'def f%s(xs):\n  for x in xs:\n    for y in xs[1:]: print(x, y)\n' "$i"
done > many.py
"$PROGRAM" many.py > out
test "$(grep -c '^f[0-9]*: O(n^2)$' out)" = 3000

# As many memos, each with a dict of its own.
for i in $(seq 3000); do
  printf 'm%s = {}\ndef f%s(n):\n  if n < 2: return n\n' "$i" "$i"
  printf '  if n not in m%s: m%s[n] = f%s(n - 1) + f%s(n - 2)\n  return m%s[n]\n' "$i" "$i" "$i" "$i" "$i"
done > memos.py
"$PROGRAM" memos.py > out
test "$(grep -c '^f[0-9]*: O(n)$' out)" = 3000

# As many whose base cases are in their dicts.
for i in $(seq 3000); do
  printf 'm%s = {0: 0, 1: 1}\ndef f%s(n):\n' "$i" "$i"
  printf '  if n not in m%s: m%s[n] = f%s(n - 1) + f%s(n - 2)\n  return m%s[n]\n' "$i" "$i" "$i" "$i" "$i"
done > seeds.py
"$PROGRAM" seeds.py > out
test "$(grep -c '^f[0-9]*: O(n)$' out)" = 3000

# Memos that start with long tables, whose keys are in a row or far apart.
for step in 1 7; do
  {
    printf 'memo = {0: 0'
    for i in $(seq 1 "$step" 3000); do printf ', %s: 1' "$i"; done
    printf '}\ndef f(n):\n  if n not in memo: memo[n] = f(n - 1) + f(n - 2)\n  return memo[n]\n'
  } > table.py
  test "$("$PROGRAM" table.py | head -n 1)" = 'f: O(n)'
done

# Eight nested loops.
{
  echo 'def deep(n):'
  echo ' out = []'
  indent=' '
  for i in $(seq 8); do
    echo "${indent}for i$i in range(n):"
    indent="$indent "
  done
  echo "${indent}out.append(n)"
  echo ' out.sort()'
} > deep.py
test "$("$PROGRAM" deep.py | head -n 1)" = 'deep: O(n^8 log n)'

# A loop with 2^50 ways through its body.
{
  printf 'def branchy(n):\n count = 0\n for i in range(n):\n'
  for i in $(seq 2 51); do echo "  if i % $i == 0: count += 1"; done
  echo ' return [0] * count'
} > branchy.py
test "$("$PROGRAM" branchy.py | head -n 1)" = 'branchy: O(n)'

# Chained comparisons, each in the middle of the next.
chain=x
for i in $(seq 20); do chain="(0 < $chain < 9)"; done
printf 'def chained(x): return %s\ndef other(xs): return xs[:]\n' "$chain" > chained.py
timeout 30 "$PROGRAM" chained.py > out
test "$(grep -c -e '^chained: O(1)$' -e '^other: O(n)$' out)" = 2

# Python compiles a `finally` once for each way out of its `try`.
{
  echo 'def guarded(x):'
  indent=' '
  for i in $(seq 16); do
    printf '%stry:\n%s if x: return 1\n%sfinally:\n' "$indent" "$indent" "$indent"
    indent="$indent "
  done
  echo "${indent}pass"
  echo 'def other(xs): return xs[:]'
} > guarded.py
test "$(timeout 30 "$PROGRAM" guarded.py other | head -n 1)" = 'other: O(n)'

# A long function that only fractions get into, and a long table of base cases.
{
  printf 'def shares(xs, p, q):\n assert 0 < p < q < 1\n'
  for i in $(seq 500); do echo " x$i = p + $i"; done
  printf ' return sorted(xs)\ndef table(n):\n'
  for i in $(seq 60); do echo " if n == $i: return 1"; done
  printf ' table(n - 1)\n table(3 * n + 1)\n'
} > long.py
timeout 30 "$PROGRAM" long.py > out || test $? = 1
test "$(grep -c -e '^shares: O(n log n)$' -e 'line 566: table(3 \* n + 1)$' out)" = 2

# A total that a thousand lines add to.
{
  printf 'def tally(xs):\n t = 0\n for x in xs:\n'
  for i in $(seq 1000); do echo "  if x > $i: t += x"; done
  echo ' print("Total: " + str(t))'
} > tally.py
test "$(timeout 30 "$PROGRAM" tally.py | head -n 1)" = 'tally: O(n)'
