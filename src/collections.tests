import ./helpers { bound, explained }

test "a slice costs as much as it copies" {
  expect bound("def f(xs): return xs[1:]") == "O(n)"
  expect bound("def f(xs): return xs[::-1]") == "O(n)"
  expect bound("def f(xs): return xs[:3] + xs[-2:]") == "O(1)"
  expect bound("def f(xs): return xs[:-3]") == "O(n)"
  expect bound("def f(xs): return xs[xs[0]:]") == "O(n)"
  expect bound("def f(xs): return xs[0] + xs[-1]") == "O(1)"
  expect explained("def f(xs): return xs[1:]")
    .contains("`xs[1:]` copies every item in the slice: O(n).")
}

test "`in` searches a list, but not a set" {
  expect bound("def f(xs, x): return x in xs") == "O(n)"
  expect bound("def f(xs: set, x): return x not in xs") == "O(1)"
  expect bound("def f(x): return x in (1, 2, 3)") == "O(1)"
  expect bound("def f(words: list[str], word: str): return word in words") == "O(n * k)"
}

test "adding, repeating and comparing go through the items" {
  expect bound("def f(xs, ys): return xs[:] + ys") == "O(n + m)"
  expect bound("def f(name): return 'Hello ' + name") == "O(n)"
  expect bound("def f(n): return [0] * (n * n)") == "O(n^2)"
  expect bound("def f(xs: list, ys: list): return xs == ys") == "O(n)"
  expect bound("def f(xs): return [0] * xs[0]") == "unknown at line 1"
}

test "costs in sequence add, and a branch takes its costlier side" {
  expect bound("def f(a, b):\n  x = a[:]\n  y = b[:]") == "O(n + m)"
  expect bound("def f(n, flag):\n  if flag: x = [0] * n\n  else: x = [0] * (n * n)") == "O(n^2)"
  expect bound("def f(n, flag):\n  if flag: x = [0] * (n * n)\n  else: x = [0] * n") == "O(n^2)"
}

test "the answer says what each input was taken to be" {
  expect explained("def f(grid, n): return grid[n][1:]")
    .starts_with("f: O(k) `grid` is a list of m lists of at most k small items. `n` is a number")
  expect explained("def f(a): return a[1:] + a[0]").contains("`a` is a string of n characters.")
  expect explained("def f(d): return d['a'][:]").contains("`d` is a dict of n entries")
}

test "a set can hold tuples of one item" {
  expect bound("def f(xs):\n  seen = \{(0,)}\n  for x in xs: seen.add((x,))") == "O(n)"
  expect bound("def f(x):\n  d = \{}\n  d += [(x,)]\n  return d[x]") == "unknown at line 3"
}

test "a fixed format costs as much as it's given" {
  code = each("'%-9s%%' % s", "'\{:>9} \{\{}}'.format(s)", "f'\{s:9}'", "s + '+-%*/ \{\"a\": \{}}'")
  expect bound("def f(s: str): return {code}") == "O(n)"
  expect bound("def f(n):\n  form = '%5d'\n  return form % n") == "O(1)"
}

test "a format whose width isn't fixed is unknown" {
  code = each(
    "'%*d' % (n, 1)",
    "'%-5.*f' % (n, 1)",
    "b'%*d' % (n, 1)",
    "'\{:\{}}'.format(1, n)",
    "'\{0!s:*^\{1}}'.format(1, n)",
    "f'\{1:\{n}}'",
    "('%' + str(n) + 'd') % 1",
    "f'%\{n}d' % 1",
    "s % 1",
  )
  expect bound("def f(n, s: str):\n  return {code}") == "unknown at line 2"
}

test "a format that's built from pieces isn't taken to have a fixed width" {
  expect bound("def f(n):\n  return ('%' + '*d') % (n, 1)") == "unknown at line 2"
}
