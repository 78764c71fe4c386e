import ./helpers { bound }

test "the front of a list is slow, and its end is fast" {
  expect bound("def f(xs): xs.pop(0)") == "O(n)"
  expect bound("def f(xs): xs.insert(0, 1)") == "O(n)"
  expect bound("def f(xs): del xs[0]") == "O(n)"
  expect bound("def f(xs): xs.append(xs.pop() + xs.pop(-1))") == "O(1)"
  expect bound("def f(queue): queue.append(queue.popleft())") == "O(1)"
}

test "`+=` extends a list, but copies a string" {
  expect bound("def f(xs): xs += [1]") == "O(1)"
  expect bound("def f(xs): xs = xs + [1]") == "O(n)"
  expect bound("def f(name): name += '!'") == "O(n)"
}

test "every name for a list sees it grow" {
  share =
    each("b = a", "b, c = a, 1", "b = [a][0]", "b = \{1: a}.get(1, [])", "b = a if xs else []")
  grow = each("b += xs", "b.extend(xs)")
  expect bound("def f(xs):\n  a = []\n  {share}\n  {grow}\n  return [0] * 9 + a[:] + a[:]")
    .starts_with("O(n)")
  expect bound("def f(n):\n  a = []\n  rows = [a]\n  rows[0] += [0] * n\n  return a.count(1) * n")
    == "O(n)"
}

test "strings and tables have their own methods" {
  expect bound("def f(line): return line.strip().lower()") == "O(n)"
  expect bound("def f(line, part): return line.find(part)") == "O(n * m)"
  expect bound("def f(d, key): d[key] = d.get(key, 0) + 1") == "O(1)"
  expect bound("def f(seen, key: str): seen.add(key)") == "O(m)"
}

test "changes that can't be followed are unknown" {
  expect bound("def f(xs):\n  xs.append(xs)") == "unknown at line 2"
  expect bound("def f(xs):\n  xs[1:] = []") == "unknown at line 2"
  expect bound("def f(xs: list):\n  xs *= 2") == "unknown at line 2"
  expect bound("def f(xs):\n  xs.shuffle()") == "unknown at line 2"
}

test "a dict's fallback may be what's returned" {
  method = each("get", "setdefault")
  expect bound("def f(xs: list): return \{1: []}.{method}(0, xs)[:]") == "O(n)"
}
