import ./syntax { Parser }

// Checks a function of n and k whose key is n, and whose body starts on line 2.
fn verdict(body: Str) -> Verdict {
  lines = body.lines().map(line => "  {line}\n").join("")
  definition = Parser.parse("def f(n, k, memo):\n{lines}").functions[0]
  key = Key { parameters: [definition.parameters[0].variable], is_tuple: false }
  check(0, definition, definition.parameters[2].variable, key)
}

const lookup = "if n in memo: return memo[n]\n"

test "an answer can be stored in many ways" {
  body = each(
    "{lookup}memo[n] = f(n - 1)\nreturn memo[n]",
    "{lookup}r = f(n - 1)\nmemo[n] = r\nreturn r",
    "{lookup}r = memo[n] = f(n - 1)\nreturn r",
    "{lookup}r = f(n - 1)\nmemo[n] = r % 7\nreturn r % 7",
    "{lookup}return memo.setdefault(n, f(n - 1))",
    "{lookup}memo[n] = 0\nfor i in range(n): memo[n] += f(i)\nreturn memo[n]",
    "{lookup}for i in range(n):\n  if f(i):\n    memo[n] = 1\n    return 1\nmemo[n] = 0\nreturn 0",
    "{lookup}while True:\n  memo[n] = f(n - 1)\n  return memo[n]",
    "{lookup}if k: return 0\nif f(n - 1): raise ValueError\nmemo[n] = 1\nreturn 1",
    "if n not in memo.keys(): memo[n] = f(n - 1)\nreturn memo.get(n)",
    "if not n in memo and k: memo[n] = f(n - 1)\nreturn memo[n]",
    "if n < 2 or n in memo: return memo[n]\nmemo[n] = f(n - 1)\nreturn memo[n]",
    "r = memo[n] if n in memo else f(n - 1)\nmemo[n] = r\nreturn r",
    "key = n\nif key in memo: return memo[key]\nn -= 1\nmemo[key] = f(n)\nreturn memo[key]",
    "n = abs(n)\n{lookup}memo[n] = f(n - 1)\nreturn memo[n]",
  )
  expect verdict(body).flaw is none
}

test "a call that recurses has to store its answer under the key that it looked up" {
  (body, line) = each(
    ("return f(n - 1)", 3),
    ("f(n - 1)", 3),
    ("r = f(n - 1)\nif k: memo[n] = r\nreturn r", 5),
    ("r = f(n - 1)\nif r: return r\nmemo[n] = r\nreturn r", 4),
    ("r = f(n - 1)\nmemo[k] = r\nreturn r", 5),
    ("r = f(n - 1)\nmemo[n - 1] = r\nreturn r", 5),
    ("r = f(n - 1)\nmemo[n,] = r\nreturn r", 5),
    ("r = f(n - 1)\nk[n] = r\nreturn r", 5),
    ("r = f(n - 1)\nmemo[n] = r\nr += 1\nreturn r", 6),
    ("memo[n] = 0\nreturn f(n - 1)", 4),
    ("n -= 1\nmemo[n] = f(n)\nreturn memo[n]", 5),
    ("r = f(n - 1)\nn = memo[n] = r\nreturn r", 5),
    ("for n in range(n): r = f(n)\nmemo[n] = r\nreturn r", 5),
    ("r = f(n - 1)\nfor i in range(k): memo[n] = r\nreturn r", 5),
    ("for i in range(n):\n  if i > k: return 0\n  f(i)\nmemo[n] = 1\nreturn 1", 4),
    ("for i in range(n):\n  if f(i): break\nelse: memo[n] = 1\nreturn 1", 6),
    ("return max(range(n), key=lambda i: [f(j) for j in range(i)])", 3),
  )
  expect verdict(lookup + body).flaw == "line {line} can return without storing its answer"
}

test "a call mustn't recurse unless it has found its key missing" {
  test_line = each(
    "if k and n in memo: return memo[n]",
    "if n in memo and memo[n]: return memo[n]",
    "if n in memo: pass",
    "if k:\n  {lookup}",
    "n = k\n{lookup}",
    "while k: n -= 1\n{lookup}",
  )
  expect verdict("key = n\n{test_line}\nmemo[key] = f(n - 1)\nreturn memo[key]").flaw
    == "`f(n - 1)` can run even if `memo` has the answer"
}

test "a store only happens once for each key if it comes after a miss" {
  expect verdict("{lookup}memo[n] = 1\nreturn 1").first_stores.size == 1
  expect verdict("if k: memo[n] = 1\n{lookup}").first_stores.is_empty()
  expect verdict("if n in memo: pass\nmemo[n] = 1").first_stores.is_empty()
}
