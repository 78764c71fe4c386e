fn first_action(source: Str) -> Action { Parser.parse(source).functions[0].body[0].action }

fn returned(source: Str) -> Form {
  :give(expression) = first_action(source) else panic("the source has to begin with a return")
  expression.form
}

test "functions, methods and nested functions are all found" {
  module = Parser.parse("def a():\n  def b(): pass\nclass C:\n  def d(self): pass\n")
  expect module.functions.map(f => "{f.name} {f.line} {f.is_nested}").join(", ")
    == "a 1 false, b 2 true, C.d 4 false"
}

test "a name means what Python would take it to mean" {
  expect returned("def f(xs): return len(xs)") is :builtin("len", _)
  expect returned("def f(xs): return len(xs)\ndef len(xs): pass") is :call(1, _)
  expect returned("def f(len): return len(1)") is :unsupported(_)
  expect returned("from mine import *\ndef f(xs): return len(xs)") is :unsupported(_)
  expect returned("from math import sqrt as r\ndef f(n): return r(n)") is :builtin("math.sqrt", _)
  expect returned("def f(): return g()\ndef g(): pass\ndef g(): pass") is :unsupported(_)
}

test "a global is a constant only if nothing can change it" {
  expect returned("N = 9\ndef f(): return N") == :integer(9)
  expect returned("N = 9\nN += 1\ndef f(): return N") is :unsupported(_)
  expect returned("N = 9\ndef f(): return N\ndef g():\n  global N") is :unsupported(_)
  expect returned("N = []\ndef f(): return N") is :unsupported(_)
}

test "annotations say which inputs are collections" {
  parameter = Parser.parse("def f(d: dict[str, List[int]]): pass").functions[0].parameters[0]
  expect parameter.annotated
    == [([], :collection(:dict)), ([:key], :collection(:text)), ([:item], :collection(:list))]
}

test "an odd annotation doesn't break the parser" {
  annotation = each("list[()]", "'\\0'", "'{"-".repeat(100_000)}1'", "set{" | None".repeat(1500)}")
  expect Parser.parse("def f(x: {annotation}): pass").functions.size == 1
}

test "a yield that never runs still makes a generator" {
  expect Parser.parse("def f():\n  return 1\n  yield").functions[0].body
    is [Statement { line: 3, code: "yield", action: :unsupported("`yield` isn't supported"), .. }]
}

test "what isn't Python is refused" {
  expect Parser.parse("def f():\n  return (") fails NotPython { line: some(2), .. }
  expect Parser.parse("def f():\n  break") fails NotPython { line: some(2), .. }
  expect Parser.parse("try: pass\nfinally:\n  try: pass\n  finally: break") fails NotPython {
    line: some(4),
    ..,
  }

  expect Parser.parse(concat(["x = '", [0xff], "'"])) fails NotPython { .. }
  expect Parser.parse(concat(["x", [0]])) fails NotPython { .. }
  expect Parser.parse("# coding: rot13\n") fails NotPython { .. }
  expect Parser.parse("x = {"-".repeat(100_000)}1") fails NotPython { .. }
}

test "deep code doesn't break the parser" {
  link = each(" + x", " and x", ".copy()", " if x else x")
  source = "def f(x): return x{link.repeat(each(90, 300))}"
  expect Parser.parse(source).functions.size == 1
}

test "nor do long chains of conditions" {
  count = each(90, 300)
  expect Parser.parse("def f(x): return [x for y in x{" if x".repeat(count)}]").functions.size == 1
  expect Parser.parse("def f(x):\n  if x: pass{"\n  elif x: pass".repeat(count)}").functions.size
    == 1
}

test "a `finally` doesn't stop the rest of a file from being read" {
  deep = each("if x: pass{"\n  elif x: pass".repeat(600)}", "x{" + x".repeat(600)}")
  expect Parser.parse("def f(x):\n  {deep}\ntry: pass\nfinally: pass").functions.size == 1
}

test "the student's code isn't run" {
  expect Parser.parse("import os\nos._exit(1)\ndef f(x=exit()): pass").functions.size == 1
}

// The parser runs before the limits on time and memory apply, so its work has to be in proportion
// to the file. It numbers each expression as it's made, and this is the number of the last.
fn expression_count(source: Str) -> Int {
  :give(expression) = first_action(source) else panic("the source has to begin with a return")
  expression.id
}

const wrappers: List<Text> = [
  "(0 < X < 9)",
  "(X < 1 < 9)",
  "(0 < 1 < X)",
  "(0 < 1 != X < 9)",
  "(0 < -X < 9)",
  "(0 < len([X]) < 9)",
  "(X in (0, 1))",
  "(X not in x)",
  "(x and X and x)",
  "(1 if X else 0)",
  "(X ** 0.5)",
  "\{X: 1}",
  "x[X:]",
  "[X for y in x]",
  "[y for y in X]",
  "\{y: 1 for y in x if X}",
  "X.copy()",
  "max(x, key=lambda y: X)",
]

test "no way of nesting code makes the tree outgrow the file" {
  (outer, inner) = (wrappers[each(0..wrappers.size)], wrappers[each(0..wrappers.size)])
  var code = "x"
  for _ in 0..6 { code = outer.replace("X", inner.replace("X", code)) }
  source = "def f(x): return {code}"
  expect expression_count(source) <= 2 * source.size
}

test "no way of nesting code breaks the parser" {
  wrapper = wrappers[each(0..wrappers.size)]
  var code = "x"
  for _ in 0..each(22, 23, 31, 32, 35, 36, 42, 43, 63, 64, 83, 84, 85, 99) {
    code = wrapper.replace("X", code)
  }

  start = each("", "if x: pass\n  el".repeat(40) + "se: ")
  parsed = Parser.parse("def f(x):\n  {start}{code}\ndef g(): pass") catch NotPython(e) {
    expect e.message == "too many nested parentheses"
    return
  }

  expect parsed.functions.size == 2
}

test "using a large constant many times doesn't make the tree outgrow the file" {
  constant = each("({"1, ".repeat(50)})", "1{" + 1".repeat(50)}", "(({"-1, ".repeat(50)}),)")
  source = "def f(): return [{"N, ".repeat(50)}]\nN = {constant}"
  expect expression_count(source) <= 2 * source.size
}

test "comprehensions that are nested 30 deep don't break the parser" {
  expect Parser.parse(
    "def f(x): return {"[".repeat(30)}x{" for y in x]".repeat(30)}"
  ).functions.size == 1
}

test "no way of nesting code in a lasting dict breaks the parser" {
  wrapper = each("\{0: X}", "[X]", "[y for y in X]")
  var code = "1"
  for _ in 0..each(23, 63, 64, 65, 99) { code = wrapper.replace("X", code) }
  source = "memo = \{0: {code}}\ndef f(table=\{0: {code}}): return memo"
  expect Parser.parse(source).dicts.size == 2
}
