import ./helpers { all_reports, bound, explained, whole_report }

// Between them, these suggest every kind of collection.
const collection_uses: List<Text> = [
  "return [x for x in xs if x in p]",
  "return len(p)",
  "return p[1:]",
  "return p[n, n]",
  "p[0] = n",
  "p.append(n)",
  "p.add(n)",
  "p.popleft()",
  "return p.get(n)",
  "return p.lower()",
  "return p + [n]",
  "return 'a' + p",
  "return helper(p)",
  "if n > 0: f(n - 1, xs, p[1:])",
]

const small_uses: List<Text> = [
  "pass",
  "for x in xs: print(p)",
  "return xs.count(p)",
  "if p and n > 0: f(n - 1, xs, p)",
]

// These only make sense of a string as a string, though a number could be used so too.
const string_uses: List<Text> = [
  "return p * n",
  "return n * p",
  "for x in xs: p += x",
  "for i in range(n): p = p + p",
  "if n > 0: f(n - 1, xs, xs[0] + p)",
]

fn any_of(texts: [Text]) -> Text { texts[each(0..texts.size)] }

fn any_use() -> Text { any_of(collection_uses + small_uses + string_uses) }

// Returns the report on a function that does `use`, and whose parameter is written as
// `p{declared}`.
fn answer(declared: Str, use: Str) -> Text {
  whole_report("""
    def f(n, xs, p{declared}):
      {use}
    def helper(items=()): return 0 in items
    import collections
    """)
}

test "a default that's a collection gives the same answer as that annotation" {
  (default, kind) = each(
    ("[]", "list"),
    ("[[1], 'a']", "list"),
    ("[0 for _ in range(3)]", "list"),
    ("list()", "list"),
    ("()", "tuple"),
    ("(1, 2)", "tuple"),
    ("tuple('ab')", "tuple"),
    ("\{1}", "set"),
    ("set()", "set"),
    ("set[int]()", "set"),
    ("frozenset('ab')", "set"),
    ("\{}", "dict"),
    ("dict(a=1)", "dict"),
    ("OrderedDict()", "dict"),
    ("collections.OrderedDict(a=1)", "dict"),
    ("deque()", "deque"),
    ("collections.deque([1])", "deque"),
  )
  use = any_use()
  expect answer("={default}", use) == answer(": {kind}", use)
}

test "a string default is small until it's used as a collection, and then it's a string" {
  default = each("=''", "='abc'", "=f'a'")
  if each(false, true) {
    use = any_of(collection_uses + string_uses)
    expect answer(default, use) == answer(": str", use)
  } else {
    use = any_of(small_uses)
    expect answer(default, use) == answer("", use)
  }
}

test "an annotation that names a collection comes before the default" {
  annotation = each(": list", ": set[str]", ": str")
  use = any_use()
  expect answer("{annotation} = {each("\{}", "'a'", "Counter()")}", use) == answer(annotation, use)
}

test "any other annotation leaves it to the default" {
  use = any_use()
  expect answer(": {each("object", "Iterable[int]")} = set()", use) == answer(": set", use)
}

test "any other default says nothing" {
  use = any_use()
  expect answer("={each("None", "0", "1.5", "make()", "(x for x in 'a')")}", use) == answer("", use)
}

// Each puts VALUE in place of a missing `p`.
const fallbacks: List<Text> = [
  "if p is None: p = VALUE",
  "if p == None: p = VALUE",
  "if not p: p = VALUE",
  "if p is None: q = 0; p: object = VALUE",
  "if p is None: q, p = [], VALUE",
  "if n < 0: return\n  elif p is None: q = p = VALUE",
  "p = p or VALUE",
  "q, p = 0, p or VALUE",
  "p = VALUE if p is None else p",
  "p = p if p is not None else VALUE",
]

fn fallback(value: Str) -> Text { any_of(fallbacks).replace("VALUE", value) }

test "what's put in place of a missing parameter gives the same answer as that default" {
  value = each("[]", "(1, 2)", "set()", "\{}", "collections.deque()", "''", "0", "range(3)")
  body = "{fallback(value)}\n  {any_use()}"
  expect answer("=None", body) == answer("={value}", body)
}

test "only the first such value counts, and an annotation comes before it" {
  (declared, first, plain) = each(
    ("=None", "set()", ": set"),
    ("=None", "0", ""),
    ("=None", "n or 0", ""),
    (": tuple = None", "set()", ": tuple"),
  )
  body = "{fallback(first)}\n  {fallback("\{}")}"
  expect answer(declared, body) == answer(plain, body)
}

test "it only counts if the parameter defaults to None" {
  (declared, plain) = each(("", ": object"), ("=0", ": object"), ("=()", ": tuple"))
  body = fallback("set()")
  expect answer(declared, body) == answer(plain, body)
  expect not answer(declared, body).contains("`p` is a set")
}

test "any other assignment says nothing" {
  line = each(
    "p = set(p)",
    "p = set()",
    "if p: p = set()",
    "if p is not None: p = set()",
    "if p is None: q = set()",
    "if xs is None: p = set()",
    "if p is None and n: p = set()",
    "if p is None: pass\n  else: p = set()",
    "if p is None:\n    if n: p = set()",
    "q = p or set()",
    "p = n or set()",
    "p = p and set()",
    "p = p if p is None else set()",
    "p = set() if p is not None else p",
    "p = set() if p is None else n",
    "def g(p=None): p = p or set()",
  )
  body = "{line}\n  {any_use()}"
  expect answer("=None", body) == answer("", body)
}

test "a call in place of a missing parameter means what it does inside the function" {
  expect explained("def f(p=None):\n  from collections import deque as dq\n  p = p or dq()")
    .contains("`p` is a deque")
  expect explained("def f(p=None):\n  def set(): return 0\n  p = p or set()")
    .contains("`p` is a number")
}

test "a call in a default means what it does outside the function" {
  expect explained("def f(set=set()): pass").contains("`set` is a set")
  expect explained("from collections import deque as dq\ndef f(p=dq()): pass").contains("a deque")
  expect explained("def f(p=set()): pass\ndef set(): return []").contains("`p` is a number")
  expect explained("from mine import deque\ndef f(p=deque()): pass").contains("`p` is a number")
}

test "each default goes with its own parameter" {
  expect explained("def f(a, b=[], /, c=(), *, d, e=\{}): pass").contains(
    "`b` is a list of n small items. `c` is a tuple of m small items. `e` is a dict of k entries"
  )
}

test "a helper works on what its caller passes, whatever its default is" {
  helper = "\ndef g(xs, seen={each("set()", "[]", "''")}): return [x for x in xs if x in seen]"
  expect bound("def f(xs): return g(xs, xs){helper}") == "O(n^2)"
  expect bound("def f(xs): return g(xs, set(xs)){helper}") == "O(n)"
}

test "a set that may be None isn't called a list" {
  source = "def f(xs, seen: Optional[set] = None): return [x for x in xs if x in seen]"
  expect explained(source).starts_with("f: O(n) `xs` is a list of n small items. `seen` is a set")
}

test "an annotation shows its collection however it's written" {
  (name, plain) = each(
    ("list[str]", "list[str]"),
    ("set", "set"),
    ("set | frozenset", "set"),
    ("typing.AbstractSet[str]", "set[str]"),
    ("MutableSet", "set"),
    ("OrderedDict", "dict"),
    ("MutableMapping[int, Optional[set]]", "dict[int, set]"),
  )
  written = each(
    name,
    "Optional[{name}]",
    "{name} | None",
    "None | {name}",
    "typing.Union[{name}, None]",
    "'{name} | None'",
  )
  use = any_of(collection_uses)
  expect answer(": {written} = ()", use) == answer(": {plain}", use)
}

test "an annotation that doesn't show one collection says nothing" {
  written = each("set | list", "Union[int, set]", "None", "'not Python'", "'Node'")
  use = any_use()
  expect answer(": {written}", use) == answer("", use)
}

test "a method that calls itself isn't taken for a list's method of the same name" {
  expect bound("""
    class Stairs:
      def count(self, n):
        if n <= 1: return 1
        return self.count(n - 1) + self.count(n - 2)
    """)
    == "unknown at line 4"
}

// Any of these could run another method of the class, which could cost anything.
const operator_uses: List<Text> = [
  "print(p)",
  "return p == n",
  "return -p",
  "return abs(p)",
  "return 1 if p else 0",
  "return \{p}",
  "return sorted(xs, key=lambda x: p + x)",
]

// Returns the bound of a method that does `use`, and whose own object is called `p`.
fn method_bound(use: Str) -> Text {
  bound("class C:\n  def g(p, n, xs):\n    {use}\ndef helper(items): pass\ndef f(n, xs, p): pass")
}

test "a method that works on its own object is unknown, whatever it does with it" {
  expect method_bound(any_of(collection_uses + operator_uses)) == "unknown at line 3"
}

test "a method that leaves its object alone, or just returns it, has a bound" {
  expect method_bound("xs.sort(){each("", "; return p")}") == "O(m log m)"
}

// Each item can add a key, so the sort is O(n log n) even if `counts` starts out empty.
test "a Counter isn't taken for a list" {
  expect bound("""
    def f(xs, counts: Counter):
      for x in xs: counts[x] += 1
      return sorted(counts)
    """)
    == "unknown at line 2"
}

const other_classes = """
  import numpy as np
  from queue import Queue
  from collections import Counter as Tally
  class Tree: pass
  class Deque: pass
  class Graph:
    class Edge: pass
  """

fn other_class() -> Text {
  name =
    each("Tree", "Deque", "Queue", "np.ndarray", "Tally", "typing.DefaultDict[int, int]", "bytes")
  each(name, "Optional['{name}']", "list | {name}")
}

fn with_other_classes(declared: Str, use: Str) -> Text {
  whole_report(
    "def f(n, xs, p{declared}):\n  {use}\ndef helper(items): return 0 in items\n{other_classes}"
  )
}

test "a parameter of any other class is never taken for a built-in collection" {
  expect with_other_classes(": {other_class()}{each("", " = \{}")}", any_of(collection_uses))
    .starts_with("f: unknown")
}

test "nor are items of that class" {
  holder = each("list[", "dict[int, ")
  expect with_other_classes(": {holder}{other_class()}]", "p[0].add(n)")
    .starts_with("f: unknown\n  line 2")
}

test "until then, it's a small value like any other" {
  use = any_of(small_uses)
  expect with_other_classes(": {other_class()}", use) == with_other_classes("", use)
}

// Each is a class, and a call that makes one.
fn other_class_call() -> (Text, Text) {
  each(
    ("Counter", "Counter()"),
    ("Counter", "collections.Counter('ab')"),
    ("Tally", "Tally()"),
    ("defaultdict", "defaultdict(list)"),
    ("defaultdict", "defaultdict[int, int](int)"),
    ("ChainMap", "ChainMap(\{})"),
    ("bytes", "bytes(3)"),
    ("bytearray", "bytearray()"),
    ("range", "range(9)"),
    ("Tree", "Tree()"),
    ("Deque", "Deque([])"),
    ("Graph.Edge", "Graph.Edge()"),
  )
}

test "a default that calls such a class gives the same answer as that annotation" {
  (name, call) = other_class_call()
  use = any_use()
  expect with_other_classes("{each("", ": object")} = {call}", use)
    == with_other_classes(": {name}", use).replace("the annotation of", "the default of")
}

test "a default that calls a function, or a class from elsewhere, says nothing" {
  call = each("np.zeros(3)", "Queue()", "Tree.empty()", "counter()", "helper([])")
  use = any_use()
  expect with_other_classes("={call}", use) == with_other_classes("", use)
}

test "a class or a function in the file comes before the standard one of that name" {
  source = "def f(p=NAME()): return len(p)\n"
  expect bound("{source}class NAME: pass".replace("NAME", each("list", "deque")))
    == "unknown at line 1"
  expect bound("{source}def NAME(): pass".replace("NAME", each("range", "Counter"))) == "O(1)"
}

test "a list's length isn't given the name of another parameter" {
  expect bound("def f(xs, n):\n  for i in range(n): xs[:]\n  n = len(xs)") == "O(m * n)"
}

test "a number that's an input goes by its own name in the bound" {
  name = each("n", "m", "k", "size")
  parameters =
    each("{name}, xs", "xs, {name}", "xs: {"list[".repeat(10)}int{"]".repeat(10)}, {name}")
  later = each("pass", "{name} = len(xs)", "{name} = len(xs[0])")
  text = explained("def f({parameters}):\n  for i in range({name}): len(xs)\n  {later}")
  expect text.starts_with("f: O({name})")
  expect not text.contains("of {name} ") and not text.contains("at most {name} ")
}

test "what's put into a string is a string" {
  expect explained("def f(s, old, new): return s.replace(old, new)").contains("`new` is a string")
}

test "no collection that a string is searched for, or built from, is called a list" {
  method =
    each("find", "index", "count", "startswith", "endswith", "split", "strip", "lstrip", "rstrip")
  use = each(
    "s.{method}(p)",
    "p in s",
    "s.replace(p, 'a')",
    "s.replace('a', p)",
    "s.join([p])",
    "s + p",
  )
  expect explained("def f(s: str, p): return {each("len(p), {use}", "{use}, len(p)")}")
    .contains("`p` is a string")
}

test "annotating a small string, as the closing paragraph advises, gets its copies counted" {
  (annotation, expected) = each(("", "O(n)"), (": str", "O(m * n^2)"))
  expect bound("def f(ch{annotation}, n):\n  for i in range(n): print(ch * i)") == expected
}

fn number_type() -> Text {
  name = each("int", "float", "bool", "int | float")
  each(name, "'{name}'", "Optional[{name}]")
}

test "a parameter that's annotated as a number is never taken for a collection" {
  declared = ": {number_type()}{each("", " = []", " = 'a'", " = Counter()")}"
  text = answer(declared, any_of(collection_uses))
  expect text.starts_with("f: unknown") and text.ends_with("`p` is annotated as a number.\n")
}

test "until then, it's a number, whatever its default is" {
  (annotation, use) = (number_type(), any_of(small_uses + ["return p * n", "return p + p"]))
  expect answer(": {annotation} = {each("0", "[]", "'a'")}", use) == answer("", use)
}

test "a tuple's annotation says what its items are" {
  source = """
    def backwards(parts: tuple[str, ...]):
        out = parts[0]
        for p in parts:
            out = p + out
        return out

    def find(groups: tuple[set, ...], x):
        return [x in g for g in groups]
    """
  expect all_reports(source) == """
    backwards: O(n^2 * m)
      `parts` is a tuple of n strings of at most m characters.

      line  cost
         2  O(1)             out = parts[0]
         3  O(n^2 * m)       for p in parts:
                               # Each trip takes one item from `parts`, so there are O(n) trips.
         4  O(m + len(out))    out = p + out
                                 # `p + out` copies both sides into a new string: O(m + len(out)).
                               # Σ O(m + len(out)) over the trips, where len(out) is O(n * m). That's at
                               # most O(n) trips × O(n * m) = O(n^2 * m).
         5  O(1)             return out

    find: O(n)
      `groups` is a tuple of n sets of at most m small items. `x` is a number, or another small value.

      line  cost
         8  O(n)  return [x in g for g in groups]
                    # `[x in g for g in groups]` is a loop.
                    # Each trip takes one item from `groups`, so there are O(n) trips.
                    # The body's cost is multiplied: O(n) trips × O(1) = O(n).

    """
}

// Each has a place for an annotation, and a way to get a value from there.
fn annotation_place() -> (Text, Text) {
  each(
    ("IT", "p"),
    ("Optional['IT']", "p"),
    ("list[IT]", "p[0]"),
    ("dict[int, IT]", "p[0]"),
    ("dict[IT, int]", "list(p)[0]"),
    ("deque[IT | None]", "p[0]"),
  )
}

test "a tuple of one kind says of its items what a list does, wherever it stands" {
  item = each("str", "set", "list[str]", "dict[str, set]", "float", "int", "Counter")
  written = each("tuple[X, ...]", "typing.Tuple[X]", "tuple[X, X]", "tuple[X, Optional[X], X]")
  (place, whole) = annotation_place()
  use = "return {each("{whole}[0] + {whole}[1]", "n in {whole}[0]", "{whole}[0] in range(n)")}"
  as_tuple = answer(": {place.replace("IT", written).replace("X", item)}", use)
  as_list = answer(": {place.replace("IT", "list[{item}]")}", use)
  expect as_tuple.replace("tuple", "list").words().list() == as_list.words().list()
}

test "a tuple of unlike kinds says nothing of its items" {
  items = each("str, int", "int, str", "set, list", "list[str], set[str]", "str, str, float", "()")
  (place, whole) = annotation_place()
  use = "return {each("{whole}[0] + {whole}[1]", "n in {whole}[0]")}"
  expect answer(": {place.replace("IT", "tuple[{items}]")}", use)
    == answer(": {place.replace("IT", "tuple")}", use)
}

test "a tuple of lists that hold unlike kinds is still a tuple of lists" {
  expect answer(": tuple[list[str], list[int]]", "pass") == answer(": tuple[list, ...]", "pass")
}
