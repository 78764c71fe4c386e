// These tests run the real main.
import system { FakeDisk, FakeEnv, FakeLog, FakeStdout }

fn files() -> FakeDisk {
  var disk = FakeDisk.new()
  disk.files["two.py"] =
    concat(["def one(n):\n\treturn n  # \u{1b}[2J\n\ndef two(n):\n  return n.size\n"])
  disk.files["broken.py"] = concat(["def one(n):\nreturn n\n"])
  disk.files["empty.py"] = []
  disk
}

with Env = FakeEnv.new(),
  Fs, Disk = files(),
  Log = FakeLog.new(),
  Stdout, Console = FakeStdout.new()

test "every function is explained, and an unknown answer sets the exit code" {
  Env.arguments = ["two.py"]
  expect main() == 1
  expect Stdout.out.starts_with("one: O(1)\n")
  expect Stdout.out.contains("""

    two: unknown
      line 5: return n.size
      There's no answer because an attribute isn't supported.

    """)
}

test "a function can be chosen by name, and its code can't control the terminal" {
  Env.arguments = ["two.py", "one"]
  expect main() == 0
  expect not Stdout.out.contains("two:") and not Stdout.out.contains("\u{1b}")
}

test "input that can't be explained is refused" {
  (arguments, message) = each(
    ("missing.py", "no such file"),
    ("broken.py", "line 2 isn't valid Python: expected an indented block"),
    ("empty.py", "the file doesn't define a function"),
    ("two.py three", "there's no function named three. The file has one, two"),
  )
  Env.arguments = arguments.words().map(word => "{word}")
  expect main() == 2 and Stdout.out == ""
  expect Log.lines.any(line => line.contains(message))
}

test "a file that isn't Python gets no answers" {
  Fs.files["colon.py"] = concat(["def broken(xs)\n    return xs\n"])
  Env.arguments = ["colon.py"]
  expect main() == 2 and Stdout.out == ""
  expect Log.lines.any(line => line.contains("line 1 isn't valid Python"))
}

test "a whole explanation" {
  Fs.files["total.py"] =
    concat(["def total(xs):\n  if not xs: return 0\n  return xs[0] + total(xs[1:])\n"])
  Env.arguments = ["total.py"]
  expect main() == 0
  expect Stdout.out == """
    total: O(n^2)
      `xs` is a list of n small items.

      line  cost
                             # It calls itself. Let T(n) be the cost of a call, where n is len(xs).
         2  O(1)             if not xs:
         2  O(1)               return 0
         3  T(n - 1) + O(n)  return xs[0] + total(xs[1:])
                               # `xs[1:]` copies every item in the slice: O(n).
                               # `total(xs[1:])` is a recursive call: T(n - 1).
                             # The lines add up to the recurrence T(n) = T(n - 1) + O(n).
                             # The calls form one chain, at most O(n) long, and their work adds up. So
                             # T(n) = O(n^2).

    {report.cost_model}
    """
}

test "a recurrence that's too steep to write down doesn't cost the other functions their answers" {
  Fs.files["steep.py"] = concat([
    """
      def plan(minute, hours):
        if minute >= 60 * hours: return 1
        return plan(minute + 1, hours) + plan(minute + 1, hours)
      def one(n): return n
      """,
  ])
  Env.arguments = ["steep.py"]
  expect main() == 1
  expect Stdout.out.starts_with("plan: unknown\n") and Stdout.out.contains("one: O(1)\n")
}

test "a bound is printed with all that it assumes" {
  Fs.files["triangle.py"] = concat(["def triangle(ch, n):\n  for i in range(n): print(ch * i)\n"])
  Env.arguments = ["triangle.py"]
  expect main() == 0
  expect Stdout.out.ends_with("""

    These are upper bounds for the worst case. They assume that numbers which steer the code are
    whole, that no two inputs share an object, and that arithmetic and hashing take one step.
    A small value that's added or multiplied is taken to be a number. If it's a string, annotate it.
    A sum or a product of a collection's items is taken to have few digits.

    """)
}

test "a helper's letter is used in its loops' costs too" {
  source = """
    def sort_from(xs, i):
        if i >= len(xs):
            return
        best = i
        for j in range(i + 1, len(xs)):
            if xs[j] < xs[best]:
                best = j
        xs[i], xs[best] = xs[best], xs[i]
        sort_from(xs, i + 1)

    def selection_sort(xs):
        sort_from(xs, 0)
    """
  Fs.files["sort.py"] = concat([source])
  Env.arguments = ["sort.py", "selection_sort"]
  expect main() == 0
  expect Stdout.out == """
    selection_sort: O(n^2)
      `xs` is a list of n small items.

      line  cost
        12  O(n^2)           sort_from(xs, 0)
                               # `sort_from(xs, 0)` runs these lines:
                                 # It calls itself. Let T(m) be the cost of a call, where m is n - i.
         2  O(1)                 if i >= len(xs):
         3  O(1)                   return
         4  O(1)                 best = i
         5  O(m)                 for j in range(i + 1, len(xs)):
                                   # Each trip takes one item from `range(i + 1, len(xs))`, so there are
                                   # O(m) trips.
         6  O(1)                   if xs[j] < xs[best]:
         7  O(1)                     best = j
                                   # The body's cost is multiplied: O(m) trips × O(1) = O(m).
         8  O(1)                 xs[i], xs[best] = xs[best], xs[i]
         9  T(m - 1) + O(1)      sort_from(xs, i + 1)
                                   # `sort_from(xs, i + 1)` is a recursive call: T(m - 1).
                                 # The lines add up to the recurrence T(m) = T(m - 1) + O(m).
                                 # The calls form one chain, at most O(m) long, and their work adds up.
                                 # So T(m) = O(m^2).
                                 # In the first call, m is O(n), so the total is O(n^2).
                               # So `sort_from(xs, 0)` costs O(n^2).

    {report.cost_model}
    """
}
