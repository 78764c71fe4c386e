import sim
import ./syntax { Parser }

test "code that would take too long to follow is unknown" {
  sim.allow_panics(2)  // The limit stops the helper thread, and the task that waits for it.
  source =
    List.filled_by(60, i => "def f{i}(): f{i + 1}(); f{i + 1}()\n").join("") + "def f60(): pass"
  expect find(Parser.parse(source), 0, time_limit: 200ms) is :unknown(Unknown { line: 1, .. })
}

test "collections that calls store in each other are followed in good time" {
  store = each("A.append(B)", "A[0] = B", "A.append((B, 1))", "A[0] = [B]")
  source = """
    def link(n, a: list, b: list):
      if n > 1: link(n - 1, a, b)
      elif n == 1: {store.replace("A", "a").replace("B", "b")}
      else: {store.replace("A", "b").replace("B", "a")}
    """
  expect find(Parser.parse(source), 0, time_limit: 5s)
    is :bounded(Explanation { bound_text: "O(n)", .. })
}
