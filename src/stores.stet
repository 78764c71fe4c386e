// Checks that a function only recurses once its key is missing from a dict, and then always stores
// its answer under that key. Every way through the code is traced, whether or not it can be taken.
import ./syntax { Arguments, Expression, Function, Statement, Variable }
import ./walks

// One parameter, or a tuple of them.
pub data Key { parameters: List<Variable>, is_tuple: Bool }

pub fn key_in(expression: Expression, definition: Function) -> Key? {
  is_tuple = expression.form is :display(:tuple, _)
  parts: List<Expression> = if expression.form is :display(:tuple, items) {
    items
  } else {
    [expression]
  }

  parameters = parts
    .filter_map(part => walks.variable(part))
    .filter(variable => definition.parameters.any(parameter => parameter.variable == variable))
  if parameters.size == parts.size { Key { parameters, is_tuple } } else { none }
}

// Returns the dict and the key in a test such as `n in memo`.
pub fn lookup_in(expression: Expression) -> (Variable, Expression)? {
  :comparison(:member, key, whole) = expression.form else return none
  (try walks.variable(if whole.form is :method(dict, "keys", _) { dict } else { whole }), key)
}

// Returns the dict and the key in an entry such as `memo[n]`.
pub fn entry_in(expression: Expression) -> (Variable, Expression)? {
  match expression.form {
    :index(dict, key) => (try walks.variable(dict), key)
    :method(dict, "get" | "setdefault", Arguments { positional: [key, ..], .. }) =>
      (try walks.variable(dict), key)
    else => none
  }
}

type Lookup = unchecked | found | missed

// What has happened on one way through the code.
data Way {
  lookup: Lookup = :unchecked,
  has_recursed: Bool = false,
  is_stored: Bool = false,
  has_key: Bool = true,            // The parameters still make the key.
  holders: List<Variable> = [],    // These hold it too.
  answers: List<Expression> = [],  // These give what's stored under it.
}

// `first_stores` has the id of each target that's only assigned to once the key was missing.
pub data Verdict { flaw: Text?, first_stores: List<Int> }

type Tracer {
  function: Size,
  definition: read Function,
  dict: Variable,
  key: Key,
  loops: Int = 0,
  broke: List<Way> = [],
  continued: List<Way> = [],
  unstored_lines: List<Int> = [],
  early_call: Text? = none,
  is_first_store: Map<Int, Bool> = Map(),
}

fn merged(ways: [Way]) -> List<Way> {
  var different = List<Way>()
  for way in ways { different.push_unique(way) }
  different
}

fn Tracer.is_key(self, way: Way, expression: Expression) -> Bool {
  (way.has_key and key_in(expression, @definition) == @key)
    or (walks.variable(expression) is some(variable) and way.holders.has(variable))
}

fn Tracer.is_entry(self, way: Way, expression: Expression) -> Bool {
  entry_in(expression) is some((dict, key)) and dict == @dict and @is_key(way, key)
}

fn Tracer.is_answer(self, way: Way, expression: Expression) -> Bool {
  is_whole = not expression.text.ends_with("...")
  @is_entry(way, expression)
    or (is_whole and way.answers.any(answer => answer.text == expression.text))
}

// Whether the key's parameters are all that its value depends on, as with `min(k, n - k)`.
fn Tracer.follows_from_key(self, expression: Expression) -> Bool {
  walks.parts(expression).all(part => match part.form {
    :variable(variable) => @key.parameters.has(variable)
    :builtin("min" | "max" | "abs", _) | :integer(_) | :binary(_, _, _) | :display(:tuple, _) =>
      true
    else => false
  })
}

fn Tracer.evaluate(edit self, take ways: List<Way>, expression: Expression) -> List<Way> {
  call = walks.calls(walks.parts(expression), @function).first()?.text else return ways
  for edit way in ways {
    if way.lookup is not :missed and @early_call is none { @early_call = call }
    way.has_recursed = true
  }

  merged(ways)
}

// Returns the ways on which the condition holds, and those on which it doesn't.
fn Tracer.test(edit self, ways: [Way], condition: Expression) -> (List<Way>, List<Way>) {
  match condition.form {
    :integer(truth) => return if truth != 0 { (copy ways, []) } else { ([], copy ways) }
    :opposite(inner) => {
      (yes, no) = @test(ways, inner)
      return (no, yes)
    }
    :both(left, right) => {
      (first_yes, first_no) = @test(ways, left)
      (yes, no) = @test(first_yes, right)
      return (yes, merged(first_no + no))
    }
    :either(left, right) => {
      (first_yes, first_no) = @test(ways, left)
      (yes, no) = @test(first_no, right)
      return (merged(first_yes + yes), no)
    }
    else => {}
  }

  var yes = List<Way>(), no = List<Way>()
  for way in @evaluate(copy ways, condition) {
    is_lookup = lookup_in(condition) is some((dict, key)) and dict == @dict and @is_key(way, key)
    if is_lookup and way.lookup is :unchecked {
      yes.push(Way { ..way, lookup: :found })
      no.push(Way { ..way, lookup: :missed, is_stored: false, answers: [] })
    } else {
      yes.push(way)
      if not (is_lookup and way.lookup is :found) { no.push(way) }
    }
  }

  (yes, no)
}

// Evaluates it, and returns each way with the part of it that gives the value there.
fn Tracer.choose(edit self, ways: [Way], value: Expression) -> List<(Way, Expression)> {
  if value.form is :choice(condition, first, second) {
    (yes, no) = @test(ways, condition)
    return @choose(yes, first) + @choose(no, second)
  }

  @evaluate(ways, value).map(way => {
    stores = value.form is :method(_, "setdefault", _) and @is_entry(way, value)
    (Way { ..way, is_stored: way.is_stored or stores }, value)
  })
}

// Notes that `target` gets a new value.
fn Tracer.forget(self, edit way: Way, target: Expression, follows_from_key: Bool) {
  if @is_entry(way, target) { way.answers.clear() }
  for variable in walks.assigned(target) {
    way.holders.retain(holder => holder != variable)
    way.answers.retain(answer => not walks.variables(walks.parts(answer)).has(variable))
    if not @key.parameters.has(variable) { continue }

    // Calls with the same arguments still get the same key if they only put it in a standard form.
    if follows_from_key and way.lookup is :unchecked and @loops == 0 {
      way.holders.clear()
    } else {
      way.has_key = false
    }
  }
}

fn Tracer.assign(edit self, take way: Way, targets: [Expression], value: Expression) -> Way {
  is_key = @is_key(way, value)
  var is_answer = @is_answer(way, value)
  for target in targets {
    @forget(edit way, target, @follows_from_key(value))
    if not @is_entry(way, target) { continue }
    edit is_first = @is_first_store.get_or_insert(target.id, true)
    is_first = is_first and way.lookup is :missed
    way.is_stored = true
    way.answers.push(value)
    is_answer = true
  }

  for target in targets {
    variable = walks.variable(target) else continue
    if is_key { way.holders.push_unique(variable) }
    if is_answer { way.answers.push_unique(target) }
  }

  way
}

fn Tracer.repeat(edit self, ways: [Way], code: syntax.Loop) -> List<Way> {
  (outer_broke, outer_continued) = (replace(edit @broke, []), replace(edit @continued, []))
  var starts: List<Way> = if code.header is :for_each(_, source) {
    @evaluate(ways, source)
  } else {
    ways
  }

  var ended = List<Way>()
  @loops += 1
  loop {
    var entering = copy starts
    match code.header {
      :for_each(target, _) => {
        ended = starts
        entering = @evaluate(entering, target)
        for edit way in entering { @forget(edit way, target, follows_from_key: false) }
      }
      :while_true(condition) => (entering, ended) = @test(starts, condition)
    }

    again = @run(entering, code.body)
    count = starts.size
    starts = merged(starts + again + replace(edit @continued, []))
    if starts.size == count { break }
  }

  @loops -= 1
  broke = replace(edit @broke, outer_broke)
  @continued = outer_continued
  @run(ended, code.otherwise) + broke
}

// Returns the ways that go on to the next statement.
fn Tracer.perform(edit self, take ways: List<Way>, statement: Statement) -> List<Way> {
  match statement.action {
    :evaluate(value) => return @choose(ways, value).map(pair => pair.0)
    :assign(targets, value) => {
      var after = @choose(ways, value).map(((way, chosen)) => @assign(way, targets, chosen))
      for target in targets { after = @evaluate(after, target) }
      return after
    }
    :update(target, _, operand) => {
      var after = @evaluate(@evaluate(ways, target), operand)
      for edit way in after { @forget(edit way, target, @follows_from_key(operand)) }
      return after
    }
    :branch(condition, first, second) => {
      (yes, no) = @test(ways, condition)
      return @run(yes, first) + @run(no, second)
    }
    :repeat(code) => return @repeat(ways, code)
    :give(value) => for (way, chosen) in @choose(ways, value) {
      if way.has_recursed and not (way.is_stored and @is_answer(way, chosen)) {
        @unstored_lines.push(statement.line)
      }
    }
    :throw(arguments) => for argument in arguments { _ = @evaluate(ways, argument) }
    :break_loop => @broke.append(ways)
    :continue_loop => @continued.append(ways)
    :unsupported(_) => {}
  }

  []
}

fn Tracer.run(edit self, start: [Way], body: [Statement]) -> List<Way> {
  var ways = merged(start)
  for statement in body { ways = merged(@perform(ways, statement)) }
  ways
}

pub fn check(function: Size, definition: Function, dict: Variable, key: Key) -> Verdict {
  var tracer = Tracer { function, definition, dict, key }
  if tracer.run([Way {}], definition.body).any(way => way.has_recursed) {
    tracer.unstored_lines.push(definition.last_line)
  }

  flaw: Text? = match tracer.unstored_lines.min() {
    some(line) => "line {line} can return without storing its answer"
    none => tracer.early_call.map(call => "`{call}` can run even if `{dict.name}` has the answer")
  }

  first_stores =
    tracer.is_first_store.filter_map((id, is_first) => if is_first { id } else { none })
  Verdict { flaw, first_stores }
}
