// Statements in sequence, assignments and branches.
part of analysis

type Exit = next | broke | continued | returned | raised

// The ways out of a piece of code, each with its cost from the start of that code.
data Flow { exits: Map<Exit, Path> = Map() }

fn Flow.total(self) -> Cost {
  var total = Cost {}
  for _, path in @exits { total = total.either(path.cost) }
  total
}

// A path that can't go on has still cost something, so it's kept as one that raised an exception.
fn Analysis.add_exit(edit self, edit flow: Flow, exit: Exit, take path: Path) {
  way: Exit = if path.state.is_reachable() { exit } else { :raised }
  if way is :raised { path.state = state.unreachable() }
  if flow.exits.swap_remove(way) is some(earlier) { path = @join(earlier, path) }
  flow.exits[way] = path
}

// Adds the exits of `later`, which starts once `spent` has been spent.
fn Analysis.add_exits(edit self, edit flow: Flow, spent: Cost, later: Flow) {
  for exit, path in later.exits {
    @add_exit(edit flow, exit, Path { state: path.state, cost: spent.then(path.cost) })
  }
}

fn Analysis.leave_by(edit self, exit: Exit) -> Flow {
  var flow = Flow {}
  @add_exit(edit flow, exit, @path())
  flow
}

fn is_plain_exit(statement: Statement) -> Bool {
  statement.action is :throw(_)
    or (statement.action is :give(value)
      and value.form is :integer(_) | :other_constant | :variable(_))
}

fn Analysis.run_block(edit self, body: [Statement], take start: State) -> Flow {
  var flow = Flow {}
  @add_exit(edit flow, :next, Path { state: start, cost: Cost {} })
  for statement in body {
    Path { state, cost } = flow.exits.swap_remove(:next) else {
      @remark_dead("`{statement.code}`", is_harmless: is_plain_exit(statement))
      break
    }

    later = @run_statement(statement, state)
    @add_exits(edit flow, cost, later)
  }

  flow
}

// Runs a statement, and adds its line to the explanation.
fn Analysis.run_statement(edit self, statement: Statement, take start: State) -> Flow {
  max_depth 300

  line = statement.line
  (outer_line, depth, row) = (@line, @depth, @steps.size)
  if not @is_quiet {
    @steps.push(Step { depth, content: :line(line, "", "") })
    @line = line
    @depth += 1
  }

  @state = start
  @cost = Cost {}
  flow = @inside(statement.id, analysis => analysis.perform_or_stop(statement))
  @line = outer_line
  @depth = depth
  if not @is_quiet {
    @steps[row].content = :line(line, statement.code, @cost_text(flow.total()))
  }

  flow
}

// A statement answers for any limit that's reached while it's followed.
fn Analysis.perform_or_stop(edit self, statement: Statement) -> Flow {
  @perform(statement) catch failure {
    match failure {
      Unreached(_) => {
        @remark("This line never finishes, so what follows it doesn't run.")
        @leave_by(:raised)
      }
      linear.TooLarge(_) => fail too_large(statement.line)
      growth.TooSteep(_) => fail too_steep(statement.line)
      TooDeep(_) => fail too_deep(statement.line)
      else => fail failure
    }
  }
}

fn Analysis.perform(edit self, statement: Statement) -> Flow {
  if not @visit() { return @leave_by(:next) }
  match statement.action {
    :evaluate(expression) => _ = @evaluate(expression)
    :assign(targets, expression) => {
      @assign_all(targets, List.filled(targets.size, @evaluate(expression)))
      @pivots.remember(targets, expression)
    }
    :update(target, operator, operand) => @update(target, operator, operand)
    :branch(condition, yes, no) => return @branch(condition, yes, no)
    :repeat(code) => return @repeat(code)
    :give(expression) => {
      value = @evaluate(expression)
      var path = @path(), flow = Flow {}
      @give(edit path.state, value)
      @add_exit(edit flow, :returned, path)
      return flow
    }
    :throw(arguments) => {
      _ = @evaluate_all(arguments)
      return @leave_by(:raised)
    }
    :break_loop => return @leave_by(:broke)
    :continue_loop => return @leave_by(:continued)
    :unsupported(reason) => fail Unknown { line: statement.line, reason }
  }

  @leave_by(:next)
}

fn Analysis.run_side(edit self, edit flow: Flow, body: [Statement], start: Path) -> Cost {
  side = @run_block(body, start.state)
  @add_exits(edit flow, start.cost, side)
  side.total()
}

fn Analysis.branch(edit self, condition: Expression, yes: [Statement], no: [Statement]) -> Flow {
  before = copy @state
  fork = @test(condition)
  var flow = Flow {}, pivots = copy @pivots
  yes_cost = @run_side(edit flow, yes, fork.yes)
  @pivots.keep_shared(pivots)
  pivots = @pivots
  if not no.is_empty() { @remark("Otherwise:") }
  no_cost = @run_side(edit flow, no, fork.no)
  @pivots.keep_shared(pivots)
  if not no.is_empty() and (yes_cost != Cost {} or no_cost != Cost {}) {
    sides = "{@cost_text(yes_cost)} and {@cost_text(no_cost)}"
    @remark("Only one side runs, so the branch takes the costlier of {sides}.")
  }

  // If the branch changed nothing, there's no need to remember which side ran.
  if flow.exits.size == 1
      and edit flow.exits.get(:next) is some(after)
      and after.state.variables == before.variables {
    after.state.facts = before.facts
  }

  flow
}
