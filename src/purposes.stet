// Code is followed for one of three purposes. An explanation adds up its costs. The other two are
// surveys, which don't, and so aren't stopped by a size or a loop that has no bound. Apart from the
// notes that each survey takes, every step that differs is here, so the rest needn't ask.
part of analysis

type Purpose =
  | explanation
  | reach(Reach)           // surveys.stet finds where the code can go.
  | base_cases(BaseCases)  // equations.stet finds what stops each recursion.

// Ends an explanation. A survey goes on, with whatever the caller puts in place of what's unknown.
fn Analysis.stop_explaining(self, unknown: Unknown) {
  if @purpose is :explanation { fail unknown }
}

// Adds a hidden cost. `what` says what the expression does, as in "copies a slice".
fn Analysis.charge(edit self, work: Growth, expression: Expression, what: Str) {
  if work.is_constant() { return }
  match @purpose {
    :explanation => @add_hidden_cost(work, expression, what)
    :reach(_) | :base_cases(_) => @note_work()
  }
}

fn Analysis.charge_recursive_call(edit self, call: Expression) {
  match @purpose {
    :explanation => @add_recursive_call(call)
    :reach(_) | :base_cases(_) => @note_work()
  }
}

// Returns the ways out of a loop that has settled, or none if it has to be followed again.
fn Analysis.finish_loop(
  edit self,
  header: syntax.Header,
  source: Source?,
  take trip: Trip,
  cycle: Cycle,
  mark: Mark,
) -> Flow? {
  match @purpose {
    :explanation => @add_up_loop(header, source, trip, cycle, mark)
    :reach(_) | :base_cases(_) => @survey_loop(trip, source?.count, cycle)
  }
}

// Returns the cost of a recursion that has settled, or none if it has to be followed again.
fn Analysis.finish_recursion(edit self, edit frame: Frame, each_call: Cost, mark: Mark) -> Growth? {
  match @purpose {
    :explanation => match frame.saving {
      some(saving) => @conclude_saving(edit frame, saving, each_call, mark)
      none => @conclude(edit frame, each_call, mark)
    }
    :reach(_) => Growth {}
    :base_cases(_) => {
      @note_base_cases(frame, mark)
      Growth {}
    }
  }
}

// Follows a function that has a memo. A survey counts no savings, but follows the same items as
// numbers that an explanation would.
fn Analysis.run_memo(edit self, memo: Memo) -> Path {
  match @purpose {
    :explanation => @run_with_best_bound(memo)
    :reach(_) | :base_cases(_) => {
      @edited_frame().saving = Saving { memo, items: Items { lists: @setup.learned.followed } }
      @run_frame()
    }
  }
}
