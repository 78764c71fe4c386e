// Code is followed for one of two purposes. An explanation adds up its costs. A survey doesn't, and
// so isn't stopped by a size or a loop that has no bound. Apart from the notes that a survey takes,
// every step that differs is here, so the rest needn't ask.
part of analysis

// A survey's two sets of notes share nothing, and each has its own file and its own callers. One
// pass takes both, because numbers that are too large for either end the survey, and where it ends
// can decide which line is blamed.
type Purpose = explanation | survey(Reach, BaseCases)

// Follows the function as far as it can, with the inputs in `fractions` not taken to be whole.
fn survey(
  module: Module,
  function: Size,
  edit setup: Setup,
  fractions: [Input],
) -> (Reach, BaseCases) {
  until_settled(edit setup, known => {
    start =
      with_fractions(Start(known, module.functions[function], module.source(function)), fractions)
    var analysis = Analysis(module, :survey(Reach { fractions }, BaseCases {}), known, start)
    var is_complete = true
    _ = analysis.run_first(function, start) catch failure {
      if failure is StartAgain(again) { fail again }
      analysis.note_work()  // Code that can't be followed may cost anything.
      is_complete = false
    }

    :survey(reach, base_cases) = analysis.purpose else panic("its purpose never changes")
    (Reach { ..reach, is_complete, has_dead_end: analysis.has_dead_end }, base_cases)
  })
}

// Ends an explanation. A survey goes on, with whatever the caller puts in place of what's unknown.
fn Analysis.stop_explaining(self, unknown: Unknown) {
  if @purpose is :explanation { fail unknown }
}

// Adds a hidden cost. `what` says what the expression does, as in "copies a slice".
fn Analysis.charge(edit self, work: Growth, expression: Expression, what: Str) {
  if work.is_constant() { return }
  match @purpose {
    :explanation => @add_hidden_cost(work, expression, what)
    :survey(_, _) => @note_work()
  }
}

fn Analysis.charge_recursive_call(edit self, call: Expression) {
  match @purpose {
    :explanation => @add_recursive_call(call)
    :survey(_, _) => @note_work()
  }
}

// Returns the ways out of a loop that has settled, or none if it has to be followed again.
fn Analysis.finish_loop(
  edit self,
  header: syntax.Header,
  source: Source?,
  take trip: Trip,
  cycle: Cycle,
  mark: Mark,
) -> Flow? {
  match @purpose {
    :explanation => @add_up_loop(header, source, trip, cycle, mark)
    :survey(_, _) => @survey_loop(trip, source?.count, cycle)
  }
}

// Returns the cost of a recursion that has settled, or none if it has to be followed again.
fn Analysis.finish_recursion(edit self, edit frame: Frame, each_call: Cost, mark: Mark) -> Growth? {
  match @purpose {
    :explanation => match frame.saving {
      some(saving) => @conclude_saving(edit frame, saving, each_call, mark)
      none => @conclude(edit frame, each_call, mark)
    }
    :survey(_, _) => {
      @note_base_cases(frame, mark)
      Growth {}
    }
  }
}

// Follows a function that has a memo. A survey counts no savings, but follows the same items as
// numbers that an explanation would.
fn Analysis.run_memo(edit self, memo: Memo) -> Path {
  match @purpose {
    :explanation => @run_with_best_bound(memo)
    :survey(_, _) => {
      @edited_frame().saving = Saving { memo, items: Items { lists: @setup.learned.followed } }
      @run_frame()
    }
  }
}
