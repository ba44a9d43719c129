// Proves that each layout of a do-while does what it should, if its body and its test do.

part of lower

spec fn is_do_while(term: Term, body: Term, condition: Term) -> Bool {
  term.shape is :do_while(own_body, own_condition)
    and identical(own_body, body)
    and identical(own_condition, condition)
}

// Whether the statements run the body, and leave the same things in scope.
spec fn Lowerer.runs_body(self, body: Term, statements: [Statement]) -> Bool {
  every state: State {
    execute(statements, state).within(body.start.scope) == @meaning(body, state).state
  }
}

// Whether the statements evaluate the condition, and leave the loop unless it's true.
spec fn Lowerer.tests(self, condition: Term, statements: [Statement]) -> Bool {
  every state: State {
    execute(statements, state).within(condition.start.scope)
      == @meaning(condition, state).or_break()
  }
}

proof fn plan_tests(lowerer: Lowerer, condition: Term, plan: Plan, test: [Statement]) {
  require condition.shape is not :declare(_, _)
  require lowerer.yields(condition, plan.outcome, [], plan.setup)
  require plan.outcome.breaks_if_false(plan.setup, test)
  claim lowerer.tests(condition, test)

  // The plan gives the condition's value, and the test breaks if that's false.
  scope = condition.start.scope
  prove every state: State {
    execute(test, state).within(scope) == lowerer.meaning(condition, state).or_break()
  }
}

// Whether each pass that goes on reaches the test, which then settles whether there's another.
spec fn Lowerer.suits_end(self, condition: Term, body: [Statement], test: EndTest) -> Bool {
  every state: State {
    passed = execute(body, state)
    tested = execute_end_test(test, passed)
    if state.is_running() and passed.goes_around_again() {
      tested.status is not :continued
        and tested.within(condition.start.scope) == @meaning(condition, passed.resumed()).or_break()
    }
  }
}

proof fn same_passes_same_do_while(
  lowerer: Lowerer,
  body: Term,
  condition: Term,
  statements: [Statement],
  test: EndTest,
  passes_left: Int,
  state: State,
) {
  require body.start.scope == condition.start.scope, state.is_running()
  require lowerer.runs_body(body, statements), lowerer.suits_end(condition, statements, test)

  spec scope = condition.start.scope
  claim execute_do_while(statements, test, passes_left, state).within(scope)
    == evaluate_do_while(body, condition, passes_left, lowerer.target.unit, state.within(scope))

  passed = execute(statements, state)
  tested = execute_end_test(test, passed)
  if passes_left > 1 and passed.goes_around_again() and tested.is_running() {
    same_passes_same_do_while(lowerer, body, condition, statements, test, passes_left - 1, tested)
  }
}

// A "continue" in the body goes to the condition, and computing that can't end in another.
proof fn condition_suits_end(lowerer: Lowerer, condition: Term, body: [Statement], value: Value) {
  require lowerer.computes(condition, value, [], [])
  claim lowerer.suits_end(condition, body, :condition(value))

  prove every state: State {
    state.status is :continued or compute(value, state).state.status is not :continued
  } by {
    value_never_continues(value, state)
  }
}

proof fn ends_with_test(
  lowerer: Lowerer,
  term: Term,
  body: Term,
  condition: Term,
  statements: List<Statement>,
  test: EndTest,
  before: [Statement],
) {
  require is_do_while(term, body, condition), lowerer.runs_body(body, statements)
  require match test {
    :condition(value) => lowerer.computes(condition, value, [], [])
    :statements(last) => are_free_of_continue(statements)
      and (body.always_jumps or (are_free_of_continue(last) and lowerer.tests(condition, last)))
  }

  spec statement = Statement.do_while(statements, test)
  claim lowerer.runs(term, before, before + [statement])

  // Each of the three cases has its own reason.
  prove lowerer.suits_end(condition, statements, test) by {
    if test is :condition(value) { condition_suits_end(lowerer, condition, statements, value) }
    if test is :statements(last) {
      cannot_continue(statements)
      if body.always_jumps {
        // No pass reaches the test.
        prove every state: State { not execute(statements, state).is_running() }
      } else {
        // Nor can the test send the loop back to its body.
        cannot_continue(last)
      }
    }
  }

  prove every state: State {
    execute_one(statement, state).within(term.start.scope) == lowerer.meaning(term, state).state
  } by {
    // Both sides are loops with the same number of passes left.
    if state.is_running() {
      (passes, start) = (state.world.max_passes, state.within(term.start.scope))
      prove execute_one(statement, state) == execute_do_while(statements, test, passes, state)
      prove lowerer.meaning(term, state).state
        == evaluate_do_while(body, condition, passes, lowerer.target.unit, start)
      same_passes_same_do_while(lowerer, body, condition, statements, test, passes, state)
    }
  }
}

spec fn is_set(flag: Variable, state: State) -> Bool { state.world.is_true(state.value_of(flag)) }

// Whether a loop's pass runs the test unless the flag is set, clears the flag, and runs the body.
spec fn makes_flagged_pass(
  flag: Variable,
  test: [Statement],
  body: [Statement],
  own_test: Value?,
  statements: [Statement],
) -> Bool {
  every state: State {
    execute(statements, execute_test(own_test, state)) == flagged_pass(flag, test, body, state)
  }
}

spec fn flagged_pass(flag: Variable, test: [Statement], body: [Statement], state: State) -> State {
  tested = if is_set(flag, state) { state } else { execute(test, state) }
  execute(body, tested.assign(flag, :boolean(false)))
}

// Whether the loop has a flag that the tree can't see, and that only the loop's own lines change.
spec fn Lowerer.is_flagged_loop(
  self,
  body: Term,
  condition: Term,
  flag: Variable,
  test: [Statement],
  statements: [Statement],
) -> Bool {
  body.start.scope == condition.start.scope
    and flag.origin is :temporary(_)
    and not body.start.scope.has(flag.identity())
    and @runs_body(body, statements)
    and @tests(condition, test)
    and leave_alone(statements, flag.identity())
    and leave_alone(test, flag.identity())
}

// Once the flag is clear it stays so, and the loop is the one that tests first.
proof fn later_passes_test(
  lowerer: Lowerer,
  body: Term,
  condition: Term,
  flag: Variable,
  test: [Statement],
  statements: [Statement],
  own_test: Value?,
  own_body: [Statement],
  passes_left: Int,
  state: State,
) {
  require lowerer.is_flagged_loop(body, condition, flag, test, statements)
  require makes_flagged_pass(flag, test, statements, own_test, own_body), not is_set(flag, state)

  spec scope = condition.start.scope
  claim execute_loop(own_test, own_body, passes_left, state).within(scope)
    == evaluate_loop(condition, body, passes_left, lowerer.target.unit, state.within(scope))

  if passes_left > 0 {
    assigning_within(execute(test, state), flag, :boolean(false), scope)
    passed = execute(own_body, execute_test(own_test, state))
    prove passed == flagged_pass(flag, test, statements, state)
    prove not is_set(flag, passed)
    later_passes_test(
      lowerer,
      body,
      condition,
      flag,
      test,
      statements,
      own_test,
      own_body,
      passes_left - 1,
      passed.resumed(),
    )
  }
}

proof fn first_pass_skips_test(
  lowerer: Lowerer,
  body: Term,
  condition: Term,
  flag: Variable,
  test: [Statement],
  statements: [Statement],
  own_test: Value?,
  own_body: [Statement],
  passes_left: Int,
  state: State,
) {
  require lowerer.is_flagged_loop(body, condition, flag, test, statements), state.is_running()
  require makes_flagged_pass(flag, test, statements, own_test, own_body), is_set(flag, state)

  spec scope = condition.start.scope
  claim execute_loop(own_test, own_body, passes_left, state).within(scope)
    == evaluate_do_while(body, condition, passes_left, lowerer.target.unit, state.within(scope))

  passed = execute(own_body, execute_test(own_test, state))
  prove passed == flagged_pass(flag, test, statements, state)
  prove passed.within(scope) == lowerer.meaning(body, state).state
  later_passes_test(
    lowerer,
    body,
    condition,
    flag,
    test,
    statements,
    own_test,
    own_body,
    passes_left - 1,
    passed.resumed(),
  )
}

proof fn flag_skips_one_test(
  lowerer: Lowerer,
  term: Term,
  body: Term,
  condition: Term,
  flag: Variable,
  test: [Statement],
  statements: [Statement],
  flagged: Statement,
  before: [Statement],
) {
  require is_do_while(term, body, condition), flag.origin == :temporary(term.id)
  require lowerer.runs_body(body, statements), lowerer.tests(condition, test)
  require exist_by(statements, term.id - 1), exist_by(test, term.id - 1)
  require flagged is :repeat(own_test, own_body)
    and makes_flagged_pass(flag, test, statements, own_test, own_body)

  spec declaration = Statement.declare(flag, Value.boolean(true))
  claim lowerer.runs(term, before, before + [declaration] + [flagged])

  later_ones_are_left_alone(statements, term.id - 1)
  later_ones_are_left_alone(test, term.id - 1)
  prove lowerer.is_flagged_loop(body, condition, flag, test, statements)
  scope = term.start.scope
  prove every state: State {
    execute_one(flagged, execute_one(declaration, state)).within(scope)
      == lowerer.meaning(term, state).state
  } by {
    if state.is_running() and flagged is :repeat(own_test, own_body) {
      start = state.assign(flag, :boolean(true))
      first_pass_skips_test(
        lowerer, body, condition, flag, test, statements, own_test, own_body,
        state.world.max_passes, start,
      )
    }
  }
}
