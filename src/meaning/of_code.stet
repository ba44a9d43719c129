// What the emitted code does on the machine. Only proofs use this.

import ../code { EndTest, Handler, Statement, Value, are_free_of_continue, exist_by }
import ../scope { Scope }
import ../variable { Identity, Variable }
import ./machine { State, Step, Steps }

pub spec fn compute(value: Value, state: State) -> Step {
  claim result.state.world == state.world and result.state.bindings == state.bindings
  claim state.is_running() or result.state == state

  if not state.is_running() { return Step { state } }
  match value {
    :literal(text) => Step { state, value: :constant(text) }
    :boolean(is_true) => Step { state, value: :boolean(is_true) }
    :variable(variable) => Step { state, value: state.value_of(variable) }
    :apply(operation, operands) => {
      ready = compute_all(operands, state)
      Step {
        state: ready.state.perform(operation, ready.values),
        value: ready.state.result_of(operation, ready.values),
      }
    }
    :negation(operand) => {
      inner = compute(operand, state)
      Step { state: inner.state, value: :opposite(inner.value) }
    }
    :logic(connective, left, right) => {
      first = compute(left, state)
      is_settled = first.is_true() == (connective == :either)
      if is_settled { first } else { compute(right, first.state) }
    }
    :conditional(condition, then, otherwise) => {
      test = compute(condition, state)
      if test.is_true() { compute(then, test.state) } else { compute(otherwise, test.state) }
    }
  }
}

pub spec fn compute_all(values: [Value], state: State) -> Steps {
  claim result.state.world == state.world and result.state.bindings == state.bindings
  claim state.is_running() or result.state == state

  if values.is_empty() { return Steps { state } }
  earlier = compute_all(values[..values.size - 1], state)
  last = compute(values[values.size - 1], earlier.state)
  Steps { state: last.state, values: earlier.values + [last.value] }
}

pub spec fn execute(statements: [Statement], state: State) -> State {
  claim state.is_running() or result == state
  claim result.world == state.world

  if statements.is_empty() { return state }
  earlier = execute(statements[..statements.size - 1], state)
  execute_one(statements[statements.size - 1], earlier)
}

pub spec fn execute_one(statement: Statement, state: State) -> State {
  claim result.world == state.world

  if not state.is_running() { return state }
  match statement {
    :declare(_, none) => state
    :declare(variable, some(value)) | :assign(variable, value) => {
      step = compute(value, state)
      step.state.assign(variable, step.value)
    }
    :perform(value) => compute(value, state).state
    :branch(condition, then, otherwise) => {
      test = compute(condition, state)
      if test.is_true() { execute(then, test.state) } else { execute(otherwise, test.state) }
    }
    :repeat(condition, body) => execute_loop(condition, body, state.world.max_passes, state)
    :do_while(body, test) => execute_do_while(body, test, state.world.max_passes, state)
    :return_with(some(value)) => {
      step = compute(value, state)
      step.state.stop(:returned(step.value))
    }
    :return_with(none) => state.stop(:returned(none))
    :throw_value(value) => {
      step = compute(value, state)
      step.state.stop(:threw(step.value))
    }
    :attempt(body, handlers, cleanup) =>
      execute_cleanup(cleanup, execute_handlers(handlers, execute(body, state)))
    :break_loop => state.stop(:broke)
    :continue_loop => state.stop(:continued)
  }
}

pub spec fn execute_loop(
  condition: Value?,
  body: [Statement],
  passes_left: Int,
  state: State,
) -> State {
  claim result.world == state.world

  if passes_left <= 0 { return state.stop(:given_up) }
  passed = execute(body, execute_test(condition, state))
  if not passed.goes_around_again() { return passed.resumed() }
  execute_loop(condition, body, passes_left - 1, passed.resumed())
}

// Like any loop, it's given up on as soon as its last pass has run the body.
pub spec fn execute_do_while(
  body: [Statement],
  test: EndTest,
  passes_left: Int,
  state: State,
) -> State {
  claim result.world == state.world

  if passes_left <= 0 { return state.stop(:given_up) }
  passed = execute(body, state)
  if not passed.goes_around_again() { return passed.resumed() }
  if passes_left == 1 { return passed.resumed().stop(:given_up) }
  tested = execute_end_test(test, passed)
  if not tested.goes_around_again() { return tested.resumed() }
  execute_do_while(body, test, passes_left - 1, tested.resumed())
}

pub spec fn execute_end_test(test: EndTest, passed: State) -> State {
  match test {
    :condition(value) => compute(value, passed.resumed()).or_break()
    :statements(statements) => execute(statements, passed)
  }
}

// Runs the first handler that matches what was thrown, if there is one.
pub spec fn execute_handlers(handlers: [Handler<List<Statement>>], state: State) -> State {
  claim result.world == state.world

  at = handlers.find_where(handler => state.is_caught_by(handler.clause)) else return state
  execute(handlers[at].body, state.caught(handlers[at].clause))
}

pub spec fn execute_cleanup(cleanup: List<Statement>?, state: State) -> State {
  claim result.world == state.world

  if cleanup is some(last) { execute(last, state.paused()).stop(state.status) } else { state }
}

pub spec fn execute_test(condition: Value?, state: State) -> State {
  if condition is some(value) { compute(value, state).or_break() } else { state }
}

pub spec fn always_stops(statements: [Statement]) -> Bool {
  every state: State { not execute(statements, state).is_running() }
}

pub spec fn never_continue(statements: [Statement]) -> Bool {
  every state: State {
    state.status is :continued or execute(statements, state).status is not :continued
  }
}

// Whether what they do, as seen from a narrower scope, depends on no variable outside the wider
// one.
pub spec fn only_need(statements: [Statement], scope: Scope, seen: Scope) -> Bool {
  seen.is_within(scope) and every one: State {
    every other: State {
      if one.within(scope) == other.within(scope) {
        execute(statements, one).within(seen) == execute(statements, other).within(seen)
      }
    }
  }
}

pub spec fn leave_alone(statements: [Statement], variable: Identity) -> Bool {
  every state: State {
    execute(statements, state).bindings.get(variable) == state.bindings.get(variable)
  }
}

spec fn holds_the_same(variable: Variable, after: State, before: State) -> Bool {
  after.bindings.get(variable.identity()) == before.bindings.get(variable.identity())
}

pub proof fn later_ones_are_left_alone(statements: [Statement], id: Int) {
  require exist_by(statements, id)
  claim every later: Variable {
    later.exists_by(id) or leave_alone(statements, later.identity())
  }

  prove every later: Variable {
    every state: State {
      if not later.exists_by(id) { holds_the_same(later, execute(statements, state), state) }
    }
  } by {
    statements_spare(statements, id, later, state)
  }
}

proof fn statements_spare(statements: [Statement], id: Int, later: Variable, state: State) {
  require exist_by(statements, id), not later.exists_by(id)
  claim holds_the_same(later, execute(statements, state), state)

  if not statements.is_empty() {
    earlier = statements[..statements.size - 1]
    statements_spare(earlier, id, later, state)
    statement_spares(statements[statements.size - 1], id, later, execute(earlier, state))
  }
}

proof fn statement_spares(statement: Statement, id: Int, later: Variable, state: State) {
  require statement.exists_by(id), not later.exists_by(id)
  claim holds_the_same(later, execute_one(statement, state), state)

  if statement is :branch(condition, then, otherwise) {
    statements_spare(then, id, later, compute(condition, state).state)
    statements_spare(otherwise, id, later, compute(condition, state).state)
  }

  if statement is :repeat(condition, body) {
    loop_spares(condition, body, state.world.max_passes, id, later, state)
  }

  if statement is :do_while(body, test) {
    do_while_spares(body, test, state.world.max_passes, id, later, state)
  }

  if statement is :attempt(body, handlers, cleanup) {
    statements_spare(body, id, later, state)
    tried = execute(body, state)
    if handlers.find_where(handler => tried.is_caught_by(handler.clause)) is some(at) {
      statements_spare(handlers[at].body, id, later, tried.caught(handlers[at].clause))
    }

    if cleanup is some(last) {
      statements_spare(last, id, later, execute_handlers(handlers, tried).paused())
    }
  }
}

proof fn loop_spares(
  condition: Value?,
  body: [Statement],
  passes_left: Int,
  id: Int,
  later: Variable,
  state: State,
) {
  require exist_by(body, id), not later.exists_by(id)
  claim holds_the_same(later, execute_loop(condition, body, passes_left, state), state)

  if passes_left > 0 {
    tested = execute_test(condition, state)
    statements_spare(body, id, later, tested)
    loop_spares(condition, body, passes_left - 1, id, later, execute(body, tested).resumed())
  }
}

proof fn do_while_spares(
  body: [Statement],
  test: EndTest,
  passes_left: Int,
  id: Int,
  later: Variable,
  state: State,
) {
  require exist_by(body, id), not later.exists_by(id)
  require if test is :statements(last) { exist_by(last, id) } else { true }
  claim holds_the_same(later, execute_do_while(body, test, passes_left, state), state)

  if passes_left > 0 {
    passed = execute(body, state)
    statements_spare(body, id, later, state)
    if test is :statements(last) { statements_spare(last, id, later, passed) }
    do_while_spares(
      body,
      test,
      passes_left - 1,
      id,
      later,
      execute_end_test(test, passed).resumed(),
    )
  }
}

pub proof fn run_in_turn(first: [Statement], second: [Statement]) {
  claim every state: State {
    execute(first + second, state) == execute(second, execute(first, state))
  }
}

// The rest say that code only ends in a "continue" if it has one that's outside its own loops.
pub proof fn cannot_continue(statements: [Statement]) {
  require are_free_of_continue(statements)
  claim never_continue(statements)

  prove every state: State {
    state.status is :continued or execute(statements, state).status is not :continued
  } by {
    statements_never_continue(statements, state)
  }
}

proof fn statements_never_continue(statements: [Statement], state: State) {
  require are_free_of_continue(statements)
  claim state.status is :continued or execute(statements, state).status is not :continued

  if not statements.is_empty() {
    earlier = statements[..statements.size - 1]
    statements_never_continue(earlier, state)
    statement_never_continues(statements[statements.size - 1], execute(earlier, state))
  }
}

proof fn statement_never_continues(statement: Statement, state: State) {
  require statement.is_free_of_continue()
  claim state.status is :continued or execute_one(statement, state).status is not :continued

  if statement is (:declare(_, some(value))
      | :assign(_, value)
      | :perform(value)
      | :branch(value, _, _)
      | :return_with(some(value))
      | :throw_value(value)) {
    value_never_continues(value, state)
  }

  // Either branch may run.
  if statement is :branch(condition, then, otherwise) {
    statements_never_continue(then, compute(condition, state).state)
    statements_never_continue(otherwise, compute(condition, state).state)
  }

  if statement is :repeat(condition, body) {
    loop_never_continues(condition, body, state.world.max_passes, state)
  }

  if statement is :do_while(body, test) {
    do_while_never_continues(body, test, state.world.max_passes, state)
  }

  // Unlike an inner loop, a try passes on a "continue" from any of its parts.
  if statement is :attempt(body, handlers, cleanup) {
    statements_never_continue(body, state)
    tried = execute(body, state)
    if handlers.find_where(handler => tried.is_caught_by(handler.clause)) is some(at) {
      statements_never_continue(handlers[at].body, tried.caught(handlers[at].clause))
    }

    if cleanup is some(last) {
      statements_never_continue(last, execute_handlers(handlers, tried).paused())
    }
  }
}

proof fn loop_never_continues(
  condition: Value?,
  body: [Statement],
  passes_left: Int,
  state: State,
) {
  claim state.status is :continued
    or execute_loop(condition, body, passes_left, state).status is not :continued

  if passes_left > 0 {
    passed = execute(body, execute_test(condition, state))
    loop_never_continues(condition, body, passes_left - 1, passed.resumed())
  }
}

proof fn do_while_never_continues(
  body: [Statement],
  test: EndTest,
  passes_left: Int,
  state: State,
) {
  claim state.status is :continued
    or execute_do_while(body, test, passes_left, state).status is not :continued

  if passes_left > 0 {
    tested = execute_end_test(test, execute(body, state))
    do_while_never_continues(body, test, passes_left - 1, tested.resumed())
  }
}

pub proof fn value_never_continues(value: Value, state: State) {
  claim state.status is :continued or compute(value, state).state.status is not :continued

  if value is :apply(_, operands) { values_never_continue(operands, state) }
  if value is :negation(operand) { value_never_continues(operand, state) }
  if value is :logic(_, left, right) {
    value_never_continues(left, state)
    value_never_continues(right, compute(left, state).state)
  }

  if value is :conditional(condition, then, otherwise) {
    value_never_continues(condition, state)
    value_never_continues(then, compute(condition, state).state)
    value_never_continues(otherwise, compute(condition, state).state)
  }
}

proof fn values_never_continue(values: [Value], state: State) {
  claim state.status is :continued or compute_all(values, state).state.status is not :continued

  if not values.is_empty() {
    earlier = values[..values.size - 1]
    values_never_continue(earlier, state)
    value_never_continues(values[values.size - 1], compute_all(earlier, state).state)
  }
}
