// What the emitted code does on the machine. Only proofs use this.

import ../code { Statement, Value }
import ./machine { State, Step, Steps, World }

pub spec fn compute(value: Value, world: World, state: State) -> Step {
  claim result.state.status == state.status

  if not state.is_running() { return Step { state } }
  match value {
    :literal(text) => Step { state, value: :constant(text) }
    :variable(variable) => Step { state, value: state.value_of(variable) }
    :apply(operation, operands) => {
      ready = compute_all(operands, world, state)
      Step {
        state: ready.state.perform(operation, ready.values),
        value: ready.state.result_of(operation, ready.values),
      }
    }
    :negation(operand) => {
      inner = compute(operand, world, state)
      Step { state: inner.state, value: :opposite(inner.value) }
    }
    :logic(connective, left, right) => {
      first = compute(left, world, state)
      is_settled = world.is_true(first.value) == (connective == :either)
      if is_settled { first } else { compute(right, world, first.state) }
    }
    :conditional(condition, then, otherwise) => {
      test = compute(condition, world, state)
      if world.is_true(test.value) {
        compute(then, world, test.state)
      } else {
        compute(otherwise, world, test.state)
      }
    }
  }
}

pub spec fn compute_all(values: [Value], world: World, state: State) -> Steps {
  claim result.state.status == state.status and (state.is_running() or result.state == state)

  if values.is_empty() { return Steps { state } }
  earlier = compute_all(values[..values.size - 1], world, state)
  last = compute(values[values.size - 1], world, earlier.state)
  Steps { state: last.state, values: earlier.values + [last.value] }
}

pub spec fn execute(statements: [Statement], world: World, state: State) -> State {
  claim state.is_running() or result == state

  if statements.is_empty() { return state }
  earlier = execute(statements[..statements.size - 1], world, state)
  execute_one(statements[statements.size - 1], world, earlier)
}

pub spec fn execute_one(statement: Statement, world: World, state: State) -> State {
  if not state.is_running() { return state }
  match statement {
    :declare(_, none) => state
    :declare(variable, some(value)) | :assign(variable, value) => {
      step = compute(value, world, state)
      step.state.assign(variable, step.value)
    }
    :perform(value) => compute(value, world, state).state
    :branch(condition, then, otherwise) => {
      test = compute(condition, world, state)
      if world.is_true(test.value) {
        execute(then, world, test.state)
      } else {
        execute(otherwise, world, test.state)
      }
    }
    :repeat(condition, body) => execute_loop(condition, body, world.max_passes, world, state)
    :return_with(some(value)) => {
      step = compute(value, world, state)
      step.state.stop(:returned(step.value))
    }
    :return_with(none) => state.stop(:returned(none))
    :break_loop => state.stop(:broke)
    :continue_loop => state.stop(:continued)
  }
}

pub spec fn execute_loop(
  condition: Value?,
  body: [Statement],
  passes_left: Int,
  world: World,
  state: State,
) -> State {
  if passes_left <= 0 { return state.stop(:given_up) }
  passed = execute(body, world, execute_test(condition, world, state))
  if not passed.goes_around_again() { return passed.resumed() }
  execute_loop(condition, body, passes_left - 1, world, passed.resumed())
}

pub spec fn execute_test(condition: Value?, world: World, state: State) -> State {
  if condition is some(value) { compute(value, world, state).or_break(world) } else { state }
}
