// Proves the rule for what clashes: if two footprints don't, their code can run in either order.

part of order

// Whether the statements can run before the value instead of after it, with no difference.
pub spec fn can_overtake(statements: [Statement], value: Value, scope: Scope) -> Bool {
  every state: State { commutes(statements, value, scope, state) }
}

// Whether the states are the same, but for variables that don't outlive a throw that's under way.
pub spec fn are_alike(one: State, other: State, scope: Scope) -> Bool {
  one == other or (one.has_thrown() and one.within(scope) == other.within(scope))
}

pub spec fn commutes(statements: [Statement], value: Value, scope: Scope, state: State) -> Bool {
  early = compute(value, state)
  late = compute(value, execute(statements, state))
  are_alike(late.state, execute(statements, early.state), scope)
    and (late.value == early.value or not late.state.is_running())
}

pub spec fn commutes_with_all(
  statements: [Statement],
  values: [Value],
  scope: Scope,
  state: State,
) -> Bool {
  early = compute_all(values, state)
  late = compute_all(values, execute(statements, state))
  are_alike(late.state, execute(statements, early.state), scope)
    and (late.values == early.values or not late.state.is_running())
}

// Computing a value is a series of these. The scope says what would outlive a throw.
spec type Action = look_up(Variable) | perform(Operation, List<Datum>, Scope)

// What it does if it doesn't throw.
spec fn Action.done_to(self, state: State) -> State {
  if self is :perform(operation, operands, _) { state.record(operation, operands) } else { state }
}

spec fn Action.answer(self, state: State) -> Datum {
  match self {
    :look_up(variable) => state.value_of(variable)
    :perform(operation, operands, _) => state.result_of(operation, operands)
  }
}

// Whether it has the same answer in both states, and would leave as much to be seen if it threw.
spec fn Action.is_same_in(self, after: State, before: State) -> Bool {
  @answer(after) == @answer(before) and match self {
    :perform(operation, _, scope) if operation.effect is (:may_fail | :writes) => after
        == State { ..before, bindings: after.bindings }
      and after.bindings.within(scope, true) == before.bindings.within(scope, true)
    else => true
  }
}

spec fn Footprint.spares(self, action: Action) -> Bool {
  match action {
    :look_up(variable) =>
      not @assigns.has(variable.identity()) and not (variable.is_shared and @effect == :writes)
    :perform(operation, _, scope) => match operation.effect {
      :pure => true
      :reads => @effect != :writes and not @assigns_shared
      :may_fail => @effect is (:pure | :reads)
        and not (@assigns_shared or @may_not_finish)
        and @spares_sheltered(scope)
      :writes => @effect == :pure
        and not (@assigns_shared or @may_not_finish or @reads_shared)
        and @spares_sheltered(scope)
    }
  }
}

// No footprint is needed for this one, since only the code that declares a temporary fills it.
spec fn Action.reads_temporary(self) -> Bool {
  self is :look_up(variable) and variable.origin is :temporary(_)
}

spec fn Action.exists_by(self, id: Int) -> Bool {
  match self {
    :look_up(variable) => variable.exists_by(id)
    :perform(_, _, scope) => scope.is_declared_by(id)
  }
}

// These six say that code which spares an action can swap with it, by induction on the code.
proof fn value_passes(value: Value, footprint: Footprint, action: Action, state: State) {
  require action.reads_temporary() or (footprint.covers_operand(value) and footprint.spares(action))

  spec first = compute(value, state)
  claim compute(value, action.done_to(state))
    == Step { ..first, state: action.done_to(first.state) }
  claim action.is_same_in(first.state, state)

  if value is :apply(_, operands) { values_pass(operands, footprint, action, state) }
  if value is :negation(operand) { value_passes(operand, footprint, action, state) }
  if value is :logic(_, left, right) {
    value_passes(left, footprint, action, state)
    value_passes(right, footprint, action, compute(left, state).state)
  }

  if value is :conditional(condition, then, otherwise) {
    value_passes(condition, footprint, action, state)
    value_passes(then, footprint, action, compute(condition, state).state)
    value_passes(otherwise, footprint, action, compute(condition, state).state)
  }
}

proof fn values_pass(values: [Value], footprint: Footprint, action: Action, state: State) {
  require action.reads_temporary()
    or (footprint.spares(action) and every value in values { footprint.covers_value(value) })

  spec first = compute_all(values, state)
  claim compute_all(values, action.done_to(state))
    == Steps { ..first, state: action.done_to(first.state) }
  claim action.is_same_in(first.state, state)

  if not values.is_empty() {
    earlier = values[..values.size - 1]
    values_pass(earlier, footprint, action, state)
    value_passes(values[values.size - 1], footprint, action, compute_all(earlier, state).state)
  }
}

proof fn statements_pass(
  statements: [Statement],
  footprint: Footprint,
  id: Int,
  action: Action,
  state: State,
) {
  require are_newer_than(statements, id), action.exists_by(id)
  require action.reads_temporary()
    or (footprint.covers_overtaking(statements) and footprint.spares(action))

  spec first = execute(statements, state)
  claim execute(statements, action.done_to(state)) == action.done_to(first)
  claim action.is_same_in(first, state)

  if not statements.is_empty() {
    earlier = statements[..statements.size - 1]
    statements_pass(earlier, footprint, id, action, state)
    statement_passes(
      statements[statements.size - 1],
      footprint,
      id,
      action,
      execute(earlier, state),
    )
  }
}

proof fn statement_passes(
  statement: Statement,
  footprint: Footprint,
  id: Int,
  action: Action,
  state: State,
) {
  require statement.is_newer_than(id), action.exists_by(id)
  require action.reads_temporary()
    or ((footprint.covers_one(statement) or footprint.covers_saving(statement))
      and footprint.spares(action))

  spec first = execute_one(statement, state)
  claim execute_one(statement, action.done_to(state)) == action.done_to(first)
  claim action.is_same_in(first, state)

  if statement is (:declare(_, some(value))
      | :assign(_, value)
      | :perform(value)
      | :return_with(some(value))
      | :throw_value(value)) {
    value_passes(value, footprint, action, state)
  }

  if statement is (:declare(variable, some(value)) | :assign(variable, value))
      and action is :perform(_, _, scope) {
    step = compute(value, state)
    assignment_shows(step.state.bindings, variable.identity(), step.value, scope)
  }

  if statement is :branch(condition, then, otherwise) {
    value_passes(condition, footprint, action, state)
    statements_pass(then, footprint, id, action, compute(condition, state).state)
    statements_pass(otherwise, footprint, id, action, compute(condition, state).state)
  }

  if statement is :repeat(condition, body) {
    loop_passes(condition, body, state.world.max_passes, footprint, id, action, state)
  }

  if statement is :do_while(body, test) {
    do_while_passes(body, test, state.world.max_passes, footprint, id, action, state)
  }

  if statement is :attempt(body, handlers, cleanup) {
    statements_pass(body, footprint, id, action, state)
    tried = execute(body, state)
    if handlers.find_where(handler => tried.is_caught_by(handler.clause)) is some(at) {
      statements_pass(handlers[at].body, footprint, id, action, tried.caught(handlers[at].clause))
    }

    if cleanup is some(last) {
      statements_pass(last, footprint, id, action, execute_handlers(handlers, tried).paused())
    }
  }
}

proof fn loop_passes(
  condition: Value?,
  body: [Statement],
  passes_left: Int,
  footprint: Footprint,
  id: Int,
  action: Action,
  state: State,
) {
  require are_newer_than(body, id), action.exists_by(id)
  require action.reads_temporary()
    or (footprint.covers(body)
      and footprint.spares(action)
      and if condition is some(value) { footprint.covers_value(value) } else { true })
  claim action.answer(execute_loop(condition, body, passes_left, state)) == action.answer(state)

  if passes_left > 0 {
    if condition is some(value) { value_passes(value, footprint, action, state) }
    tested = execute_test(condition, state)
    statements_pass(body, footprint, id, action, tested)
    loop_passes(
      condition,
      body,
      passes_left - 1,
      footprint,
      id,
      action,
      execute(body, tested).resumed(),
    )
  }
}

proof fn do_while_passes(
  body: [Statement],
  test: EndTest,
  passes_left: Int,
  footprint: Footprint,
  id: Int,
  action: Action,
  state: State,
) {
  require are_newer_than(body, id), action.exists_by(id)
  require if test is :statements(last) { are_newer_than(last, id) } else { true }
  require action.reads_temporary()
    or (footprint.covers(body) and footprint.spares(action) and match test {
      :condition(value) => footprint.covers_value(value)
      :statements(last) => footprint.covers(last)
    })

  claim action.answer(execute_do_while(body, test, passes_left, state)) == action.answer(state)

  if passes_left > 0 {
    passed = execute(body, state)
    statements_pass(body, footprint, id, action, state)
    if test is :condition(value) { value_passes(value, footprint, action, passed.resumed()) }
    if test is :statements(last) { statements_pass(last, footprint, id, action, passed) }
    tested = execute_end_test(test, passed)
    do_while_passes(body, test, passes_left - 1, footprint, id, action, tested.resumed())
  }
}

// These two take the value apart into its actions.
proof fn value_waits(
  value: Value,
  own: Footprint,
  statements: [Statement],
  other: Footprint,
  id: Int,
  scope: Scope,
  state: State,
) {
  require own.covers_operand(value), other.covers_overtaking(statements), not clashes(own, other)
  require value.exists_by(id), are_newer_than(statements, id)
  require scope.is_declared_by(id), other.assigns_outliving or other.spares_sheltered(scope)
  claim commutes(statements, value, scope, state)

  if value is :variable(variable) {
    statements_pass(statements, other, id, :look_up(variable), state)
  }

  if value is :apply(operation, operands) {
    values_wait(operands, own, statements, other, id, scope, state)
    ready = compute_all(operands, state)
    statements_pass(statements, other, id, :perform(operation, ready.values, scope), ready.state)
  }

  if value is :negation(operand) {
    value_waits(operand, own, statements, other, id, scope, state)
  }

  if value is :logic(_, left, right) {
    value_waits(left, own, statements, other, id, scope, state)
    value_waits(right, own, statements, other, id, scope, compute(left, state).state)
  }

  if value is :conditional(condition, then, otherwise) {
    value_waits(condition, own, statements, other, id, scope, state)
    value_waits(then, own, statements, other, id, scope, compute(condition, state).state)
    value_waits(otherwise, own, statements, other, id, scope, compute(condition, state).state)
  }
}

proof fn values_wait(
  values: [Value],
  own: Footprint,
  statements: [Statement],
  other: Footprint,
  id: Int,
  scope: Scope,
  state: State,
) {
  require other.covers_overtaking(statements),
    not clashes(own, other),
    are_newer_than(statements, id)
  require every value in values { own.covers_value(value) and value.exists_by(id) }
  require scope.is_declared_by(id), other.assigns_outliving or other.spares_sheltered(scope)
  claim commutes_with_all(statements, values, scope, state)

  if not values.is_empty() {
    earlier = values[..values.size - 1]
    values_wait(earlier, own, statements, other, id, scope, state)
    value_waits(
      values[values.size - 1],
      own,
      statements,
      other,
      id,
      scope,
      compute_all(earlier, state).state,
    )
  }
}

// Putting a value off does no harm unless its footprint clashes with that of what overtakes it.
pub proof fn waits_unless_clashing(
  value: Value,
  own: Footprint,
  statements: [Statement],
  other: Footprint,
  id: Int,
  scope: Scope,
) {
  require own.covers_operand(value), other.covers_overtaking(statements), not clashes(own, other)
  require value.exists_by(id), are_newer_than(statements, id)
  require scope.is_declared_by(id), other.assigns_outliving or other.spares_sheltered(scope)
  claim can_overtake(statements, value, scope)

  prove every state: State { commutes(statements, value, scope, state) } by {
    value_waits(value, own, statements, other, id, scope, state)
  }
}

// Nothing that comes later disturbs a temporary.
pub proof fn temporary_waits(temporary: Variable, statements: [Statement], id: Int, scope: Scope) {
  require temporary.origin is :temporary(_), temporary.exists_by(id), are_newer_than(statements, id)
  claim can_overtake(statements, :variable(temporary), scope)

  prove every state: State { commutes(statements, :variable(temporary), scope, state) } by {
    statements_pass(statements, Footprint {}, id, :look_up(temporary), state)
  }
}
