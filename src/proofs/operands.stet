// Proves that operands keep their order when their setup is lifted ahead of them.

part of lower

spec fn Operand.has_ids_of(self, term: Term) -> Bool {
  every id: Int {
    (id < term.id or (@value.exists_by(id) and exist_by(@setup, id)))
      and (id > term.start.last_id or are_newer_than(@setup, id))
  }
}

// Whether each operand that isn't saved can wait for everything that will run ahead of it.
spec fn saves_enough(operands: [Operand], is_saved: [Bool], scope: Scope) -> Bool {
  is_saved.size == operands.size and every later in 0..operands.size {
    every at in 0..later {
      is_saved[at] or operands[later].leaves_alone(operands[at].value, is_saved[later], scope)
    }
  }
}

spec fn Operand.leaves_alone(self, earlier: Value, is_saved: Bool, scope: Scope) -> Bool {
  every id: Int {
    if earlier.exists_by(id) and scope.is_declared_by(id) and are_newer_than(@setup, id) {
      can_overtake(@setup, earlier, scope) and every temporary: Variable {
        if is_saved and not temporary.exists_by(id) {
          can_overtake([:declare(temporary, @value)], earlier, scope)
        }
      }
    }
  }
}

proof fn undisturbed_can_wait(
  early: Operand,
  own: OperandFootprint,
  later: Operand,
  other: OperandFootprint,
  is_saved: Bool,
  scope: Scope,
) {
  require own.value.covers_operand(early.value),
    other.setup.covers(later.setup),
    not is_saved or other.value.covers_operand(later.value),
    not is_disturbed(own.value, other, is_saved)
  require other.setup.assigns_outliving or other.setup.spares_sheltered(scope),
    other.value.spares_sheltered(scope)
  claim later.leaves_alone(early.value, is_saved, scope)

  prove every id: Int {
    if early.value.exists_by(id) and scope.is_declared_by(id) and are_newer_than(later.setup, id) {
      can_overtake(later.setup, early.value, scope)
    }
  } by {
    waits_unless_clashing(early.value, own.value, later.setup, other.setup, id, scope)
  }

  prove every id: Int {
    every temporary: Variable {
      if is_saved
          and early.value.exists_by(id)
          and scope.is_declared_by(id)
          and not temporary.exists_by(id) {
        can_overtake([:declare(temporary, later.value)], early.value, scope)
      }
    }
  } by {
    waits_unless_clashing(
      early.value,
      own.value,
      [:declare(temporary, later.value)],
      other.value,
      id,
      scope,
    )
  }
}

// Whether the added statements, and then the values, do what the terms do and give their values.
spec fn Lowerer.computes_all(
  self,
  terms: [Term],
  scope: Scope,
  values: [Value],
  before: [Statement],
  after: [Statement],
) -> Bool {
  every state: State {
    actual = compute_all(values, execute(after, state))
    expected = evaluate_all(terms, @target.unit, execute(before, state).within(scope))
    actual.state.within(scope) == expected.state
      and (actual.values == expected.values or not actual.state.is_running())
  }
}

spec fn can_be_operands(terms: [Term], scope: Scope) -> Bool {
  every at, term in terms {
    term.start.scope == scope
      and term.shape is not :declare(_, _)
      and every earlier in 0..at { terms[earlier].id <= term.start.last_id }
  }
}

spec fn Operand.saved_in(self, temporary: Variable) -> [Statement] {
  @setup + [Statement.declare(temporary, @value)]
}

// Whether each value stands for its operand, as the operand's own value or a temporary.
spec fn stand_for(values: [Value], operands: [Operand], is_saved: [Bool]) -> Bool {
  values.size <= operands.size == is_saved.size and every at, value in values {
    if is_saved[at] {
      value is :variable(variable) and variable.origin is :temporary(_)
    } else {
      value == operands[at].value
    }
  }
}

proof fn overtakes_all(statements: [Statement], values: [Value], scope: Scope, state: State) {
  require every value in values { can_overtake(statements, value, scope) }
  claim commutes_with_all(statements, values, scope, state)

  if not values.is_empty() {
    earlier = values[..values.size - 1]
    overtakes_all(statements, earlier, scope, state)
  }
}

proof fn both_overtake(first: [Statement], second: [Statement], value: Value, scope: Scope) {
  require can_overtake(first, value, scope), can_overtake(second, value, scope)
  claim can_overtake(first + second, value, scope)

  run_in_turn(first, second)
}

proof fn saving_keeps_the_value(
  lowerer: Lowerer,
  term: Term,
  operand: Operand,
  temporary: Variable,
) {
  require lowerer.computes(term, operand.value, [], operand.setup),
    temporary.origin is :temporary(_)
  claim lowerer.computes(term, :variable(temporary), [], operand.saved_in(temporary))
}

// An earlier value can wait for the operand's setup, and for its own value too if that's saved.
proof fn earlier_value_waits(
  earlier: Value,
  operand: Operand,
  is_saved: Bool,
  temporary: Variable,
  id: Int,
  scope: Scope,
) {
  require scope.is_declared_by(id)
  require earlier.exists_by(id), are_newer_than(operand.setup, id), not temporary.exists_by(id)
  require operand.leaves_alone(earlier, is_saved, scope)
    or (earlier is :variable(variable) and variable.origin is :temporary(_))
  claim can_overtake(
    if is_saved { operand.saved_in(temporary) } else { operand.setup },
    earlier,
    scope,
  )

  if earlier is :variable(variable) and variable.origin is :temporary(_) {
    // A value that was saved needs no footprint.
    temporary_waits(variable, operand.setup, id, scope)

    // That's still so if this operand is saved too.
    temporary_waits(variable, operand.saved_in(temporary), id, scope)
  } else {
    if is_saved {
      both_overtake(operand.setup, [:declare(temporary, operand.value)], earlier, scope)
    }
  }
}

proof fn computes_one_more(
  lowerer: Lowerer,
  terms: [Term],
  scope: Scope,
  values: [Value],
  before: [Statement],
  after: [Statement],
  setup: [Statement],
  value: Value,
) {
  spec at = values.size

  require at < terms.size, terms[at].start.scope == scope
  require lowerer.computes_all(terms[..at], scope, values, before, after)
  require lowerer.computes(terms[at], value, [], setup)
  require every earlier in values { can_overtake(setup, earlier, scope) }

  claim lowerer.computes_all(terms[..=at], scope, values + [value], before, after + setup)

  run_in_turn(after, setup)
  prove every state: State { commutes_with_all(setup, values, scope, state) } by {
    overtakes_all(setup, values, scope, state)
  }
}

spec fn have_ids_of(values: [Value], terms: [Term]) -> Bool {
  values.size == terms.size and every at, value in values {
    every id: Int { id < terms[at].id or value.exists_by(id) }
  }
}

spec fn Lowerer.are_operands_for(self, terms: [Term], operands: [Operand]) -> Bool {
  operands.size == terms.size and every at, operand in operands {
    operand.has_ids_of(terms[at]) and @computes(terms[at], operand.value, [], operand.setup)
  }
}

// One pass of the loop in `lift`.
proof fn lifts_one_more(
  lowerer: Lowerer,
  terms: [Term],
  operands: [Operand],
  is_saved: [Bool],
  scope: Scope,
  values: [Value],
  before: [Statement],
  after: [Statement],
) {
  spec at = values.size

  require at < terms.size, can_be_operands(terms, scope), lowerer.are_operands_for(terms, operands)
  require saves_enough(operands, is_saved, scope),
    stand_for(values, operands, is_saved),
    have_ids_of(values, terms[..at])
  require lowerer.computes_all(terms[..at], scope, values, before, after)

  spec temporary = lowerer.temporary(terms[at])
  spec setup = if is_saved[at] { operands[at].saved_in(temporary) } else { operands[at].setup }
  spec value = if is_saved[at] { Value.variable(temporary) } else { operands[at].value }
  claim lowerer.computes_all(terms[..=at], scope, values + [value], before, after + setup)

  prove every earlier in 0..at { can_overtake(setup, values[earlier], scope) } by {
    earlier_value_waits(
      values[earlier],
      operands[at],
      is_saved[at],
      temporary,
      terms[at].start.last_id,
      scope,
    )
  }

  saving_keeps_the_value(lowerer, terms[at], operands[at], temporary)
  computes_one_more(lowerer, terms, scope, values, before, after, setup, value)
}
