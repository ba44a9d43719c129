// What it means for a footprint to leave nothing out.

part of order

pub spec fn Footprint.covers_value(self, value: Value) -> Bool {
  match value {
    :literal(_) | :boolean(_) => true
    :variable(variable) =>
      @reads.has(variable.identity()) and (@reads_shared or not variable.is_shared)
    :apply(operation, operands) => @covers_work(operation)
      and (if operation.notation is :address(address) {
        @reads.has(address.value.variable.identity())
      } else {
        true
      })
      and every operand in operands { @covers_value(operand) }
    :negation(operand) => @covers_value(operand)
    :logic(_, left, right) => @covers_value(left) and @covers_value(right)
    :conditional(condition, then, otherwise) =>
      @covers_value(condition) and @covers_value(then) and @covers_value(otherwise)
  }
}

spec fn Footprint.covers_work(self, operation: Operation) -> Bool {
  @effect.is_at_least(operation.effect) and (@reads_shared or not operation.reads_shared)
}

// A whole operand that's just an address doesn't read its variable, since nothing is given it yet.
pub spec fn Footprint.covers_operand(self, value: Value) -> Bool {
  if value is :apply(operation, []) and operation.notation is :address(_) {
    @covers_work(operation)
  } else {
    @covers_value(value)
  }
}

pub spec fn Footprint.covers(self, statements: [Statement]) -> Bool {
  every statement in statements { @covers_one(statement) }
}

spec fn Footprint.covers_one(self, statement: Statement) -> Bool {
  match statement {
    :declare(_, none) => true
    :declare(_, some(value)) | :perform(value) => @covers_value(value)
    :assign(variable, value) => @covers_value(value)
      and @assigns.has(variable.identity())
      and (@assigns_shared or not variable.is_shared)
    :branch(condition, then, otherwise) =>
      @covers_value(condition) and @covers(then) and @covers(otherwise)
    :repeat(some(condition), body) | :do_while(body, :condition(condition)) =>
      @may_not_finish and @covers_value(condition) and @covers(body)
    :repeat(none, body) => @may_not_finish and @covers(body)
    :do_while(body, :statements(test)) => @may_not_finish and @covers(body) and @covers(test)
    :return_with(some(value)) | :throw_value(value) => @may_not_finish and @covers_value(value)
    :attempt(body, handlers, cleanup) => @covers(body)
      and (if cleanup is some(last) { @covers(last) } else { true })
      and every handler in handlers { @covers(handler.body) }
    :return_with(none) | :break_loop | :continue_loop => @may_not_finish
  }
}

// What overtakes a value is a later operand's setup, or else the declaration that saves it.
pub spec fn Footprint.covers_overtaking(self, statements: [Statement]) -> Bool {
  every statement in statements { @covers_one(statement) or @covers_saving(statement) }
}

spec fn Footprint.covers_saving(self, statement: Statement) -> Bool {
  statement is :declare(_, some(operand)) and @covers_operand(operand)
}

pub spec fn Footprint.includes(self, other: Footprint) -> Bool {
  @effect.is_at_least(other.effect)
    and @reads.has_all(other.reads)
    and @assigns.has_all(other.assigns)
    and (@reads_shared or not other.reads_shared)
    and (@assigns_shared or not other.assigns_shared)
    and (@may_not_finish or not other.may_not_finish)
}

// Whether it assigns to nothing that would outlive a throw from this scope.
pub spec fn Footprint.spares_sheltered(self, scope: Scope) -> Bool {
  every variable in @assigns { not scope.shelters(variable) }
}
