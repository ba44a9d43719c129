// What the claims say about the form of some code: which jumps and which variables it has.

part of code

pub spec fn are_free_of_continue(statements: [Statement]) -> Bool {
  every statement in statements { statement.is_free_of_continue() }
}

pub spec fn Statement.is_free_of_continue(self) -> Bool {
  match self {
    :continue_loop => false
    :branch(_, then, otherwise) => are_free_of_continue(then) and are_free_of_continue(otherwise)
    :attempt(body, handlers, cleanup) => are_free_of_continue(body)
      and (if cleanup is some(last) { are_free_of_continue(last) } else { true })
      and every handler in handlers { are_free_of_continue(handler.body) }
    else => true
  }
}

// Whether all of its variables come from the surrounding code, so that it has no temporary.
pub spec fn Value.is_all_outside(self) -> Bool {
  match self {
    :literal(_) | :boolean(_) => true
    :variable(variable) => variable.origin == :outside
    :apply(operation, operands) => (if operation.notation.addressed() is some(variable) {
      variable.origin == :outside
    } else {
      true
    }) and every operand in operands { operand.is_all_outside() }
    :negation(operand) => operand.is_all_outside()
    :logic(_, left, right) => left.is_all_outside() and right.is_all_outside()
    :conditional(condition, then, otherwise) =>
      condition.is_all_outside() and then.is_all_outside() and otherwise.is_all_outside()
  }
}

// Whether the statements only test and perform such values.
pub spec fn adds_no_variables(statements: [Statement]) -> Bool {
  every statement in statements {
    match statement {
      :perform(value) => value.is_all_outside()
      :branch(condition, then, otherwise) =>
        condition.is_all_outside() and adds_no_variables(then) and adds_no_variables(otherwise)
      else => false
    }
  }
}

// Whether all of its variables existed by the time that this id was given out.
pub spec fn Value.exists_by(self, id: Int) -> Bool {
  match self {
    :literal(_) | :boolean(_) => true
    :variable(variable) => variable.exists_by(id)
    :apply(_, operands) => every operand in operands { operand.exists_by(id) }
    :negation(operand) => operand.exists_by(id)
    :logic(_, left, right) => left.exists_by(id) and right.exists_by(id)
    :conditional(condition, then, otherwise) =>
      condition.exists_by(id) and then.exists_by(id) and otherwise.exists_by(id)
  }
}

// Whether each variable that they declare, and each temporary that they fill, came after this id.
pub spec fn are_newer_than(statements: [Statement], id: Int) -> Bool {
  every statement in statements { statement.is_newer_than(id) }
}

pub spec fn Statement.is_newer_than(self, id: Int) -> Bool {
  match self {
    :declare(variable, _) => not variable.exists_by(id)
    :assign(variable, _) => variable.origin is not :temporary(_) or not variable.exists_by(id)
    :branch(_, then, otherwise) => are_newer_than(then, id) and are_newer_than(otherwise, id)
    :repeat(_, body) | :do_while(body, :condition(_)) => are_newer_than(body, id)
    :do_while(body, :statements(test)) => are_newer_than(body, id) and are_newer_than(test, id)
    :attempt(body, handlers, cleanup) => are_newer_than(body, id)
      and (if cleanup is some(last) { are_newer_than(last, id) } else { true })
      and every handler in handlers {
        handler.clause.is_newer_than(id) and are_newer_than(handler.body, id)
      }
    :perform(_) | :return_with(_) | :throw_value(_) | :break_loop | :continue_loop => true
  }
}

pub spec fn Clause.is_newer_than(self, id: Int) -> Bool {
  if @error is some(variable) { not variable.exists_by(id) } else { true }
}

// Whether each variable that they declare or assign to existed by this id.
pub spec fn exist_by(statements: [Statement], id: Int) -> Bool {
  every statement in statements { statement.exists_by(id) }
}

pub spec fn Statement.exists_by(self, id: Int) -> Bool {
  match self {
    :declare(variable, _) | :assign(variable, _) => variable.exists_by(id)
    :branch(_, then, otherwise) => exist_by(then, id) and exist_by(otherwise, id)
    :repeat(_, body) | :do_while(body, :condition(_)) => exist_by(body, id)
    :do_while(body, :statements(test)) => exist_by(body, id) and exist_by(test, id)
    :attempt(body, handlers, cleanup) => exist_by(body, id)
      and (if cleanup is some(last) { exist_by(last, id) } else { true })
      and every handler in handlers { handler.clause.exists_by(id) and exist_by(handler.body, id) }
    :perform(_) | :return_with(_) | :throw_value(_) | :break_loop | :continue_loop => true
  }
}

pub spec fn Clause.exists_by(self, id: Int) -> Bool {
  if @error is some(variable) { variable.exists_by(id) } else { true }
}

pub spec fn Clause.added_to(self, scope: Scope) -> Scope {
  if @error is some(variable) { scope.adding(variable.identity()) } else { scope }
}

pub spec fn Clause.is_new_to(self, scope: Scope) -> Bool {
  if @error is some(variable) { not scope.has(variable.identity()) } else { true }
}
