// The last step of evaluating a term, which is left open until it's known where the value goes.
// That lets a branch return or assign its value directly, with no temporary in between.

part proofs/attempts, proofs/delivery, proofs/ids

import ./code { Connective, Handler, Statement, Value, are_newer_than, exist_by, truth_test }
import ./meaning/bindings { narrowing_twice, within_one_more }
import ./meaning/machine { State, Step, assigning_within, catching_within, pausing_within }
import ./meaning/of_code {
  always_stops, compute, execute, execute_cleanup, execute_handlers, execute_one, leave_alone,
  only_need, run_in_turn,
}
import ./scope { Scope }
import ./variable { Identity, Variable }

pub type Outcome =
  | value(Value)
  | choice(Choice)
  | shortcut(Shortcut)
  | attempt(Attempt)
  | jumped  // The statements before it always jump, so there's no value.

pub data Plan { setup: List<Statement>, outcome: Outcome }

pub fn Plan.is_expression(self) -> Bool { @setup.is_empty() and @outcome is :value(_) }

pub fn Plan.into_expression(take self) -> Value {
  require @is_expression()

  :value(value) = take @outcome else panic("the plan is an expression")
  value
}

// A conditional that can't be written as an expression. The temporary is only used if it has to be.
pub data Choice { condition: Value, then: Plan, otherwise: Plan, temporary: Variable }

// The same for an "and" or an "or".
pub data Shortcut {
  connective: Connective,
  left: Outcome,
  right: Plan,
  temporary: Variable,

  // If it ends a block, it can use variables that are out of scope where its value goes.
  scope: ProofOnly<Scope>,
}

// The same for a try.
pub data Attempt {
  body: Plan,
  handlers: List<Handler<Plan>>,
  cleanup: List<Statement>?,
  temporary: Variable,

  // These are the scopes where it starts, and in its body.
  scope: ProofOnly<Scope>,
  inside: ProofOnly<Scope>,
}

pub type Destination =
  | returned
  | thrown
  | assigned(Variable)
  | declared(Variable)

  // A variable that was just declared. Nothing can read it yet, so it may hold a partial result.
  | filled(Variable)

fn Destination.new_variable(self, type_name: Text?) -> Variable? {
  (:declared(variable) | :filled(variable)) = self else return none
  if variable.type_name == type_name { variable } else { none }
}

// Adds statements that send the value to its destination.
// allow(may-not-terminate): each part is passed on at most twice, for a new destination.
pub fn Outcome.deliver(take self, destination: Destination, edit out: List<Statement>) {
  claim @keeps_ids(destination, old out, out)
  claim @is_delivered(destination, old out, out)

  match take self {
    :value(value) => out.push(match destination {
      :returned => :return_with(value)
      :thrown => :throw_value(value)
      :assigned(variable) | :filled(variable) => :assign(variable, value)
      :declared(variable) => :declare(variable, value)
    })
    :choice(choice) => choice.deliver(destination, edit out)
    :shortcut(shortcut) => shortcut.deliver(destination, edit out)
    :attempt(attempt) => attempt.deliver(destination, edit out)
    :jumped => {}
  }
}

fn Choice.deliver(take self, destination: Destination, edit out: List<Statement>) {
  claim Outcome.choice(self).keeps_ids(destination, old out, out)
  claim Outcome.choice(self).is_delivered(destination, old out, out)

  if destination is :declared(variable) {
    out.push(:declare(variable, none))
    return @deliver(:filled(variable), edit out)
  }

  Choice { condition, then, otherwise, .. } = take self
  out.push(:branch(condition, then.delivered(destination), otherwise.delivered(destination)))
}

fn Shortcut.deliver(take self, destination: Destination, edit out: List<Statement>) {
  claim Outcome.shortcut(self).keeps_ids(destination, old out, out)
  claim Outcome.shortcut(self).is_delivered(destination, old out, out)

  // The right side may read a variable that's being assigned, so that can't hold the left's value.
  // Nor can one of another type, since in C it's the boolean type that turns 5 into 1.
  holder = destination.new_variable(@temporary.type_name) else {
    value = Outcome.shortcut(self).into_value(edit out)
    return Outcome.value(value).deliver(destination, edit out)
  }

  Shortcut { connective, left, right, .. } = take self
  left.deliver(destination, edit out)
  test = truth_test(:variable(holder), connective.continues_on())
  spec tested = holder
  rest = right.delivered(:filled(holder))
  proof holder_can_be_tested(old self, destination, tested, old out, out, rest)
  out.push(:branch(test, rest, []))
}

fn Attempt.deliver(take self, destination: Destination, edit out: List<Statement>) {
  claim Outcome.attempt(self).keeps_ids(destination, old out, out)
  claim Outcome.attempt(self).is_delivered(destination, old out, out)

  // The try would catch a throw from inside it, and its cleanup could see or undo an assignment.
  if destination is :thrown or (destination is :assigned(_) and @cleanup is not none) {
    value = Outcome.attempt(self).into_value(edit out)
    return Outcome.value(value).deliver(destination, edit out)
  }

  if destination is :declared(variable) {
    out.push(:declare(variable, none))
    return @deliver(:filled(variable), edit out)
  }

  Attempt { body, handlers, cleanup, .. } = take self
  var delivered = List<Handler<List<Statement>>>()
  for at, handler in take handlers {
    invariant are_delivered((old self).handlers[..at], destination, delivered)

    delivered.push(Handler {
      clause: handler.clause,
      body: (take handler.body).delivered(destination),
    })
  }

  tried = body.delivered(destination)
  proof parts_deliver(old self, destination, out, tried, delivered)
  out.push(:attempt(tried, delivered, cleanup))
}

fn Plan.delivered(take self, destination: Destination) -> List<Statement> {
  claim @outcome.keeps_ids(destination, @setup, result)
  claim @outcome.is_delivered(destination, @setup, result)

  var statements = take @setup
  (take @outcome).deliver(destination, edit statements)
  statements
}

// Returns the value as an expression, by way of a temporary if it isn't one already.
pub fn Outcome.into_value(take self, edit out: List<Statement>) -> Value {
  claim if old self is :value(value) { identical(out, old out) and result == value }
  claim every id: Int {
    if @is_newer_than(id) and are_newer_than(old out, id) { are_newer_than(out, id) }
  }

  claim every id: Int {
    if @exists_by(id) {
      result.exists_by(id) and (exist_by(out, id) or not exist_by(old out, id))
    }
  }

  claim @is_reduced_to(result, old out, out)

  match take self {
    :value(value) => value
    other => {
      spec temporary = other.temporary()

      // Building both from one local copy would take more stack at every level of a tree.
      held = Value.variable(other.temporary())
      destination = Destination.declared(other.temporary())
      other.deliver(destination, edit out)
      proof temporary_holds_it(old self, temporary, old out, out)
      held
    }
  }
}

fn Outcome.temporary(self) -> read Variable {
  match self {
    :choice(choice) => choice.temporary
    :shortcut(shortcut) => shortcut.temporary
    :attempt(attempt) => attempt.temporary
    :value(_) => panic("a value needs no temporary")
    :jumped => panic("a term that always jumps is never asked for its value")
  }
}

// Adds statements that run the body if the value's truth is as wanted.
pub fn Outcome.guard(
  take self,
  wanted: Bool,
  take body: List<Statement>,
  edit out: List<Statement>,
) {
  claim if old self is :value(value) {
    out == old out + [:branch(truth_test(value, wanted), body, [])]
  }

  claim every id: Int {
    if @is_newer_than(id) and are_newer_than(body, id) and are_newer_than(old out, id) {
      are_newer_than(out, id)
    }
  }

  claim every id: Int {
    if @exists_by(id) and exist_by(body, id) and exist_by(old out, id) { exist_by(out, id) }
  }

  claim @guards(wanted, body, old out, out)

  match take self {
    // Both sides have to pass, so one test can go inside the other.
    :shortcut(Shortcut { connective, left, right, scope, .. })
        if connective.continues_on() == wanted => {
      spec second_test = right
      var inner = take right.setup
      (take right.outcome).guard(wanted, body, edit inner)
      proof guarded_body_only_needs(second_test, scope, wanted, old body, inner)
      left.guard(wanted, inner, edit out)
    }
    :jumped => {}
    other => out.push(:branch(truth_test(other.into_value(edit out), wanted), body, []))
  }
}

// Adds statements that leave the loop unless the value is true. Returns false if they always jump.
pub fn Outcome.break_unless(take self, edit out: List<Statement>) -> Bool {
  claim every id: Int {
    if @is_newer_than(id) and are_newer_than(old out, id) { are_newer_than(out, id) }
  }

  claim every id: Int {
    if @exists_by(id) and exist_by(old out, id) { exist_by(out, id) }
  }

  claim @breaks_if_false(old out, out)
  claim every scope: Scope {
    if @can_follow(old out, scope) { result or always_stops(out) }
  }

  match take self {
    :shortcut(Shortcut { connective: :both, left, right, .. }) => {
      if not left.break_unless(edit out) { return false }
      spec middle = out
      out.append(take right.setup)
      may_pass = (take right.outcome).break_unless(edit out)
      proof either_side_can_break(old self, old out, middle, out)
      may_pass
    }
    :jumped => false
    other => {
      other.guard(false, [:break_loop], edit out)
      true
    }
  }
}

// Returns statements that carry out the plan, and leave the loop unless its value is true.
pub fn Plan.into_test(take self) -> List<Statement> {
  claim every id: Int { not @is_newer_than(id) or are_newer_than(result, id) }
  claim every id: Int { not @exists_by(id) or exist_by(result, id) }
  claim @outcome.breaks_if_false(@setup, result)

  var statements = take @setup
  _ = (take @outcome).break_unless(edit statements)
  statements
}
