// A machine on which the claims run both a term and the code for it. Only proofs use it.
//
// It knows nothing about what calls and operators compute. A datum just records how it came about,
// and a World says which data are true and which calls throw, so a claim about every World covers
// any functions at all.

import ./bindings { Bindings, assignment_shows, try_keeps_all, within_one_more }
import ../code { Clause, Operation }
import ../scope { Scope }
import ../variable { Identity, Variable }

pub spec type Datum =
  | nothing  // From something that didn't finish.
  | constant(Text)
  | boolean(Bool)
  | initial(Identity)
  | opposite(Datum)
  | is_of_kind(Datum, Text)
  | error(Int)  // What the numbered event threw.

  // An operation's result. Unless it's pure, that depends on how many changes came before it.
  | computed(Operation, List<Datum>, Int)

  // What a global was given at the numbered change, and what's in one after so many side effects.
  | stored(Datum, Int)
  | found(Datum, Int)

// All that the code doesn't decide. A loop that's still going after `max_passes` is given up on.
pub spec data World { true_data: List<Datum>, failing_events: List<Int>, max_passes: Int }

pub spec fn World.is_true(self, datum: Datum) -> Bool {
  match datum {
    :boolean(is_true) => is_true
    :opposite(inner) => not @is_true(inner)
    else => @true_data.has(datum)
  }
}

// What an observer sees: an operation that may fail or has side effects, or a global's assignment.
pub spec type Event = performed(Operation, List<Datum>) | assigned(Identity, Datum)

pub spec type Status = running | broke | continued | returned(Datum?) | threw(Datum) | given_up

pub spec data State {
  world: World,
  status: Status,
  events: List<Event>,
  bindings: Bindings,

  // These count the operations with side effects, and those together with assignments to globals.
  side_effects: Int,
  changes: Int,
}

// The state after an expression, and its value.
pub spec data Step { state: State, value: Datum = :nothing }

pub spec fn Step.is_true(self) -> Bool { @state.world.is_true(@value) }

// The state after a list of expressions, and their values.
pub spec data Steps { state: State, values: List<Datum> = [] }

pub spec fn State.is_running(self) -> Bool { @status is :running }

pub spec fn State.has_thrown(self) -> Bool { @status is :threw(_) }

pub spec fn State.stop(self, status: Status) -> State {
  if @is_running() { State { ..self, status } } else { self }
}

// A call can reach a global. That it can also reach a shared declaration isn't modeled.
pub spec fn is_global(variable: Variable) -> Bool {
  variable.is_shared and variable.origin == :outside
}

pub spec fn State.value_of(self, variable: Variable) -> Datum {
  datum = @bindings.get(variable.identity())
  if is_global(variable) { :found(datum, @side_effects) } else { datum }
}

pub spec fn State.assign(self, variable: Variable, value: Datum) -> State {
  key = variable.identity()
  if not @is_running() { return self }
  if not is_global(variable) {
    return State { ..self, bindings: @bindings.assigning(key, value) }
  }

  State {
    ..self,
    events: @events + [Event.assigned(key, value)],
    bindings: @bindings.assigning(key, :stored(value, @changes)),
    changes: @changes + 1,
  }
}

pub spec fn State.result_of(self, operation: Operation, operands: [Datum]) -> Datum {
  :computed(operation, operands, if operation.effect == :pure { 0 } else { @changes })
}

// Any operation that may fail or has side effects can throw, once it has done its work.
pub spec fn State.perform(self, operation: Operation, operands: [Datum]) -> State {
  done = @record(operation, operands)
  does_throw = operation.effect is (:may_fail | :writes) and @world.failing_events.has(@events.size)
  if does_throw { done.stop(:threw(:error(@events.size))) } else { done }
}

pub spec fn State.record(self, operation: Operation, operands: [Datum]) -> State {
  if not @is_running() { return self }
  events = @events + [Event.performed(operation, operands)]
  match operation.effect {
    :pure | :reads => self
    :may_fail => State { ..self, events }
    :writes => State { ..self, events, side_effects: @side_effects + 1, changes: @changes + 1 }
  }
}

// Forgets the temporaries, and any other variable that nothing can see any more.
pub spec fn State.within(self, scope: Scope) -> State {
  State { ..self, bindings: @bindings.within(scope, @has_thrown()) }
}

// Takes the state at the end of a loop's pass, and catches any "break" or "continue".
pub spec fn State.resumed(self) -> State {
  if @status is :broke | :continued { State { ..self, status: :running } } else { self }
}

pub spec fn State.goes_around_again(self) -> Bool { @status is :running | :continued }

pub spec fn State.is_caught_by(self, clause: Clause) -> Bool {
  :threw(error) = @status else return false
  if clause.kind is some(kind) { @world.is_true(:is_of_kind(error, kind)) } else { true }
}

// The state in which a handler starts.
pub spec fn State.caught(self, clause: Clause) -> State {
  :threw(error) = @status else return self
  resumed = State { ..self, status: :running }
  if clause.error is some(variable) { resumed.assign(variable, error) } else { resumed }
}

// The state in which a cleanup starts, with any jump put on hold.
pub spec fn State.paused(self) -> State {
  if @status is :given_up { self } else { State { ..self, status: :running } }
}

// Leaves the loop unless the step's value is true.
pub spec fn Step.or_break(self) -> State {
  if @is_true() { @state } else { @state.stop(:broke) }
}

// Drops the value of a step that didn't finish, which means nothing.
pub spec fn Step.settled(self) -> Step {
  if @state.is_running() { self } else { Step { state: @state } }
}

pub spec fn Step.within(self, scope: Scope) -> Step {
  Step { ..self, state: @state.within(scope) }.settled()
}

pub proof fn narrowing(state: State, wider: Scope, scope: Scope) {
  require scope.is_within(wider)
  claim state.within(wider).within(scope) == state.within(scope)
}

// An assignment only shows in a scope that has its variable.
pub proof fn assigning_within(state: State, variable: Variable, value: Datum, scope: Scope) {
  about state.assign(variable, value).within(scope)
  spec expected = state.within(scope).assign(variable, value)
  claim state.assign(variable, value).within(scope)
    == if scope.has(variable.identity()) { expected } else { state.within(scope) }
  claim scope.has(variable.identity())
    or not state.is_running()
    or state.assign(variable, value).within(scope.adding(variable.identity())) == expected

  key = variable.identity()
  datum: Datum = if is_global(variable) { :stored(value, state.changes) } else { value }
  assignment_shows(state.bindings, key, datum, scope)
}

// A handler starts with all that was in scope where its try started, and with its error.
pub proof fn catching_within(state: State, clause: Clause, scope: Scope, inside: Scope) {
  require inside.is_try_in(scope), state.has_thrown(), clause.is_new_to(scope)
  claim state.caught(clause).within(clause.added_to(scope)) == state.within(inside).caught(clause)
  claim state.caught(clause).within(clause.added_to(inside)) == state.within(inside).caught(clause)

  try_keeps_all(state.bindings, scope, inside, false)
  if state.status is :threw(error) and clause.error is some(variable) {
    assigning_within(state.paused(), variable, error, scope)
    assigning_within(state.paused(), variable, error, inside)
  }
}

// So does a cleanup, however the rest of the try ended.
pub proof fn pausing_within(state: State, scope: Scope, inside: Scope) {
  require inside.is_try_in(scope)
  claim state.paused().within(scope) == state.within(inside).paused()
}
