// A machine on which the claims run both a term and the code for it. Only proofs use it.
//
// It knows nothing about what calls and operators compute. A datum just records how it came about,
// and a World says which data are true, so a claim about every World covers any functions at all.

import ../code { Clause, Operation }
import ../scope { Scope }
import ../variable { Identity, Variable }

pub spec type Datum =
  | nothing  // From something that didn't finish.
  | constant(Text)
  | initial(Identity)
  | opposite(Datum)
  | is_of_kind(Datum, Text)

  // An operation's result. Unless it's pure, that depends on how many changes came before it.
  | computed(Operation, List<Datum>, Int)

  // What a global was given at the numbered change, and what's in one after so many side effects.
  | stored(Datum, Int)
  | found(Datum, Int)

// All that the code doesn't decide. A loop that's still going after `max_passes` is given up on.
pub spec data World { true_data: List<Datum>, max_passes: Int }

pub spec fn World.is_true(self, datum: Datum) -> Bool {
  if datum is :opposite(inner) { not @is_true(inner) } else { @true_data.has(datum) }
}

// What an observer sees: an operation that may fail or has side effects, or a global's assignment.
// A failure would only cut a run short at one of these, so it needs no case of its own.
pub spec type Event = performed(Operation, List<Datum>) | assigned(Identity, Datum)

pub spec type Status = running | broke | continued | returned(Datum?) | threw(Datum) | given_up

pub spec type Bindings = empty | bound(Identity, Datum, Bindings)

pub spec fn Bindings.get(self, variable: Identity) -> Datum {
  match self {
    :empty => :initial(variable)
    :bound(key, datum, rest) => if key == variable { datum } else { rest.get(variable) }
  }
}

pub spec fn Bindings.without(self, variable: Identity) -> Bindings {
  claim every other: Identity { other == variable or result.get(other) == @get(other) }

  :bound(key, datum, rest) = self else return self
  if key == variable { rest.without(variable) } else { :bound(key, datum, rest.without(variable)) }
}

pub spec fn Bindings.within(self, scope: Scope) -> Bindings {
  claim every variable: Identity {
    not scope.has(variable) or result.get(variable) == @get(variable)
  }

  :bound(key, datum, rest) = self else return self
  if scope.has(key) { :bound(key, datum, rest.within(scope)) } else { rest.within(scope) }
}

pub spec data State {
  world: World,
  status: Status,
  events: List<Event>,
  bindings: Bindings,

  // These count the operations with side effects, and those together with assignments to globals.
  side_effects: Int,
  changes: Int,
}

// The state after an expression, and its value.
pub spec data Step { state: State, value: Datum = :nothing }

pub spec fn Step.is_true(self) -> Bool { @state.world.is_true(@value) }

// The state after a list of expressions, and their values.
pub spec data Steps { state: State, values: List<Datum> = [] }

pub spec fn State.is_running(self) -> Bool { @status is :running }

pub spec fn State.stop(self, status: Status) -> State {
  if @is_running() { State { ..self, status } } else { self }
}

// A call can reach a global. That it can also reach a shared declaration isn't modeled.
pub spec fn is_global(variable: Variable) -> Bool {
  variable.is_shared and variable.origin == :outside
}

pub spec fn State.value_of(self, variable: Variable) -> Datum {
  datum = @bindings.get(variable.identity())
  if is_global(variable) { :found(datum, @side_effects) } else { datum }
}

pub spec fn State.assign(self, variable: Variable, value: Datum) -> State {
  key = variable.identity()
  if not @is_running() { return self }
  if not is_global(variable) {
    return State { ..self, bindings: :bound(key, value, @bindings.without(key)) }
  }

  State {
    ..self,
    events: @events + [Event.assigned(key, value)],
    bindings: :bound(key, :stored(value, @changes), @bindings.without(key)),
    changes: @changes + 1,
  }
}

pub spec fn State.result_of(self, operation: Operation, operands: [Datum]) -> Datum {
  :computed(operation, operands, if operation.effect == :pure { 0 } else { @changes })
}

pub spec fn State.perform(self, operation: Operation, operands: [Datum]) -> State {
  if not @is_running() { return self }
  events = @events + [Event.performed(operation, operands)]
  match operation.effect {
    :pure | :reads => self
    :may_fail => State { ..self, events }
    :writes => State { ..self, events, side_effects: @side_effects + 1, changes: @changes + 1 }
  }
}

// Forgets the temporaries, and any other variable that's out of scope.
pub spec fn State.within(self, scope: Scope) -> State {
  State { ..self, bindings: @bindings.within(scope) }
}

// Takes the state at the end of a loop's pass, and catches any "break" or "continue".
pub spec fn State.resumed(self) -> State {
  if @status is :broke | :continued { State { ..self, status: :running } } else { self }
}

pub spec fn State.goes_around_again(self) -> Bool { @status is :running | :continued }

pub spec fn State.is_caught_by(self, clause: Clause) -> Bool {
  :threw(error) = @status else return false
  if clause.kind is some(kind) { @world.is_true(:is_of_kind(error, kind)) } else { true }
}

// The state in which a handler starts.
pub spec fn State.caught(self, clause: Clause) -> State {
  :threw(error) = @status else return self
  resumed = State { ..self, status: :running }
  if clause.error is some(variable) { resumed.assign(variable, error) } else { resumed }
}

// The state in which a cleanup starts, with any jump put on hold.
pub spec fn State.paused(self) -> State {
  if @status is :given_up { self } else { State { ..self, status: :running } }
}

// Leaves the loop unless the step's value is true.
pub spec fn Step.or_break(self) -> State {
  if @is_true() { @state } else { @state.stop(:broke) }
}

// Drops the value of a step that didn't finish, which means nothing.
pub spec fn Step.settled(self) -> Step {
  if @state.is_running() { self } else { Step { state: @state } }
}

pub spec fn Step.within(self, scope: Scope) -> Step {
  Step { ..self, state: @state.within(scope) }.settled()
}

proof fn removing_within(bindings: Bindings, key: Identity, scope: Scope) {
  claim bindings.without(key).within(scope) == bindings.within(scope).without(key)
  claim bindings.without(key).within(scope.adding(key)) == bindings.within(scope).without(key)
  claim scope.has(key) or bindings.within(scope).without(key) == bindings.within(scope)
}

// An assignment only shows in a scope that has its variable.
pub proof fn assigning_within(state: State, variable: Variable, value: Datum, scope: Scope) {
  about state.assign(variable, value).within(scope)
  spec expected = state.within(scope).assign(variable, value)
  claim state.assign(variable, value).within(scope)
    == if scope.has(variable.identity()) { expected } else { state.within(scope) }
  claim scope.has(variable.identity())
    or not state.is_running()
    or state.assign(variable, value).within(scope.adding(variable.identity())) == expected

  removing_within(state.bindings, variable.identity(), scope)
}

pub proof fn narrowing_twice(bindings: Bindings, wider: Scope, scope: Scope) {
  about bindings.within(wider).within(scope)

  require scope.is_within(wider)

  claim bindings.within(wider).within(scope) == bindings.within(scope)
}

pub proof fn still_agree(one: Bindings, other: Bindings, wider: Scope, scope: Scope) {
  about one.within(wider), other.within(wider), one.within(scope)

  require scope.is_within(wider), one.within(wider) == other.within(wider)

  claim one.within(scope) == other.within(scope)
}
