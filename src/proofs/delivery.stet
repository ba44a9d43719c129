// What an outcome means, and what it is for statements to carry one out.

part of outcome

pub spec fn Outcome.finish(self, state: State) -> Step {
  claim state.is_running() or result.state == state

  match self {
    :value(value) => compute(value, state)
    :choice(choice) => {
      test = compute(choice.condition, state)
      if test.is_true() {
        choice.then.finish(test.state)
      } else {
        choice.otherwise.finish(test.state)
      }
    }
    :shortcut(shortcut) => {
      first = shortcut.left.finish(state)
      is_settled = first.is_true() == (shortcut.connective == :either)
      if is_settled { first } else { shortcut.right.finish(first.state) }
    }
    :attempt(attempt) => {
      if not state.is_running() { return Step { state } }
      handled = finish_handlers(attempt.handlers, attempt.body.finish(state))
      Step { ..handled, state: execute_cleanup(attempt.cleanup, handled.state) }
    }
    :jumped => Step { state }
  }
}

pub spec fn Plan.finish(self, state: State) -> Step {
  claim state.is_running() or result.state == state

  @outcome.finish(execute(@setup, state))
}

pub spec fn finish_handlers(handlers: [Handler<Plan>], tried: Step) -> Step {
  at = handlers.find_where(handler => tried.state.is_caught_by(handler.clause)) else return tried
  handlers[at].body.finish(tried.state.caught(handlers[at].clause))
}

// Whether its parts only say that they've jumped if they have, and the right side of each shortcut
// would take no notice of a new variable that holds the left's value.
pub spec fn Outcome.is_sound(self, scope: Scope) -> Bool {
  match self {
    :value(_) | :jumped => true
    :choice(choice) => choice.temporary.origin is :temporary(_)
      and not scope.has(choice.temporary.identity())
      and @ignores(choice.temporary.identity())
      and choice.then.is_sound(scope)
      and choice.otherwise.is_sound(scope)
    :shortcut(shortcut) => shortcut.temporary.origin is :temporary(id)
      and shortcut.scope.is_declared_by(id)
      and scope.is_within(shortcut.scope)
      and not scope.has(shortcut.temporary.identity())
      and @ignores(shortcut.temporary.identity())
      and shortcut.left is not :jumped
      and shortcut.left.is_sound(shortcut.scope)
      and shortcut.right.is_sound(shortcut.scope)
      and shortcut.right.only_needs(shortcut.scope)
    :attempt(attempt) => attempt.temporary.origin is :temporary(_)
      and @ignores(attempt.temporary.identity())
      and scope.is_within(attempt.scope)
      and attempt.is_sound()
  }
}

pub spec fn Plan.is_sound(self, scope: Scope) -> Bool {
  @outcome.is_sound(scope) and (@outcome is not :jumped or always_stops(@setup))
}

pub spec fn Outcome.can_follow(self, setup: [Statement], scope: Scope) -> Bool {
  @is_sound(scope) and (self is not :jumped or always_stops(setup))
}

pub spec fn Plan.only_needs(self, scope: Scope) -> Bool {
  every one: State {
    every other: State {
      if one.within(scope) == other.within(scope) {
        @finish(one).within(scope) == @finish(other).within(scope)
      }
    }
  }
}

// Whether the variable is out of scope in all of its shortcuts and tries, and no cleanup changes
// it.
pub spec fn Outcome.ignores(self, variable: Identity) -> Bool {
  match self {
    :value(_) | :jumped => true
    :choice(choice) =>
      choice.then.outcome.ignores(variable) and choice.otherwise.outcome.ignores(variable)
    :shortcut(shortcut) => not shortcut.scope.has(variable)
      and shortcut.left.ignores(variable)
      and shortcut.right.outcome.ignores(variable)
    :attempt(attempt) => not attempt.scope.has(variable)
      and attempt.body.outcome.ignores(variable)
      and (if attempt.cleanup is some(last) { leave_alone(last, variable) } else { true })
      and every handler in attempt.handlers {
        not handler.clause.added_to(attempt.scope).has(variable)
          and handler.body.outcome.ignores(variable)
      }
  }
}

spec fn Destination.suits(self, outcome: Outcome, scope: Scope) -> Bool {
  match self {
    :returned | :thrown => true
    :assigned(variable) => scope.has(variable.identity())
    :declared(variable) | :filled(variable) =>
      not scope.has(variable.identity()) and outcome.ignores(variable.identity())
  }
}

// Whether the state is what comes of taking the step, and sending its value here.
spec fn Destination.has_received(self, step: Step, state: State, scope: Scope) -> Bool {
  match self {
    :returned => state.within(scope) == step.state.stop(:returned(step.value))
    :thrown => state.within(scope) == step.state.stop(:threw(step.value)).within(scope)
    :assigned(variable) => state.within(scope) == step.state.assign(variable, step.value)
    :declared(variable) | :filled(variable) => Step {
      state,
      value: state.value_of(variable),
    }.within(scope) == step
      and (not state.is_running()
        or state.within(scope.adding(variable.identity()))
          == step.state.assign(variable, step.value))
  }
}

// Each of the rest is about the statements that were added to `before` to make `after`.
pub spec fn Outcome.is_delivered(
  self,
  destination: Destination,
  before: [Statement],
  after: [Statement],
) -> Bool {
  every scope: Scope { @is_delivered_in(scope, destination, before, after) }
}

spec fn Outcome.is_delivered_in(
  self,
  scope: Scope,
  destination: Destination,
  before: [Statement],
  after: [Statement],
) -> Bool {
  every state: State {
    if @can_follow(before, scope) and destination.suits(self, scope) {
      step = @finish(execute(before, state))
      destination.has_received(step.within(scope), execute(after, state), scope)
    }
  }
}

pub spec fn Outcome.is_reduced_to(
  self,
  value: Value,
  before: [Statement],
  after: [Statement],
) -> Bool {
  every scope: Scope {
    every state: State {
      if @is_sound(scope) {
        step = @finish(execute(before, state))
        compute(value, execute(after, state)).within(scope) == step.within(scope)
      }
    }
  }
}

pub spec fn Outcome.guards(
  self,
  wanted: Bool,
  body: [Statement],
  before: [Statement],
  after: [Statement],
) -> Bool {
  every scope: Scope {
    every seen: Scope {
      every state: State {
        if @can_follow(before, scope) and only_need(body, scope, seen) {
          test = @finish(execute(before, state))
          expected = if test.is_true() == wanted { execute(body, test.state) } else { test.state }
          execute(after, state).within(seen) == expected.within(seen)
        }
      }
    }
  }
}

pub spec fn Outcome.breaks_if_false(self, before: [Statement], after: [Statement]) -> Bool {
  every scope: Scope {
    every state: State {
      if @can_follow(before, scope) {
        test = @finish(execute(before, state))
        execute(after, state).within(scope) == test.or_break().within(scope)
      }
    }
  }
}

proof fn guarded_body_only_needs(
  test: Plan,
  scope: Scope,
  wanted: Bool,
  body: [Statement],
  guarded: [Statement],
) {
  require test.outcome.guards(wanted, body, test.setup, guarded)
  claim every outer: Scope {
    every seen: Scope {
      if test.is_sound(scope)
          and test.only_needs(scope)
          and outer.is_within(scope)
          and only_need(body, outer, seen) {
        only_need(body, scope, seen) and only_need(guarded, scope, seen)
      }
    }
  }
}

proof fn received_in_outer_scope(
  destination: Destination,
  step: Step,
  state: State,
  inner: Scope,
  scope: Scope,
) {
  require scope.is_within(inner), destination.has_received(step.within(inner), state, inner)
  require destination.suits(:jumped, scope), destination.suits(:jumped, inner)
  claim destination.has_received(step.within(scope), state, scope)

  narrowing_twice(state.bindings, inner, state.has_thrown(), scope, state.has_thrown())
  narrowing_twice(
    step.state.bindings,
    inner,
    step.state.has_thrown(),
    scope,
    step.state.has_thrown(),
  )
  if destination is (:assigned(variable) | :declared(variable) | :filled(variable)) {
    narrowing_twice(
      state.bindings,
      inner.adding(variable.identity()),
      false,
      scope.adding(variable.identity()),
      false,
    )
    assigning_within(step.state.within(inner), variable, step.value, scope)
  }
}

proof fn delivered_in_any_scope(
  outcome: Outcome,
  own_scope: Scope,
  destination: Destination,
  before: [Statement],
  after: [Statement],
) {
  require (outcome is :shortcut(shortcut) and shortcut.scope == own_scope)
    or (outcome is :attempt(attempt) and attempt.scope == own_scope)
  require outcome.is_delivered_in(own_scope, destination, before, after)
  claim outcome.is_delivered(destination, before, after)

  prove every scope: Scope {
    every state: State {
      if outcome.is_sound(scope) and destination.suits(outcome, scope) {
        destination.has_received(
          outcome.finish(execute(before, state)).within(scope),
          execute(after, state),
          scope,
        )
      }
    }
  } by {
    received_in_outer_scope(
      destination,
      outcome.finish(execute(before, state)),
      execute(after, state),
      own_scope,
      scope,
    )
  }
}

// A shortcut can deliver its left side to a new variable, test that, and fill it again.
proof fn holder_can_be_tested(
  shortcut: Shortcut,
  destination: Destination,
  holder: Variable,
  before: [Statement],
  middle: [Statement],
  rest: [Statement],
) {
  require destination == :declared(holder) or destination == :filled(holder)
  require shortcut.left.is_delivered_in(shortcut.scope, destination, before, middle)
  require shortcut.right.outcome.is_delivered_in(
    shortcut.scope,
    :filled(holder),
    shortcut.right.setup,
    rest,
  )

  spec test = truth_test(:variable(holder), shortcut.connective.continues_on())
  spec after = middle + [Statement.branch(test, rest, [])]
  claim Outcome.shortcut(shortcut).is_delivered(destination, before, after)

  prove every state: State {
    held = execute(middle, state)
    is_settled = held.world.is_true(held.value_of(holder)) == (shortcut.connective == :either)
    execute(after, state) == if is_settled { held } else { execute(rest, held) }
  }

  delivered_in_any_scope(:shortcut(shortcut), shortcut.scope, destination, before, after)
}

pub proof fn sound_in_outer_scope(outcome: Outcome, inner: Scope, scope: Scope) {
  require outcome.is_sound(inner), scope.is_within(inner)
  claim outcome.is_sound(scope)

  if outcome is :choice(choice) {
    sound_in_outer_scope(choice.then.outcome, inner, scope)
    sound_in_outer_scope(choice.otherwise.outcome, inner, scope)
  }
}

proof fn temporary_holds_it(
  outcome: Outcome,
  temporary: Variable,
  before: [Statement],
  after: [Statement],
) {
  require outcome.is_delivered(:declared(temporary), before, after)
  require (outcome is :choice(choice) and choice.temporary == temporary)
    or (outcome is :shortcut(shortcut) and shortcut.temporary == temporary)
    or (outcome is :attempt(attempt) and attempt.temporary == temporary)
  claim outcome.is_reduced_to(:variable(temporary), before, after)

  prove every scope: Scope {
    if outcome.is_sound(scope) {
      outcome.is_delivered_in(scope, :declared(temporary), before, after)
        and Destination.declared(temporary).suits(outcome, scope)
    }
  }
}

// An "and" is false if its left side is, or else if its right side is.
proof fn either_side_can_break(
  outcome: Outcome,
  before: [Statement],
  middle: [Statement],
  after: [Statement],
) {
  require outcome is :shortcut(Shortcut { connective: :both, left, right, .. })
    and left.breaks_if_false(before, middle)
    and right.outcome.breaks_if_false(middle + right.setup, after)
  claim outcome.breaks_if_false(before, after)
  claim if outcome is :shortcut(shortcut) and always_stops(shortcut.right.setup) {
    always_stops(middle + shortcut.right.setup)
  }

  if outcome is :shortcut(Shortcut { left, right, scope, .. }) {
    run_in_turn(middle, right.setup)
    if left is not :jumped
        and left.is_sound(scope)
        and right.is_sound(scope)
        and right.only_needs(scope) {
      prove right.outcome.can_follow(middle + right.setup, scope), left.can_follow(before, scope)
      prove every state: State {
        execute(after, state).within(scope)
          == right.finish(execute(middle, state)).or_break().within(scope)
      }

      prove every state: State {
        execute(after, state).within(scope)
          == outcome.finish(execute(before, state)).or_break().within(scope)
      }
    }
  }
}
