// What an outcome means, and what it is for statements to carry one out.

part of outcome

pub spec fn Outcome.finish(self, state: State) -> Step {
  claim state.is_running() or result.state == state

  match self {
    :value(value) => compute(value, state)
    :choice(choice) => {
      test = compute(choice.condition, state)
      if test.is_true() {
        choice.then.finish(test.state)
      } else {
        choice.otherwise.finish(test.state)
      }
    }
    :shortcut(shortcut) => {
      first = shortcut.left.finish(state)
      is_settled = first.is_true() == (shortcut.connective == :either)
      if is_settled { first } else { shortcut.right.finish(first.state) }
    }
    :jumped => Step { state }
  }
}

pub spec fn Plan.finish(self, state: State) -> Step {
  claim state.is_running() or result.state == state

  @outcome.finish(execute(@setup, state))
}

// Whether its parts only say that they've jumped if they have, and the right side of each shortcut
// would take no notice of a new variable that holds the left's value.
pub spec fn Outcome.is_sound(self, scope: Scope) -> Bool {
  match self {
    :value(_) | :jumped => true
    :choice(choice) => not scope.has(choice.temporary.identity())
      and choice.then.is_sound(scope)
      and choice.otherwise.is_sound(scope)
    :shortcut(shortcut) => not scope.has(shortcut.temporary.identity())
      and shortcut.left is not :jumped
      and shortcut.left.is_sound(scope)
      and shortcut.right.is_sound(scope)
      and shortcut.right.only_needs(scope)
  }
}

pub spec fn Plan.is_sound(self, scope: Scope) -> Bool {
  @outcome.is_sound(scope) and (@outcome is not :jumped or always_stops(@setup))
}

pub spec fn Outcome.can_follow(self, setup: [Statement], scope: Scope) -> Bool {
  @is_sound(scope) and (self is not :jumped or always_stops(setup))
}

pub spec fn Plan.only_needs(self, scope: Scope) -> Bool {
  every one: State {
    every other: State {
      if one.within(scope) == other.within(scope) {
        @finish(one).within(scope) == @finish(other).within(scope)
      }
    }
  }
}

spec fn Destination.suits(self, scope: Scope) -> Bool {
  match self {
    :returned => true
    :assigned(variable) => scope.has(variable.identity())
    :declared(variable) | :filled(variable) => not scope.has(variable.identity())
  }
}

// Whether the state is what comes of taking the step, and sending its value here.
spec fn Destination.has_received(self, step: Step, state: State, scope: Scope) -> Bool {
  match self {
    :returned => state.within(scope) == step.state.stop(:returned(step.value))
    :assigned(variable) => state.within(scope) == step.state.assign(variable, step.value)
    :declared(variable) | :filled(variable) => Step {
      state,
      value: state.value_of(variable),
    }.within(scope) == step
      and (not state.is_running()
        or state.within(scope.adding(variable.identity()))
          == step.state.assign(variable, step.value))
  }
}

// Each of the rest is about the statements that were added to `before` to make `after`.
pub spec fn Outcome.is_delivered(
  self,
  destination: Destination,
  before: [Statement],
  after: [Statement],
) -> Bool {
  every scope: Scope {
    every state: State {
      if @can_follow(before, scope) and destination.suits(scope) {
        step = @finish(execute(before, state))
        destination.has_received(step.within(scope), execute(after, state), scope)
      }
    }
  }
}

pub spec fn Outcome.is_reduced_to(
  self,
  value: Value,
  before: [Statement],
  after: [Statement],
) -> Bool {
  every scope: Scope {
    every state: State {
      if @is_sound(scope) {
        step = @finish(execute(before, state))
        compute(value, execute(after, state)).within(scope) == step.within(scope)
      }
    }
  }
}

pub spec fn Outcome.guards(
  self,
  wanted: Bool,
  body: [Statement],
  before: [Statement],
  after: [Statement],
) -> Bool {
  every scope: Scope {
    every state: State {
      if @can_follow(before, scope) and only_need(body, scope) {
        test = @finish(execute(before, state))
        expected = if test.is_true() == wanted { execute(body, test.state) } else { test.state }
        execute(after, state).within(scope) == expected.within(scope)
      }
    }
  }
}

pub spec fn Outcome.breaks_if_false(self, before: [Statement], after: [Statement]) -> Bool {
  every scope: Scope {
    every state: State {
      if @can_follow(before, scope) {
        test = @finish(execute(before, state))
        execute(after, state).within(scope) == test.or_break().within(scope)
      }
    }
  }
}

proof fn guarded_body_only_needs(
  test: Plan,
  wanted: Bool,
  body: [Statement],
  guarded: [Statement],
) {
  require test.outcome.guards(wanted, body, test.setup, guarded)
  claim every scope: Scope {
    if test.is_sound(scope) and test.only_needs(scope) and only_need(body, scope) {
      only_need(guarded, scope)
    }
  }
}
