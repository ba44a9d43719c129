// Proves that a try can send its value to a destination from each of its parts.

part of outcome

// A throw from a handler only stays inside the try if there's a cleanup to run.
pub spec fn Attempt.handler_scope(self) -> Scope {
  if @cleanup is none { @scope } else { @inside }
}

// Whether the handlers and the cleanup take no notice of what the earlier parts declare or fill.
pub spec fn Attempt.is_sound(self) -> Bool {
  @inside.is_try_in(@scope)
    and @body.is_sound(@inside)
    and (if @cleanup is some(last) { only_need(last, @scope, @scope) } else { true })
    and every handler in @handlers {
      handler.clause.is_new_to(@scope)
        and handler.body.is_sound(handler.clause.added_to(@handler_scope()))
        and handler.body.only_needs(handler.clause.added_to(@handler_scope()))
    }
}

spec fn are_delivered(
  plans: [Handler<Plan>],
  destination: Destination,
  handlers: [Handler<List<Statement>>],
) -> Bool {
  plans.size == handlers.size and every at, plan in plans {
    handlers[at].clause == plan.clause
      and plan.body.outcome.keeps_ids(destination, plan.body.setup, handlers[at].body)
      and plan.body.outcome.is_delivered(destination, plan.body.setup, handlers[at].body)
  }
}

spec fn Attempt.can_go_straight_to(self, destination: Destination) -> Bool {
  destination is (:returned | :filled(_)) or (destination is :assigned(_) and @cleanup is none)
}

proof fn handlers_deliver(
  attempt: Attempt,
  destination: Destination,
  handlers: [Handler<List<Statement>>],
  tried: Step,
  state: State,
) {
  require attempt.is_sound(), attempt.can_go_straight_to(destination)
  require destination.suits(:attempt(attempt), attempt.scope)
  require are_delivered(attempt.handlers, destination, handlers)
  require destination.has_received(tried.within(attempt.inside), state, attempt.inside)

  spec scope = attempt.handler_scope()
  spec handled = finish_handlers(attempt.handlers, tried)
  claim destination.has_received(handled.within(scope), execute_handlers(handlers, state), scope)

  chosen = attempt.handlers.find_where(handler => tried.state.is_caught_by(handler.clause))
  prove if state.has_thrown() or tried.state.has_thrown() {
    state.within(attempt.inside) == tried.state.within(attempt.inside)
  }

  prove handlers.find_where(handler => state.is_caught_by(handler.clause)) == chosen
  if chosen is some(at) {
    (clause, plan) = (handlers[at].clause, attempt.handlers[at].body)
    inner = clause.added_to(scope)
    catching_within(state, clause, attempt.scope, attempt.inside)
    catching_within(tried.state, clause, attempt.scope, attempt.inside)
    prove plan.finish(state.caught(clause)).within(inner) == handled.within(inner)
    prove plan.outcome.is_delivered_in(inner, destination, plan.setup, handlers[at].body)
    prove destination.suits(plan.outcome, inner), plan.outcome.can_follow(plan.setup, inner)
    received_in_outer_scope(destination, handled, execute_handlers(handlers, state), inner, scope)
  }
}

// A return that's under way, or a new variable that's been filled, lasts through the cleanup.
proof fn cleanup_keeps_it(
  cleanup: [Statement],
  destination: Destination,
  handled: Step,
  state: State,
  scope: Scope,
  inside: Scope,
) {
  require inside.is_try_in(scope), only_need(cleanup, scope, scope)
  require destination is :returned
    or (destination is :filled(variable)
      and not scope.has(variable.identity())
      and leave_alone(cleanup, variable.identity()))
  require destination.has_received(handled.within(inside), state, inside)

  spec actual = execute(cleanup, state.paused()).stop(state.status)
  spec expected = execute(cleanup, handled.state.paused()).stop(handled.state.status)
  claim destination.has_received(Step { ..handled, state: expected }.within(scope), actual, scope)

  pausing_within(state, scope, inside)
  pausing_within(handled.state, scope, inside)
  prove state.paused().within(scope) == handled.state.paused().within(scope)
  prove execute(cleanup, state.paused()).within(scope)
    == execute(cleanup, handled.state.paused()).within(scope)
  if destination is :filled(variable) {
    prove actual.within(scope) == expected.within(scope)
    within_one_more(actual.bindings, variable.identity(), scope)
  }
}

proof fn parts_deliver(
  attempt: Attempt,
  destination: Destination,
  before: [Statement],
  body: List<Statement>,
  handlers: List<Handler<List<Statement>>>,
) {
  require attempt.can_go_straight_to(destination)
  require attempt.body.outcome.is_delivered(destination, attempt.body.setup, body)
  require are_delivered(attempt.handlers, destination, handlers)

  spec outcome = Outcome.attempt(attempt)
  spec statement = Statement.attempt(body, handlers, attempt.cleanup)
  claim outcome.is_delivered(destination, before, before + [statement])

  if attempt.is_sound() and destination.suits(outcome, attempt.scope) {
    prove every state: State {
      destination.has_received(
        outcome.finish(state).within(attempt.scope),
        execute_one(statement, state),
        attempt.scope,
      )
    } by {
      if state.is_running() {
        (tried, after_body) = (attempt.body.finish(state), execute(body, state))
        prove attempt.body.outcome.is_delivered_in(
          attempt.inside, destination, attempt.body.setup, body,
        )
        handlers_deliver(attempt, destination, handlers, tried, after_body)
        if attempt.cleanup is some(last) {
          cleanup_keeps_it(
            last,
            destination,
            finish_handlers(attempt.handlers, tried),
            execute_handlers(handlers, after_body),
            attempt.scope,
            attempt.inside,
          )
        }
      }
    }
  }

  delivered_in_any_scope(outcome, attempt.scope, destination, before, before + [statement])
}
