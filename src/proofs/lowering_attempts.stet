// Proves that a try does what it should if each of its parts does.

part of lower

spec fn is_attempt(term: Term, body: Term, handlers: [Handler<Term>], cleanup: Term?) -> Bool {
  term.shape is :attempt(own_body, own_handlers, own_cleanup)
    and identical(own_body, body)
    and identical(own_handlers, handlers)
    and identical(own_cleanup, cleanup)
}

// Whether the statements are there just if the try has a cleanup, and do what that does.
spec fn Lowerer.cleans_up(self, cleanup: Term?, statements: List<Statement>?) -> Bool {
  last = cleanup else return statements is none
  statements is some(own)
    and @runs(last, [], own)
    and adds_own_variables([last], [], own)
    and only_need(own, last.start.scope, last.start.scope)
}

// If the code and the term agree once the body and any handler have run, they do at the try's end.
proof fn cleanup_runs(
  lowerer: Lowerer,
  term: Term,
  body: Term,
  handlers: [Handler<Term>],
  cleanup: Term?,
  statements: List<Statement>?,
  start: State,
  handled: State,
) {
  require is_attempt(term, body, handlers, cleanup), lowerer.cleans_up(cleanup, statements)
  require start.is_running()

  spec expected = evaluate_handlers(handlers, lowerer.target.unit, lowerer.meaning(body, start))
  spec seen = if cleanup is none { term.start.scope } else { body.start.scope }

  require handled.within(seen) == expected.state.within(seen)

  claim execute_cleanup(statements, handled).within(term.start.scope)
    == lowerer.meaning(term, start).state
  claim not execute_cleanup(statements, handled).is_running()
    or (handled.is_running() and lowerer.meaning(term, start).value == expected.value)

  prove body.start.scope.is_try_in(term.start.scope)
  pausing_within(start, term.start.scope, body.start.scope)
  prove start.within(body.start.scope) == start.within(term.start.scope)
  pausing_within(handled, term.start.scope, body.start.scope)
  pausing_within(expected.state, term.start.scope, body.start.scope)
}

proof fn parts_run(
  lowerer: Lowerer,
  term: Term,
  body: Term,
  handlers: [Handler<Term>],
  cleanup: Term?,
  tried: List<Statement>,
  handled: List<Handler<List<Statement>>>,
  cleaned: List<Statement>?,
) {
  require is_attempt(term, body, handlers, cleanup), lowerer.cleans_up(cleanup, cleaned)
  require lowerer.runs(body, [], tried), handled.size == handlers.size
  require every at, handler in handlers {
    handled[at].clause == handler.clause and lowerer.runs(handler.body, [], handled[at].body)
  }

  spec scope = term.start.scope
  claim every state: State {
    execute_one(:attempt(tried, handled, cleaned), state).within(scope)
      == lowerer.meaning(term, state).state
  } by {
    if state.is_running() {
      (actual, expected) = (execute(tried, state), lowerer.meaning(body, state))
      prove actual.within(body.start.scope) == expected.state, body.start.scope.is_try_in(scope)
      chosen = handlers.find_where(handler => expected.state.is_caught_by(handler.clause))
      prove handled.find_where(handler => actual.is_caught_by(handler.clause)) == chosen
      if chosen is some(at) {
        clause = handlers[at].clause
        catching_within(actual, clause, scope, body.start.scope)
        prove execute_handlers(handled, actual).within(handlers[at].body.start.scope)
          == evaluate_handlers(handlers, lowerer.target.unit, expected).state
      }

      after = execute_handlers(handled, actual)
      seen = if cleanup is none { scope } else { body.start.scope }
      if chosen is some(at) {
        prove seen.is_within(handlers[at].body.start.scope)
        narrowing(after, handlers[at].body.start.scope, seen)
      } else {
        narrowing(after, body.start.scope, seen)
      }

      cleanup_runs(lowerer, term, body, handlers, cleanup, cleaned, state, after)
    }
  }
}

// Whether it's all that `plan` claims for the term.
spec fn Lowerer.is_plan_for(self, term: Term, plan: Plan) -> Bool {
  @yields(term, plan.outcome, [], plan.setup)
    and plan.only_needs(term.start.scope)
    and every later: Variable {
      later.exists_by(term.id) or plan.outcome.ignores(later.identity())
    }
}

spec fn Lowerer.has_parts(
  self,
  attempt: Attempt,
  term: Term,
  body: Term,
  handlers: [Handler<Term>],
  cleanup: Term?,
) -> Bool {
  is_attempt(term, body, handlers, cleanup)
    and attempt.scope == term.start.scope
    and attempt.inside == body.start.scope
    and attempt.temporary.origin == :temporary(term.id)
    and @is_plan_for(body, attempt.body)
    and @cleans_up(cleanup, attempt.cleanup)
    and @are_plans_for(handlers, attempt.handlers, attempt.handler_scope())
}

spec fn Lowerer.are_plans_for(
  self,
  handlers: [Handler<Term>],
  plans: [Handler<Plan>],
  scope: Scope,
) -> Bool {
  plans.size == handlers.size and every at, handler in handlers {
    plans[at].clause == handler.clause
      and handler.clause.is_new_to(scope)
      and handler.body.start.scope == handler.clause.added_to(scope)
      and handler.body.shape is not :declare(_, _)
      and @is_plan_for(handler.body, plans[at].body)
  }
}

proof fn parts_ignore_later_variables(
  lowerer: Lowerer,
  term: Term,
  body: Term,
  handlers: [Handler<Term>],
  cleanup: Term?,
  attempt: Attempt,
) {
  require lowerer.has_parts(attempt, term, body, handlers, cleanup)
  claim every later: Variable {
    later.exists_by(term.id - 1) or Outcome.attempt(attempt).ignores(later.identity())
  }

  if attempt.cleanup is some(last) { later_ones_are_left_alone(last, term.id - 1) }
}

proof fn handlers_yield(
  lowerer: Lowerer,
  attempt: Attempt,
  handlers: [Handler<Term>],
  actual: Step,
  expected: Step,
) {
  spec seen = attempt.handler_scope()

  require attempt.inside.is_try_in(attempt.scope),
    actual.within(attempt.inside) == expected.settled()
  require lowerer.are_plans_for(handlers, attempt.handlers, seen)

  spec after = finish_handlers(attempt.handlers, actual)
  spec handled = evaluate_handlers(handlers, lowerer.target.unit, expected)
  claim after.within(seen) == handled.within(seen)

  chosen = handlers.find_where(handler => expected.state.is_caught_by(handler.clause))
  prove attempt.handlers.find_where(handler => actual.state.is_caught_by(handler.clause)) == chosen
  if chosen is some(at) {
    (clause, term, plan) = (handlers[at].clause, handlers[at].body, attempt.handlers[at].body)
    catching_within(actual.state, clause, attempt.scope, attempt.inside)
    prove actual.state.caught(clause).within(term.start.scope) == expected.state.caught(clause)
    prove plan.finish(actual.state.caught(clause)).within(term.start.scope)
      == lowerer.meaning(term, actual.state.caught(clause)).settled()
    prove after.within(term.start.scope) == handled.settled()
    narrowing(after.state, term.start.scope, seen)
  } else {
    narrowing(actual.state, attempt.inside, seen)
  }
}

proof fn parts_yield(
  lowerer: Lowerer,
  term: Term,
  body: Term,
  handlers: [Handler<Term>],
  cleanup: Term?,
  attempt: Attempt,
) {
  require lowerer.has_parts(attempt, term, body, handlers, cleanup)

  spec scope = term.start.scope
  spec outcome = Outcome.attempt(attempt)
  claim outcome.is_sound(scope)
  claim every state: State {
    outcome.finish(state).within(scope) == lowerer.meaning(term, state).settled()
  } by {
    if state.is_running() {
      tried = attempt.body.finish(state)
      handlers_yield(lowerer, attempt, handlers, tried, lowerer.meaning(body, state))
      after = finish_handlers(attempt.handlers, tried)
      cleanup_runs(lowerer, term, body, handlers, cleanup, attempt.cleanup, state, after.state)
    }
  }

  parts_ignore_later_variables(lowerer, term, body, handlers, cleanup, attempt)
}
