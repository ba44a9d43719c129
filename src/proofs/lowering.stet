// The terms and lemmas for the claims of the Lowerer's methods.

part of lower

// Whether the statements that were added declare nothing older than the terms, and fill no such
// temporary, and touch nothing newer than them.
spec fn adds_own_variables(terms: [Term], before: [Statement], after: [Statement]) -> Bool {
  every id: Int {
    if terms.all(term => id <= term.start.last_id) and are_newer_than(before, id) {
      are_newer_than(after, id)
    }
  }
    and every id: Int {
      if terms.all(term => term.id <= id) and exist_by(before, id) { exist_by(after, id) }
    }
}

// What the term does in a state of the emitted code, of which it only sees its own scope.
spec fn Lowerer.meaning(self, term: Term, state: State) -> Step {
  evaluate(term, @target.unit, state.within(term.start.scope))
}

// What the rest of the tree can see of a state that comes right after the term's code.
spec fn seen_after(term: Term, state: State) -> State {
  state.within(if state.is_running() { term.scope_after() } else { term.start.scope })
}

// Whether the added statements do what the term does.
spec fn Lowerer.runs(self, term: Term, before: [Statement], after: [Statement]) -> Bool {
  every state: State {
    seen_after(term, execute(after, state)) == @meaning(term, execute(before, state)).state
  }
}

// Whether they, and then the outcome, do what the term does and give its value.
spec fn Lowerer.yields(
  self,
  term: Term,
  outcome: Outcome,
  before: [Statement],
  after: [Statement],
) -> Bool {
  (outcome is :jumped) == term.always_jumps
    and outcome.can_follow(after, term.start.scope)
    and every state: State {
      step = outcome.finish(execute(after, state))
      Step { ..step, state: seen_after(term, step.state) }.settled()
        == @meaning(term, execute(before, state)).settled()
    }
}

spec fn Lowerer.computes(
  self,
  term: Term,
  value: Value,
  before: [Statement],
  after: [Statement],
) -> Bool {
  every state: State {
    compute(value, execute(after, state)).within(term.start.scope)
      == @meaning(term, execute(before, state)).settled()
  }
}

// Whether they evaluate the condition, and then run just the branch that it chooses.
spec fn Lowerer.branches(
  self,
  condition: Term,
  then: [Statement],
  otherwise: [Statement],
  before: [Statement],
  after: [Statement],
) -> Bool {
  scope = condition.start.scope
  every state: State {
    if condition.shape is not :declare(_, _)
        and only_need(then, scope, scope)
        and only_need(otherwise, scope, scope) {
      test = @meaning(condition, execute(before, state))
      expected = if test.is_true() {
        execute(then, test.state)
      } else {
        execute(otherwise, test.state)
      }

      execute(after, state).within(scope) == expected.within(scope)
        and test.state.within(scope) == test.state
    }
  }
}

// Whether each term starts with what the one before it left in scope.
spec fn follow_on(terms: [Term], scope: Scope) -> Bool {
  every at, term in terms {
    scope.is_within(term.start.scope) and term.start.scope == scope_after_all(terms[..at], scope)
  }
}

spec fn scope_after_all(terms: [Term], scope: Scope) -> Scope {
  if terms.last() is some(last) { last.scope_after() } else { scope }
}

// Whether they do what the terms do in turn. After a jump, it's only the outer scope that matters.
spec fn Lowerer.runs_all(
  self,
  terms: [Term],
  scope: Scope,
  before: [Statement],
  after: [Statement],
) -> Bool {
  every state: State {
    actual = execute(after, state)
    expected = evaluate_all(terms, @target.unit, execute(before, state).within(scope)).state
    actual.within(scope) == expected.within(scope)
      and (actual.within(scope_after_all(terms, scope)) == expected or not actual.is_running())
      and (actual.within(scope) == expected
        or terms.any(term => term.start.scope != scope or term.scope_after() != scope))
  }
}

proof fn runs_one_more(
  lowerer: Lowerer,
  terms: [Term],
  at: Int,
  scope: Scope,
  before: [Statement],
  middle: [Statement],
  after: [Statement],
) {
  require 0 <= at < terms.size, follow_on(terms, scope)
  require lowerer.runs_all(terms[..at], scope, before, middle),
    lowerer.runs(terms[at], middle, after)
  claim lowerer.runs_all(terms[..=at], scope, before, after)
}

proof fn rest_is_skipped(
  lowerer: Lowerer,
  terms: [Term],
  at: Int,
  scope: Scope,
  before: [Statement],
  after: [Statement],
) {
  require 0 <= at < terms.size, follow_on(terms, scope), terms[at].always_jumps
  require lowerer.runs_all(terms[..=at], scope, before, after)
  claim lowerer.runs_all(terms, scope, before, after)

  nothing_follows_a_jump(terms, at, lowerer.target.unit)
}

// Whether a loop with this test and these statements makes the same pass as the term's loop does.
spec fn Lowerer.makes_pass(
  self,
  condition: Term,
  body: Term,
  test: Value?,
  statements: [Statement],
) -> Bool {
  every state: State {
    execute(statements, execute_test(test, state)).within(condition.start.scope)
      == evaluate(body, @target.unit, @meaning(condition, state).or_break()).state
  }
}

proof fn test_can_move_up(should_stop: Value, statements: [Statement]) {
  require statements.first() is some(:branch(test, [:break_loop], [])) and test == should_stop
  claim every state: State {
    execute(statements[1..], execute_test(truth_test(should_stop, false), state))
      == execute(statements, state)
  }
}

proof fn same_passes_same_loop(
  lowerer: Lowerer,
  condition: Term,
  body: Term,
  test: Value?,
  statements: [Statement],
  passes_left: Int,
  state: State,
) {
  about lowerer.makes_pass(condition, body, test, statements),
    execute_loop(test, statements, passes_left, state)

  require lowerer.makes_pass(condition, body, test, statements)

  spec scope = condition.start.scope
  claim execute_loop(test, statements, passes_left, state).within(scope)
    == evaluate_loop(condition, body, passes_left, lowerer.target.unit, state.within(scope))

  if passes_left > 0 {
    passed = execute(statements, execute_test(test, state))
    same_passes_same_loop(
      lowerer,
      condition,
      body,
      test,
      statements,
      passes_left - 1,
      passed.resumed(),
    )
  }
}

// Whether the added statements, and then the outcome, do what the original outcome would have.
spec fn stands_in_for(
  outcome: Outcome,
  original: Outcome,
  scope: Scope,
  before: [Statement],
  after: [Statement],
) -> Bool {
  not original.is_sound(scope)
    or (outcome is not :jumped and outcome.is_sound(scope) and every state: State {
      outcome.finish(execute(after, state)).within(scope)
        == original.finish(execute(before, state)).within(scope)
    })
}

proof fn last_item_yields(
  lowerer: Lowerer,
  block: Term,
  items: [Term],
  outcome: Outcome,
  before: [Statement],
  middle: [Statement],
  after: [Statement],
) {
  require block.shape is :block(own_items) and identical(own_items, items),
    items.size > 0,
    not block.always_jumps

  spec scope = block.start.scope
  spec last = items[items.size - 1]

  require lowerer.runs_all(items[..items.size - 1], scope, before, middle)
  require lowerer.yields(last, outcome, middle, after)

  claim lowerer.yields(block, outcome, before, after)

  prove scope.is_within(last.start.scope), scope.is_within(last.scope_after())

  // The last item sees all that the earlier ones declared.
  prove last.start.scope == scope_after_all(items[..items.size - 1], scope)
  sound_in_outer_scope(outcome, last.start.scope, scope)
  prove every state: State {
    outcome.finish(execute(after, state)).within(scope)
      == lowerer.meaning(last, execute(middle, state)).within(scope)
  }

  prove every state: State {
    lowerer.meaning(last, execute(middle, state)).within(scope)
      == lowerer.meaning(block, execute(before, state)).settled()
  } by {
    // The last item starts where the earlier ones left off, unless one of them jumped.
    start = execute(before, state).within(scope)
    earlier = evaluate_all(items[..items.size - 1], lowerer.target.unit, start).state
    if earlier.is_running() {
      // The last item starts where the earlier ones left off.
      prove execute(middle, state).within(last.start.scope) == earlier
    } else {
      // An earlier item jumped, so the last doesn't run.
      prove execute(middle, state).within(scope) == earlier.within(scope)
      narrowing(execute(middle, state), last.start.scope, scope)
    }

    // The block ends as its last item does. Saying so keeps the search short.
    step = evaluate(last, lowerer.target.unit, earlier)
    prove evaluate_all(items, lowerer.target.unit, start).state == step.state
    prove evaluate_all(items, lowerer.target.unit, start).values.last() == step.value
    prove lowerer.meaning(block, execute(before, state)).settled() == step.within(scope)
  }
}

// The plain way to lower an "and" or an "or", which `logic` may improve on.
spec fn Lowerer.shortcut(
  self,
  term: Term,
  connective: Connective,
  left: Outcome,
  right: Plan,
) -> Outcome {
  :shortcut(Shortcut { connective, left, right, temporary: @temporary(term), scope: term.scope() })
}

proof fn shortcut_yields(
  lowerer: Lowerer,
  term: Term,
  outcome: Outcome,
  before: [Statement],
  after: [Statement],
) {
  require not term.always_jumps
  require term.shape is :logic(connective, left, right)
    and outcome is :shortcut(shortcut)
    and identical(outcome, lowerer.shortcut(term, connective, shortcut.left, shortcut.right))
    and lowerer.yields(left, shortcut.left, before, after)
    and lowerer.yields(right, shortcut.right.outcome, [], shortcut.right.setup)
    and shortcut.right.only_needs(term.start.scope)
    and shortcut.left.ignores(shortcut.temporary.identity())
    and shortcut.right.outcome.ignores(shortcut.temporary.identity())
  claim lowerer.yields(term, outcome, before, after)
}

proof fn operation_yields(
  lowerer: Lowerer,
  term: Term,
  values: List<Value>,
  before: [Statement],
  after: [Statement],
) {
  require not term.always_jumps
  require term.shape is :apply(_, operands)
    and lowerer.computes_all(operands, term.start.scope, values, before, after)
  claim if term.shape is :apply(operation, _) {
    lowerer.yields(term, :value(:apply(operation, values)), before, after)
  }
}

proof fn choice_yields(
  lowerer: Lowerer,
  term: Term,
  condition: Value,
  then: Plan,
  otherwise: Plan,
  before: [Statement],
  after: [Statement],
) {
  require not term.always_jumps
  require term.shape is :conditional(test, first, second)
    and lowerer.computes(test, condition, before, after)
    and lowerer.is_plan_for(first, then)
    and lowerer.is_plan_for(second, otherwise)

  spec choice = Choice { condition, then, otherwise, temporary: lowerer.temporary(term) }
  claim lowerer.yields(term, :choice(choice), before, after)
}
