// Lifts the statements out of a term.
//
// Each method adds statements to `out`, which have to run before whatever the method returns.

part proofs/lowering, proofs/lowering_attempts, proofs/lowering_do_while, proofs/operands

import ./code {
  Connective, EndTest, Handler, Statement, Value, adds_no_variables, are_free_of_continue,
  are_newer_than, exist_by, has_continue, truth_test,
}
import ./effect { Effect }
import ./meaning/machine {
  State, Step, assigning_within, catching_within, narrowing, pausing_within,
}
import ./meaning/of_code {
  cannot_continue, compute, compute_all, execute, execute_cleanup, execute_do_while,
  execute_end_test, execute_handlers, execute_loop, execute_one, execute_test,
  later_ones_are_left_alone, leave_alone, only_need, run_in_turn, value_never_continues,
}
import ./meaning/of_terms {
  evaluate, evaluate_all, evaluate_do_while, evaluate_handlers, evaluate_loop,
  nothing_follows_a_jump,
}
import ./order {
  Footprint, OperandFootprint, can_overtake, commutes, commutes_with_all, is_disturbed, must_save,
  temporary_waits, waits_unless_clashing,
}
import ./outcome { Attempt, Choice, Outcome, Plan, Shortcut, finish_handlers, sound_in_outer_scope }
import ./scope { Scope }
import ./target { Target }
import ./term { Term, is_plain }
import ./type_names { assignable }
import ./variable { Catcher, Variable }

pub data Lowerer { target: read Target, temporary_prefix: Str }

// Statements, and an expression to evaluate right after them.
pub data Lowered { statements: List<Statement>, value: Value? }

pub fn Lowerer.lower(self, term: Term, needs_value: Bool) -> Lowered {
  proved require term.shape is not :declare(_, _)

  // Whatever the calls return or throw, the code does just what the term does. So side effects keep
  // their order and count, nothing runs that's in an untaken branch or a short-circuited operand,
  // and the same handlers and cleanups run, and see the same variables.
  // - Once a throw has left the term, all that's known of variables is what globals were assigned.
  // - The machine evaluates operands in order, and has no types.
  // - It doesn't let a call reach a shared variable that the tree declares, or change a value's
  //   truth.
  claim every state: State {
    expected = evaluate(term, @target.unit, state.within(term.scope()))
    after_setup = execute(result.statements, state)
    actual = if result.value is some(value) {
      compute(value, after_setup)
    } else {
      Step { state: after_setup }
    }

    actual.state.events == expected.state.events
      and actual.state.status == expected.state.status
      and actual.state.within(term.scope()).bindings == expected.state.bindings
      and if needs_value and expected.state.is_running() {
        result.value is not none and actual.value == expected.value
      } else {
        true
      }
  }

  var statements = List<Statement>()
  value = if needs_value and not term.always_jumps {
    some(@value(term, edit statements))
  } else {
    @run(term, edit statements)
    none
  }

  Lowered { statements, value }
}

// Whether the term has to come out as a single expression.
spec fn Lowerer.needs_no_setup(self, term: Term) -> Bool {
  @target.evaluates_in_order
    and term.start.scope.declared.is_empty()
    and is_plain(term, @target.conditional is not none)
}

// Runs a term whose value isn't needed, and leaves out any part that has no effect.
// allow(may-not-terminate): every cycle of calls moves to a part of the term.
fn Lowerer.run(self, term: Term, edit out: List<Statement>) {
  claim if @needs_no_setup(term) and adds_no_variables(old out) { adds_no_variables(out) }
  claim adds_own_variables([term], old out, out)
  claim @runs(term, old out, out)

  match term.shape {
    :literal(_) | :variable(_) => {}
    :apply(operation, _) if operation.effect.is_at_least(:may_fail) and not term.always_jumps =>
      out.push(:perform(@value(term, edit out)))
    :apply(_, parts) | :block(parts) => @run_each(parts, term.scope(), edit out)
    :negation(operand) => @run(operand, edit out)
    :logic(connective, left, right) =>
      @run_if(left, connective.continues_on(), @body(right), edit out)
    :conditional(condition, then, otherwise) =>
      @run_conditional(condition, @body(then), @body(otherwise), edit out)
    :declare(variable, source) => @outcome(source, edit out).deliver(:declared(variable), edit out)
    :assign(variable, source) => @outcome(source, edit out).deliver(:assigned(variable), edit out)
    :while_loop(condition, body) => out.push(@while_loop(condition, body))
    :do_while(body, condition) => @do_while(term, body, condition, edit out)
    :break_loop => out.push(:break_loop)
    :continue_loop => out.push(:continue_loop)
    :return_value(source) => @outcome(source, edit out).deliver(:returned, edit out)
    :return_nothing => out.push(:return_with(none))
    :throw_value(source) => @outcome(source, edit out).deliver(:thrown, edit out)
    :attempt(body, handlers, cleanup) => @run_attempt(term, body, handlers, cleanup, edit out)
  }
}

fn Lowerer.run_attempt(
  self,
  term: Term,
  body: Term,
  handlers: [Handler<Term>],
  cleanup: Term?,
  edit out: List<Statement>,
) {
  proved require is_attempt(term, body, handlers, cleanup)
  claim adds_own_variables([term], old out, out)
  claim @runs(term, old out, out)

  tried = @body(body)
  handled = handlers.map(each => Handler { clause: each.clause, body: @body(each.body) })
  cleaned = cleanup.map(last => @body(last))
  proof parts_run(self, term, body, handlers, cleanup, tried, handled, cleaned)
  out.push(:attempt(tried, handled, cleaned))
}

fn Lowerer.run_each(self, terms: [Term], scope: ProofOnly<Scope>, edit out: List<Statement>) {
  proved require follow_on(terms, scope)
  claim @runs_all(terms, scope, old out, out)
  claim adds_own_variables(terms, old out, out)
  claim if terms.all(term => @needs_no_setup(term)) and adds_no_variables(old out) {
    adds_no_variables(out)
  }

  for at, term in terms {
    invariant @runs_all(terms[..at], scope, old out, out)

    spec middle = out
    @run(term, edit out)
    proof runs_one_more(self, terms, at, scope, old out, middle, out)
    proof if term.always_jumps { rest_is_skipped(self, terms, at, scope, old out, out) }
    if term.always_jumps { return }
  }
}

fn Lowerer.body(self, term: Term) -> List<Statement> {
  claim if @needs_no_setup(term) { adds_no_variables(result) }
  claim adds_own_variables([term], [], result)
  claim @runs(term, [], result)
  claim term.shape is :declare(_, _) or only_need(result, term.scope(), term.scope())

  var statements = List<Statement>()
  @run(term, edit statements)
  statements
}

fn Lowerer.run_conditional(
  self,
  condition: Term,
  take then: List<Statement>,
  take otherwise: List<Statement>,
  edit out: List<Statement>,
) {
  claim if @needs_no_setup(condition) and adds_no_variables(old out + then + otherwise) {
    adds_no_variables(out)
  }

  claim every id: Int {
    if id <= condition.start.last_id and are_newer_than(old out + then + otherwise, id) {
      are_newer_than(out, id)
    }
  }

  claim every id: Int {
    if condition.id <= id and exist_by(old out + then + otherwise, id) { exist_by(out, id) }
  }

  claim @branches(condition, then, otherwise, old out, out)

  if otherwise.is_empty() or condition.always_jumps {
    @run_if(condition, true, then, edit out)
  } else if then.is_empty() {
    @run_if(condition, false, otherwise, edit out)
  } else {
    out.push(:branch(@value(condition, edit out), then, otherwise))
  }
}

// Runs the body if the condition's truth is as wanted.
fn Lowerer.run_if(
  self,
  condition: Term,
  wanted: Bool,
  take body: List<Statement>,
  edit out: List<Statement>,
) {
  claim if @needs_no_setup(condition) and adds_no_variables(old out + body) {
    adds_no_variables(out)
  }

  claim every id: Int {
    if id <= condition.start.last_id and are_newer_than(old out + body, id) {
      are_newer_than(out, id)
    }
  }

  claim every id: Int {
    if condition.id <= id and exist_by(old out + body, id) { exist_by(out, id) }
  }

  claim if wanted {
    @branches(condition, body, [], old out, out)
  } else {
    @branches(condition, [], body, old out, out)
  }

  if body.is_empty() {
    @run(condition, edit out)
  } else {
    @outcome(condition, edit out).guard(wanted, body, edit out)
  }
}

// The condition and its setup go at the top of the body, where a "continue" runs them again.
fn Lowerer.while_loop(self, condition: Term, body: Term) -> Statement {
  claim every id: Int {
    if id <= min(condition.start.last_id, body.start.last_id) { result.is_newer_than(id) }
  }

  claim every id: Int { id < max(condition.id, body.id) or result.exists_by(id) }
  claim if condition.start.scope == body.start.scope
      and condition.shape is not :declare(_, _)
      and body.shape is not :declare(_, _) {
    result is :repeat(test, statements) and @makes_pass(condition, body, test, statements)
  }

  var statements = List<Statement>()
  is_body_reached = @outcome(condition, edit statements).break_unless(edit statements)
  if is_body_reached { @run(body, edit statements) }

  // A test that has no setup before it can be the loop's own.
  if statements.first() is some(:branch(should_stop, [:break_loop], [])) {
    test = truth_test(should_stop, false)
    proof test_can_move_up(should_stop, statements)
    _ = statements.remove(0)
    return :repeat(test, statements)
  }

  :repeat(none, statements)
}

// Uses the target's own do-while if it can, and otherwise makes one from the ordinary loop.
fn Lowerer.do_while(self, term: Term, body: Term, condition: Term, edit out: List<Statement>) {
  proved require is_do_while(term, body, condition)
  claim adds_own_variables([term], old out, out)
  claim @runs(term, old out, out)

  statements = @body(body)
  plan = @plan(condition)
  if @target.do_while is not none and plan.is_expression() {
    own = EndTest.condition(plan.into_expression())
    proof ends_with_test(self, term, body, condition, statements, own, out)
    return out.push(:do_while(statements, own))
  }

  spec planned = plan
  test = plan.into_test()
  proof plan_tests(self, condition, planned, test)
  prove exist_by(statements, term.id - 1), exist_by(test, term.id - 1)

  // A "continue" would skip a test at the bottom.
  if not has_continue(statements) and (body.always_jumps or not has_continue(test)) {
    bottom = EndTest.statements(if body.always_jumps { [] } else { test })
    proof ends_with_test(self, term, body, condition, statements, bottom, out)
    return out.push(:do_while(statements, bottom))
  }

  flag = Variable { ..@temporary(term), type_name: @truth_type(@target.default_type) }
  spec skipped = test
  spec repeated = statements
  flagged = loop_with_flag(flag, test, statements)
  proof flag_skips_one_test(self, term, body, condition, flag, skipped, repeated, flagged, out)
  out.push(:declare(flag, Value.boolean(true)))
  out.push(flagged)
}

// The test goes at the top, where a "continue" runs it, and is skipped while the flag is true.
fn loop_with_flag(
  flag: Variable,
  take test: List<Statement>,
  take body: List<Statement>,
) -> Statement {
  claim every id: Int {
    if not flag.exists_by(id) and are_newer_than(test, id) and are_newer_than(old body, id) {
      result.is_newer_than(id)
    }
  }

  claim every id: Int {
    if flag.exists_by(id) and exist_by(test, id) and exist_by(old body, id) { result.exists_by(id) }
  }

  claim result is :repeat(own, statements)
    and makes_flagged_pass(flag, test, old body, own, statements)

  is_first_pass = Value.variable(flag)
  proof run_in_turn([Statement.assign(flag, :boolean(false))], body)
  body.insert(0, :assign(flag, :boolean(false)))

  // A test that has no setup can be the loop's own.
  if test is [:branch(should_stop, [:break_loop], [])] {
    proof test_can_move_up(should_stop, test)
    return :repeat(Value.logic(:either, is_first_pass, truth_test(should_stop, false)), body)
  }

  proof run_in_turn([Statement.branch(:negation(is_first_pass), test, [])], body)
  body.insert(0, :branch(:negation(is_first_pass), test, []))
  :repeat(none, body)
}

// Returns the value of a term that doesn't always jump.
fn Lowerer.value(self, term: Term, edit out: List<Statement>) -> Value {
  claim if @needs_no_setup(term) { identical(out, old out) and result.is_all_outside() }
  claim adds_own_variables([term], old out, out)
  claim every id: Int { id < term.id or result.exists_by(id) }
  claim term.shape is :declare(_, _) or @computes(term, result, old out, out)

  @outcome(term, edit out).into_value(edit out)
}

fn Lowerer.plan(self, term: Term) -> Plan {
  claim if @needs_no_setup(term) {
    result.setup.is_empty() and result.outcome is :value(value) and value.is_all_outside()
  }

  claim every id: Int {
    if id <= term.start.last_id { result.is_newer_than(id) }
  }

  claim every id: Int { id < term.id or result.exists_by(id) }
  claim @yields(term, result.outcome, [], result.setup)
  claim term.shape is :declare(_, _) or result.only_needs(term.start.scope)
  claim every later: Variable {
    later.exists_by(term.id) or result.outcome.ignores(later.identity())
  }

  var setup = List<Statement>()
  outcome = @outcome(term, edit setup)
  Plan { setup, outcome }
}

fn Lowerer.outcome(self, term: Term, edit out: List<Statement>) -> Outcome {
  claim if @needs_no_setup(term) {
    identical(out, old out) and result is :value(value) and value.is_all_outside()
  }

  claim adds_own_variables([term], old out, out)
  claim every id: Int { id < term.id or result.exists_by(id) }
  claim every id: Int {
    if id <= term.start.last_id { result.is_newer_than(id) }
  }

  claim @yields(term, result, old out, out)
  claim every later: Variable { later.exists_by(term.id) or result.ignores(later.identity()) }

  if term.always_jumps {
    @run(term, edit out)
    return :jumped
  }

  match term.shape {
    :literal(text) => :value(:literal(text))
    :variable(variable) => :value(:variable(variable))
    :apply(operation, operands) => {
      values = @operands(operands, term.scope(), term.catcher, edit out)
      proof operation_yields(self, term, values, old out, out)
      :value(:apply(operation, values))
    }
    :negation(operand) => :value(:negation(@value(operand, edit out)))
    :logic(connective, left, right) => {
      (first, second) = (@outcome(left, edit out), @plan(right))
      proof shortcut_yields(self, term, @shortcut(term, connective, first, second), old out, out)
      @logic(term, connective, first, second, edit out)
    }

    // If one branch jumps, the other can simply follow it.
    :conditional(condition, then, otherwise) if then.always_jumps => {
      @run_if(condition, true, @body(then), edit out)
      @outcome(otherwise, edit out)
    }
    :conditional(condition, then, otherwise) if otherwise.always_jumps => {
      @run_if(condition, false, @body(otherwise), edit out)
      @outcome(then, edit out)
    }
    :conditional(condition, then, otherwise) => {
      (test, first, second) = (@value(condition, edit out), @plan(then), @plan(otherwise))
      proof choice_yields(self, term, test, first, second, old out, out)
      @choice(term, test, first, second)
    }
    :block(items) if items.last() is some(last) => {
      @run_each(items[..items.size - 1], term.scope(), edit out)
      spec middle = out
      outcome = @outcome(last, edit out)
      proof last_item_yields(self, term, items, outcome, old out, middle, out)
      outcome
    }
    :attempt(body, handlers, cleanup) => @attempt(term, body, handlers, cleanup)
    else => {
      @run(term, edit out)
      :value(:literal(@target.unit))
    }
  }
}

fn Lowerer.logic(
  self,
  term: Term,
  connective: Connective,
  take left: Outcome,
  take right: Plan,
  edit out: List<Statement>,
) -> Outcome {
  claim stands_in_for(result, @shortcut(term, connective, left, right), term.scope(), old out, out)

  if left is :value(_) and right.is_expression() {
    return :value(:logic(connective, left.into_value(edit out), right.into_expression()))
  }

  // In "a or return", a variable can simply be read again.
  is_left_reusable = left is :value(:variable(_) | :literal(_)) and @target.boolean_type is none
  if is_left_reusable and right.outcome is :jumped {
    (copy left).guard(connective.continues_on(), take right.setup, edit out)
    return left
  }

  temporary = Variable { ..@temporary(term), type_name: @truth_type(term.type_name) }
  :shortcut(Shortcut { connective, left, right, temporary, scope: term.scope() })
}

fn Lowerer.choice(
  self,
  term: Term,
  take condition: Value,
  take then: Plan,
  take otherwise: Plan,
) -> Outcome {
  if @target.conditional is not none and then.is_expression() and otherwise.is_expression() {
    return :value(:conditional(condition, then.into_expression(), otherwise.into_expression()))
  }

  :choice(Choice { condition, then, otherwise, temporary: @temporary(term) })
}

// Each part keeps its own setup, so that no work moves into the try or out of it.
fn Lowerer.attempt(
  self,
  term: Term,
  body: Term,
  handlers: [Handler<Term>],
  cleanup: Term?,
) -> Outcome {
  proved require is_attempt(term, body, handlers, cleanup), not term.always_jumps
  claim every id: Int { id < term.id or result.exists_by(id) }
  claim every id: Int { id > term.start.last_id or result.is_newer_than(id) }
  claim every before: List<Statement> { @yields(term, result, before, before) }
  claim every later: Variable { later.exists_by(term.id) or result.ignores(later.identity()) }

  attempt = Attempt {
    body: @plan(body),
    handlers: handlers.map(each => Handler { clause: each.clause, body: @plan(each.body) }),
    cleanup: cleanup.map(last => @body(last)),
    temporary: @temporary(term),
    scope: term.scope(),
    inside: body.scope(),
  }

  prove every handler in attempt.handlers { handler.body.exists_by(term.id) }
  prove every at, handler in handlers { @is_plan_for(handler.body, attempt.handlers[at].body) }
  proof parts_ignore_later_variables(self, term, body, handlers, cleanup, attempt)
  proof parts_yield(self, term, body, handlers, cleanup, attempt)
  :attempt(attempt)
}

data Operand { setup: List<Statement>, value: Value }

fn Lowerer.operands(
  self,
  terms: [Term],
  scope: ProofOnly<Scope>,
  catcher: Catcher,
  edit out: List<Statement>,
) -> List<Value> {
  spec are_plain = @target.evaluates_in_order and every term in terms { @needs_no_setup(term) }

  proved require can_be_operands(terms, scope), catcher == scope.catcher
  claim @computes_all(terms, scope, result, old out, out)
  claim adds_own_variables(terms, old out, out) and have_ids_of(result, terms)
  claim if are_plain {
    identical(out, old out) and result.all(value => value.is_all_outside())
  }

  var operands = List<Operand>()
  for term in terms {
    invariant if are_plain {
      operands.all(operand => operand.setup.is_empty() and operand.value.is_all_outside())
    }

    var setup = List<Statement>()
    value = @value(term, edit setup)
    operands.push(Operand { setup, value })
  }

  @lift(terms, operands, scope, catcher, edit out)
}

// Puts all of the operands' setup ahead of their values, and saves the values that can't wait.
fn Lowerer.lift(
  self,
  terms: [Term],
  take operands: List<Operand>,
  scope: ProofOnly<Scope>,
  catcher: Catcher,
  edit out: List<Statement>,
) -> List<Value> {
  proved require can_be_operands(terms, scope) and @are_operands_for(terms, operands)
  proved require catcher == scope.catcher
  claim @computes_all(terms, scope, result, old out, out)
  claim adds_own_variables(terms, old out, out) and have_ids_of(result, terms)
  claim if @target.evaluates_in_order and operands.all(operand => operand.setup.is_empty()) {
    identical(out, old out) and result == operands.map(operand => operand.value)
  }

  is_saved = operands_to_save(operands, scope, catcher, @target)
  var values = List<Value>()
  for at, operand in take operands {
    // The values so far, after the statements so far, do what their terms do.
    invariant @computes_all(terms[..at], scope, values, old out, out)
    invariant adds_own_variables(terms, old out, out) and have_ids_of(values, terms[..at])

    // Each earlier value is a temporary, or else one that `operands_to_save` found could wait.
    invariant stand_for(values, old operands, is_saved)

    proof lifts_one_more(self, terms, old operands, is_saved, scope, values, old out, out)
    Operand { setup, value } = take operand
    out.append(setup)
    if is_saved[at] {
      temporary = @temporary(terms[at])
      out.push(:declare(temporary, value))
      values.push(:variable(temporary))
    } else {
      values.push(value)
    }
  }

  values
}

// No term needs more than one temporary, so the term's id tells it from the others.
fn Lowerer.temporary(self, term: Term) -> Variable {
  Variable { name: @temporary_prefix, origin: :temporary(term.id), type_name: term.type_name }
}

// The type of a temporary that's tested, and then assigned to again.
fn Lowerer.truth_type(self, fallback: Text?) -> Text? {
  assignable(@target.boolean_type else fallback, @target)
}

fn operands_to_save(
  operands: [Operand],
  scope: ProofOnly<Scope>,
  catcher: Catcher,
  target: Target,
) -> List<Bool> {
  proved require catcher == scope.catcher
  claim saves_enough(operands, result, scope)

  // Taking a value's footprint reads it in full, which is slow to do at every level of a tree. From
  // the last setup on, the values neither overtake nor are overtaken, so theirs aren't needed.
  first_in_place = if target.evaluates_in_order {
    operands.find_last_where(operand => not operand.setup.is_empty()) else 0
  } else {
    operands.size
  }

  if first_in_place == 0 { return List.filled(operands.size, false) }
  footprints = List.filled_by(operands.size, at => {
    operands[at].footprint(target.truth_effect(), catcher, has_value: at < first_in_place)
  })

  is_saved = must_save(footprints, target.evaluates_in_order)
  prove every later in 0..operands.size {
    every at in 0..later {
      if not is_saved[at] {
        operands[later].leaves_alone(operands[at].value, is_saved[later], scope)
      }
    }
  } by {
    if at < first_in_place {
      undisturbed_can_wait(
        operands[at],
        footprints[at],
        operands[later],
        footprints[later],
        is_saved[later],
        scope,
      )
    }
  }

  is_saved
}

fn Operand.footprint(self, truth: Effect, catcher: Catcher, has_value: Bool) -> OperandFootprint {
  claim result.setup.covers(@setup)
  claim result.setup.assigns_outliving == result.setup.assigns.any(each => each.outlives(catcher))
  claim result.value.assigns.is_empty()
  claim if has_value { result.value.covers_operand(@value) } else { result.value == Footprint {} }

  var setup = Footprint {}, value = Footprint {}
  setup.add_statements(@setup, truth)
  setup.assigns_outliving = setup.assigns.any(variable => variable.outlives(catcher))
  if has_value { value.add_operand(@value, truth) }
  OperandFootprint { setup, value }
}
