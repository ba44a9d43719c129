// What a term does on the machine, as the README describes it. Only proofs use this.

import ../code { Handler }
import ./machine { State, Step, Steps }
import ../term { Term }

// `unit` is the value of a term that has none of its own.
pub spec fn evaluate(term: Term, unit: Text, state: State) -> Step {
  // Nothing runs after a jump.
  if not state.is_running() { return Step { state } }
  match term.shape {
    :literal(text) => Step { state, value: :constant(text) }
    :variable(variable) => Step { state, value: state.value_of(variable) }
    :apply(operation, operands) => {
      ready = evaluate_all(operands, unit, state)
      Step {
        state: ready.state.perform(operation, ready.values).within(term.start.scope),
        value: ready.state.result_of(operation, ready.values),
      }
    }
    :negation(operand) => {
      inner = evaluate(operand, unit, state)
      Step { state: inner.state, value: :opposite(inner.value) }
    }
    :logic(connective, left, right) => {
      first = evaluate(left, unit, state)
      is_settled = first.is_true() == (connective == :either)
      if is_settled { first } else { evaluate(right, unit, first.state) }
    }
    :conditional(condition, then, otherwise) => {
      test = evaluate(condition, unit, state)
      if test.is_true() {
        evaluate(then, unit, test.state)
      } else {
        evaluate(otherwise, unit, test.state)
      }
    }
    :block(items) => {
      done = evaluate_all(items, unit, state)
      Step {
        state: done.state.within(term.start.scope),
        value: done.values.last() else :constant(unit),
      }
    }
    :declare(variable, source) | :assign(variable, source) => {
      step = evaluate(source, unit, state)
      Step { state: step.state.assign(variable, step.value), value: :constant(unit) }
    }
    :while_loop(condition, body) => Step {
      state: evaluate_loop(condition, body, state.world.max_passes, unit, state),
      value: :constant(unit),
    }
    :do_while(body, condition) => Step {
      state: evaluate_do_while(body, condition, state.world.max_passes, unit, state),
      value: :constant(unit),
    }
    :break_loop => Step { state: state.stop(:broke) }
    :continue_loop => Step { state: state.stop(:continued) }
    :return_value(source) => {
      step = evaluate(source, unit, state)
      Step { state: step.state.stop(:returned(step.value)) }
    }
    :return_nothing => Step { state: state.stop(:returned(none)) }
    :throw_value(source) => {
      step = evaluate(source, unit, state)
      Step { state: step.state.stop(:threw(step.value)).within(term.start.scope) }
    }
    :attempt(body, handlers, cleanup) => {
      handled = evaluate_handlers(handlers, unit, evaluate(body, unit, state))
      last = cleanup else return handled.within(term.start.scope)

      // The jump that was under way goes on, unless the cleanup ends in one of its own.
      cleaned = evaluate(last, unit, handled.state.paused().within(term.start.scope)).state
      Step { ..handled, state: cleaned.stop(handled.state.status) }.within(term.start.scope)
    }
  }
}

// Evaluates the terms from left to right.
pub spec fn evaluate_all(terms: [Term], unit: Text, state: State) -> Steps {
  claim state.is_running() or result.state == state

  if terms.is_empty() { return Steps { state } }
  earlier = evaluate_all(terms[..terms.size - 1], unit, state)
  last = evaluate(terms[terms.size - 1], unit, earlier.state)
  Steps { state: last.state, values: earlier.values + [last.value] }
}

// Runs the first handler that matches what the try's body threw, if there is one.
pub spec fn evaluate_handlers(handlers: [Handler<Term>], unit: Text, tried: Step) -> Step {
  at = handlers.find_where(handler => tried.state.is_caught_by(handler.clause)) else return tried
  evaluate(handlers[at].body, unit, tried.state.caught(handlers[at].clause))
}

// The whole condition runs before every pass, and a jump in it belongs to this loop.
pub spec fn evaluate_loop(
  condition: Term,
  body: Term,
  passes_left: Int,
  unit: Text,
  state: State,
) -> State {
  if passes_left <= 0 { return state.stop(:given_up) }
  tested = evaluate(condition, unit, state).or_break()
  passed = evaluate(body, unit, tested).state
  if not passed.goes_around_again() { return passed.resumed() }
  evaluate_loop(condition, body, passes_left - 1, unit, passed.resumed())
}

// The body makes one pass before any of the condition runs. From then on, it's the other loop.
pub spec fn evaluate_do_while(
  body: Term,
  condition: Term,
  passes_left: Int,
  unit: Text,
  state: State,
) -> State {
  if passes_left <= 0 { return state.stop(:given_up) }
  passed = evaluate(body, unit, state).state
  if not passed.goes_around_again() { return passed.resumed() }
  evaluate_loop(condition, body, passes_left - 1, unit, passed.resumed())
}

pub proof fn jumps_when_it_says_so(term: Term, unit: Text, state: State) {
  about evaluate(term, unit, state)

  require term.always_jumps

  claim not evaluate(term, unit, state).state.is_running()

  if term.shape is (:apply(_, parts) | :block(parts)) { one_of_them_jumps(parts, unit, state) }
  if term.shape is (:negation(part) | :logic(_, part, _) | :declare(_, part) | :assign(_, part)) {
    jumps_when_it_says_so(part, unit, state)
  }

  if term.shape is :conditional(condition, then, otherwise) {
    if condition.always_jumps {
      jumps_when_it_says_so(condition, unit, state)
    } else {
      jumps_when_it_says_so(then, unit, evaluate(condition, unit, state).state)
      jumps_when_it_says_so(otherwise, unit, evaluate(condition, unit, state).state)
    }
  }

  if term.shape is :attempt(body, handlers, cleanup) {
    tried = evaluate(body, unit, state)
    if cleanup is some(last) and last.always_jumps {
      handled = evaluate_handlers(handlers, unit, tried)
      jumps_when_it_says_so(last, unit, handled.state.paused().within(term.start.scope))
    } else {
      jumps_when_it_says_so(body, unit, state)
      if handlers.find_where(handler => tried.state.is_caught_by(handler.clause)) is some(at) {
        jumps_when_it_says_so(handlers[at].body, unit, tried.state.caught(handlers[at].clause))
      }
    }
  }
}

proof fn one_of_them_jumps(terms: [Term], unit: Text, state: State) {
  require terms.any(term => term.always_jumps)
  claim not evaluate_all(terms, unit, state).state.is_running()

  earlier = terms[..terms.size - 1]
  if terms[terms.size - 1].always_jumps {
    jumps_when_it_says_so(terms[terms.size - 1], unit, evaluate_all(earlier, unit, state).state)
  } else {
    one_of_them_jumps(earlier, unit, state)
  }
}

pub proof fn nothing_follows_a_jump(terms: [Term], at: Int, unit: Text) {
  require 0 <= at < terms.size, terms[at].always_jumps
  claim every state: State {
    evaluate_all(terms, unit, state).state == evaluate_all(terms[..=at], unit, state).state
      and not evaluate_all(terms, unit, state).state.is_running()
  }

  if at < terms.size - 1 { nothing_follows_a_jump(terms[..terms.size - 1], at, unit) }
}
