// The user's tree, once its variables and operators have been looked up.

import ./code { Connective, Handler, Operation }
import ./scope { Scope }
import ./target { Target }
import ./variable { Catcher, Variable }

pub type Shape =
  | literal(Text)
  | variable(Variable)
  | apply(Operation, List<Term>)
  | negation(Term)
  | logic(Connective, Term, Term)
  | conditional(Term, Term, Term)
  | block(List<Term>)
  | declare(Variable, Term)
  | assign(Variable, Term)
  | while_loop(Term, Term)
  | do_while(Term, Term)
  | break_loop
  | continue_loop
  | return_value(Term)
  | return_nothing
  | throw_value(Term)
  | attempt(Term, List<Handler<Term>>, Term?)

pub type Term {
  // No two terms in a tree have the same id. A term gets its own after all of its parts.
  pub readonly id: Int,
  pub readonly shape: Shape,

  // The type of a variable that holds its value. If this is none, the target's default won't do.
  pub readonly type_name: Text?,

  // Whether every path through it ends in a jump, so that it has no value and nothing follows it.
  pub readonly always_jumps: Bool,

  // Where a throw from it would go.
  pub readonly catcher: Catcher,
  pub readonly start: ProofOnly<Start>,
}
  claim is_well_formed(@shape, @start, @id)
  claim @always_jumps == ends_in_jump(@shape)
  claim @catcher == @start.scope.catcher

// How things stand where a term starts: what's in scope, and the last id that was given out.
pub spec data Start { scope: Scope, last_id: Int }

// Where a throw reaches a try that starts here, all that's in scope here outlives it.
pub spec fn Start.in_try(self) -> Start {
  Start { ..self, scope: Scope { ..@scope, catcher: @last_id } }
}

pub fn Term.new(
  id: Int,
  take shape: Shape,
  start: ProofOnly<Start>,
  catcher: Catcher,
  target: Target,
  take given_type: Text? = none,
) -> Term {
  proved require is_well_formed(shape, start, id), catcher == start.scope.catcher

  always_jumps = ends_in_jump(shape)
  type_name = given_type else evident_type(shape, target)
  Term { id, shape, type_name, always_jumps, catcher, start }
}

pub fn Term.with_type(take self, type_name: Str) -> Term { Term { ..self, type_name } }

fn ends_in_jump(shape: Shape) -> Bool {
  match shape {
    :literal(_) | :variable(_) | :while_loop(_, _) | :do_while(_, _) => false
    :apply(_, parts) | :block(parts) => parts.any(part => part.always_jumps)
    :negation(part) | :logic(_, part, _) | :declare(_, part) | :assign(_, part) => part.always_jumps
    :conditional(condition, then, otherwise) =>
      condition.always_jumps or (then.always_jumps and otherwise.always_jumps)
    :attempt(body, handlers, cleanup) => (cleanup is some(last) and last.always_jumps)
      or (body.always_jumps and handlers.all(handler => handler.body.always_jumps))
    :break_loop | :continue_loop | :return_value(_) | :return_nothing | :throw_value(_) => true
  }
}

fn evident_type(shape: Shape, target: Target) -> Text? {
  match shape {
    :variable(variable) if variable.origin != :outside => variable.type_name
    :block([.., last]) => last.type_name
    :conditional(_, then, otherwise) => common_type(then, otherwise)
    :attempt(body, handlers, _) => attempt_type(body, handlers)

    // This gives one of its operands, so the default could be as wrong as for a conditional.
    :logic(_, left, right) if target.boolean_type is none and target.default_type is not none =>
      common_type(left, right)
    else => target.default_type
  }
}

// The type of a value that comes from either term. Any guess between two types might not hold both.
fn common_type(first: Term, second: Term) -> Text? {
  if first.always_jumps { return second.type_name }
  if second.always_jumps or second.type_name == first.type_name { first.type_name } else { none }
}

// The same for a try's body and handlers, each of which is compared with the last that has a value.
fn attempt_type(body: Term, handlers: [Handler<Term>]) -> Text? {
  last = handlers.last_where(handler => not handler.body.always_jumps) else return body.type_name
  type_name = common_type(body, last.body)
  do_agree = handlers.all(handler => common_type(handler.body, last.body) == type_name)
  if do_agree { type_name } else { none }
}

pub fn Term.scope(self) -> ProofOnly<Scope> { proof_only(@start.scope) }

// What's in scope for the next item of the term's block.
pub spec fn Term.scope_after(self) -> Scope {
  if @shape is :declare(variable, _) {
    @start.scope.adding(variable.identity())
  } else {
    @start.scope
  }
}

// Whether each variable is used only in its scope, and no two operands share an id.
pub spec fn is_well_formed(shape: Shape, start: Start, id: Int) -> Bool {
  start.last_id < id and start.scope.is_declared_by(start.last_id) and match shape {
    :literal(_) | :break_loop | :continue_loop | :return_nothing => true
    :variable(variable) => start.scope.has(variable.identity())
    :apply(operation, operands) => are_operands(operands, start, id)
      and if operation.notation.addressed() is some(variable) {
        start.scope.has(variable.identity())
      } else {
        true
      }
    :negation(part) | :return_value(part) | :throw_value(part) => is_part(part, start, id)
    :logic(_, first, second) | :while_loop(first, second) | :do_while(first, second) =>
      is_part(first, start, id) and is_part(second, start, id)
    :conditional(condition, then, otherwise) =>
      is_part(condition, start, id) and is_part(then, start, id) and is_part(otherwise, start, id)
    :block(items) => are_items(items, start, id)
    :declare(variable, source) =>
      variable.origin is :declared(own_id) and own_id == id and is_part(source, start, id)
    :assign(variable, source) => start.scope.has(variable.identity()) and is_part(source, start, id)
    :attempt(body, handlers, cleanup) => is_part(body, start.in_try(), id)
      and (if cleanup is some(last) { is_part(last, start, id) } else { true })
      and every handler in handlers {
        is_handler(handler, if cleanup is none { start } else { start.in_try() }, id)
      }
  }
}

pub spec fn is_handler(handler: Handler<Term>, start: Start, id: Int) -> Bool {
  handler.clause.is_newer_than(start.last_id)
    and handler.clause.exists_by(id - 1)
    and is_part(handler.body, Start { ..start, scope: handler.clause.added_to(start.scope) }, id)
}

pub spec fn is_part(part: Term, start: Start, id: Int) -> Bool {
  has_ids_between(part, start, id)
    and part.start.scope == start.scope
    and part.shape is not :declare(_, _)
}

pub spec fn are_operands(terms: [Term], start: Start, id: Int) -> Bool {
  every at, term in terms {
    is_part(term, start, id) and every earlier in 0..at { terms[earlier].id <= term.start.last_id }
  }
}

pub spec fn are_items(terms: [Term], start: Start, id: Int) -> Bool {
  every at, term in terms {
    has_ids_between(term, start, id)
      and start.scope.is_within(term.start.scope)
      and term.start.scope == if at == 0 { start.scope } else { terms[at - 1].scope_after() }
  }
}

spec fn has_ids_between(part: Term, start: Start, id: Int) -> Bool {
  start.last_id <= part.start.last_id and part.id < id
}

// What a term looks like if it came from an expression with no statements.
pub spec fn is_plain(term: Term, has_conditional: Bool) -> Bool {
  not term.always_jumps and is_plain_shape(term.shape, has_conditional)
}

pub spec fn is_plain_shape(shape: Shape, has_conditional: Bool) -> Bool {
  match shape {
    :literal(_) | :variable(_) => true
    :apply(_, parts) => every part in parts { is_plain(part, has_conditional) }
    :negation(part) => is_plain(part, has_conditional)
    :logic(_, left, right) => is_plain(left, has_conditional) and is_plain(right, has_conditional)
    :conditional(condition, then, otherwise) => has_conditional
      and is_plain(condition, true)
      and is_plain(then, true)
      and is_plain(otherwise, true)
    else => false
  }
}
