// The user's tree, once its variables and operators have been looked up.

import ./code { Connective, Operation }
import ./variable { Variable }

pub type Shape =
  | literal(Text)
  | variable(Variable)
  | apply(Operation, List<Term>)
  | negation(Term)
  | logic(Connective, Term, Term)
  | conditional(Term, Term, Term)
  | block(List<Term>)
  | declare(Variable, Term)
  | assign(Variable, Term)
  | while_loop(Term, Term)
  | break_loop
  | continue_loop
  | return_value(Term)
  | return_nothing

pub type Term {
  // No two terms in a tree have the same id.
  pub readonly id: Int,
  pub readonly shape: Shape,
  pub readonly type_name: Text?,

  // Whether every path through it ends in a jump, so that it has no value and nothing follows it.
  pub readonly always_jumps: Bool,
}

pub fn Term.new(id: Int, take shape: Shape, take given_type: Text? = none) -> Term {
  always_jumps = match shape {
    :literal(_) | :variable(_) | :while_loop(_, _) => false
    :apply(_, parts) | :block(parts) => parts.any(part => part.always_jumps)
    :negation(part) | :logic(_, part, _) | :declare(_, part) | :assign(_, part) => part.always_jumps
    :conditional(condition, then, otherwise) =>
      condition.always_jumps or (then.always_jumps and otherwise.always_jumps)
    :break_loop | :continue_loop | :return_value(_) | :return_nothing => true
  }

  type_name = given_type else evident_type(shape)
  Term { id, shape, type_name, always_jumps }
}

pub fn Term.with_type(take self, type_name: Str) -> Term { Term { ..self, type_name } }

fn evident_type(shape: Shape) -> Text? {
  match shape {
    :variable(variable) => variable.type_name
    :block([.., last]) => last.type_name
    :conditional(_, then, otherwise) if then.always_jumps => otherwise.type_name
    :conditional(_, then, otherwise)
      if otherwise.always_jumps or otherwise.type_name == then.type_name => then.type_name
    else => none
  }
}

// What a term looks like if it came from an expression with no statements.
pub spec fn is_plain(term: Term, has_conditional: Bool) -> Bool {
  not term.always_jumps and is_plain_shape(term.shape, has_conditional)
}

pub spec fn is_plain_shape(shape: Shape, has_conditional: Bool) -> Bool {
  match shape {
    :literal(_) => true
    :variable(variable) => variable.origin == :outside
    :apply(_, parts) => every part in parts { is_plain(part, has_conditional) }
    :negation(part) => is_plain(part, has_conditional)
    :logic(_, left, right) => is_plain(left, has_conditional) and is_plain(right, has_conditional)
    :conditional(condition, then, otherwise) => has_conditional
      and is_plain(condition, true)
      and is_plain(then, true)
      and is_plain(otherwise, true)
    else => false
  }
}
