// The tree that the user builds.

import ./effect { Effect }

// Operands are evaluated from left to right. A case with no value of its own, such as an assignment
// or an empty block, gives the target's `unit`.
pub type Expr =
  | literal(Text)  // A constant, written as the target writes it.
  | variable(Text)

  // A function's name, which may start with a variable, what it may do, and its arguments.
  | call(Text, Effect, List<Expr>)
  | prefix(Text, Expr)       // One of the target's prefix operators.
  | infix(Expr, Text, Expr)  // One of the target's infix operators.
  | negation(Expr)

  // Any other syntax, such as "$1[$2]". The target has to evaluate every operand, in the order of
  // their numbers, before the form does its own work. The form must not assign to one.
  | form(Text, Effect, List<Expr>)

  // The same for a statement with side effects, such as "$1[$2] = $3".
  | statement(Text, List<Expr>)

  // "and" and "or", which only evaluate their right side if the left doesn't settle the answer.
  | both(Expr, Expr)
  | either(Expr, Expr)

  // A condition and two branches, or a condition and a body whose value is discarded.
  | conditional(Expr, Expr, Expr)
  | when(Expr, Expr)

  // Its value is that of its last item.
  | block(List<Expr>)
  | assign(Text, Expr)

  // A new variable, which the rest of the block that this is an item of can use. No call can read
  // or change it, unless it's declared as shared, as it must be if its address is taken.
  | declare(Text, Expr)
  | declare_shared(Text, Expr)

  // A condition and a body. A `break_loop` or a `continue_loop` in either belongs to this loop.
  | while_loop(Expr, Expr)

  // A body and a condition. It's the same loop, except that it starts with the body.
  | do_while(Expr, Expr)
  | break_loop
  | continue_loop
  | return_value(Expr)
  | return_nothing
  | throw_value(Expr)

  // A try, with its body, its handlers, and a cleanup that runs last however those end. Its value
  // is the body's, or that of the handler that ran.
  | attempt(Expr, List<Handler>, Expr?)

  // Gives an expression's type, for a target that needs one to declare a variable that holds it.
  | typed(Text, Expr)

// What a try does if its body throws. Only the first handler that matches runs.
pub data Handler {
  // The target's own text for the errors that it catches. With none, it catches any.
  kind: Text? = none,

  // A new variable that holds the error, for this handler alone.
  name: Text? = none,
  body: Expr,
}

// Whether there are no statements in it. A conditional is one if the target has no other way to
// write it.
pub spec fn has_no_statements(expr: Expr, has_conditional: Bool) -> Bool {
  match expr {
    :literal(_) | :variable(_) => true
    :call(_, _, parts) | :form(_, _, parts) => every part in parts {
      has_no_statements(part, has_conditional)
    }
    :prefix(_, part) | :negation(part) | :typed(_, part) => has_no_statements(part, has_conditional)
    :infix(left, _, right) | :both(left, right) | :either(left, right) =>
      has_no_statements(left, has_conditional) and has_no_statements(right, has_conditional)
    :conditional(condition, then, otherwise) => has_conditional
      and has_no_statements(condition, true)
      and has_no_statements(then, true)
      and has_no_statements(otherwise, true)
    else => false
  }
}
