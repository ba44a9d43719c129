// The tree that the user builds.

import ./effect { Effect }

// Operands are evaluated from left to right.
pub type Expr =
  | literal(Text)  // A constant, written as the target writes it.
  | variable(Text)
  | call(Text, Effect, List<Expr>)
  | prefix(Text, Expr)       // One of the target's prefix operators.
  | infix(Expr, Text, Expr)  // One of the target's infix operators.
  | negation(Expr)
