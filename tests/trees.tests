// Short ways to build the trees that the tests use.

import hoist { Expr }

pub const a = Expr.variable("a")
pub const b = Expr.variable("b")

pub fn number(value: Int) -> Expr { :literal("{value}") }

pub fn plus(take left: Expr, take right: Expr) -> Expr { :infix(left, "+", right) }

// A call that has side effects and no arguments.
pub fn act(function: Str) -> Expr { :call(function, :writes, []) }
