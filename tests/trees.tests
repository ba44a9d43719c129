// Short ways to build and emit the trees that the tests use.

import hoist { Expr, Handler, Options, emit }
import hoist/targets

pub const a = Expr.variable("a")
pub const b = Expr.variable("b")
pub const x = Expr.variable("x")

pub fn number(value: Int) -> Expr { :literal("{value}") }

pub fn plus(take left: Expr, take right: Expr) -> Expr { :infix(left, "+", right) }

// A call that has side effects and no arguments.
pub fn act(function: Str) -> Expr { :call(function, :writes, []) }

// The same, with arguments.
pub fn call(function: Str, take arguments: List<Expr>) -> Expr {
  :call(function, :writes, arguments)
}

// A block that calls the function for its side effects, and then has the given value.
pub fn after(function: Str, take value: Expr) -> Expr { :block([act(function), value]) }

pub fn catching(take body: Expr, take handlers: List<Handler>) -> Expr {
  :attempt(body, handlers, none)
}

// A try with one handler, which catches any error.
pub fn or_else(take body: Expr, take fallback: Expr) -> Expr {
  catching(body, [Handler { body: fallback }])
}

pub fn finally(take body: Expr, take cleanup: Expr) -> Expr { :attempt(body, [], cleanup) }

// Emits Python in which a and b are locals, without the last line break.
pub fn python_for(tree: Expr) -> Text {
  emit(tree, targets.python, Options { locals: ["a", "b"] }).text.trim_suffix("\n")
}
