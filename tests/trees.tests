// Short ways to build and emit the trees that the tests use.

import hoist { Expr, Handler, Options, Problem, Target, emit, emit_value }
import hoist/targets

pub const a = Expr.variable("a")
pub const b = Expr.variable("b")
pub const e = Expr.variable("e")
pub const x = Expr.variable("x")
pub const other = Expr.variable("other")

pub fn number(value: Int) -> Expr { :literal("{value}") }

pub fn plus(take left: Expr, take right: Expr) -> Expr { :infix(left, "+", right) }

// A call that has side effects and no arguments.
pub fn act(function: Str) -> Expr { :call(function, :writes, []) }

// The same, with arguments.
pub fn call(function: Str, take arguments: List<Expr>) -> Expr {
  :call(function, :writes, arguments)
}

// A block that calls the function for its side effects, and then has the given value.
pub fn after(function: Str, take value: Expr) -> Expr { :block([act(function), value]) }

// The block `{ name = other; x }`.
pub fn replacing(name: Str) -> Expr { :block([:assign(name, other), x]) }

pub fn catching(take body: Expr, take handlers: List<Handler>) -> Expr {
  :attempt(body, handlers, none)
}

// A try with one handler, which catches any error.
pub fn or_else(take body: Expr, take fallback: Expr) -> Expr {
  catching(body, [Handler { body: fallback }])
}

pub fn finally(take body: Expr, take cleanup: Expr) -> Expr { :attempt(body, [], cleanup) }

// Emits Python in which a and b are locals, without the last line break.
pub fn python_for(tree: Expr) -> Text {
  emit(tree, targets.python, Options { locals: ["a", "b"] }).text.trim_suffix("\n")
}

pub fn value_for(tree: Expr, target: Target) -> Text? { emit_value(tree, target).value }

// Returns the code, or else the words in which the tree is refused.
pub fn answer(tree: Expr, target: Target, options: Options = Options {}) -> Text {
  emit(tree, target, options).text catch problem { "{problem}" }
}

// Returns why the tree is refused, or none if it's accepted.
pub fn problem_with(tree: Expr, target: Target, options: Options = Options {}) -> Problem? {
  _ = emit(tree, target, options) catch problem { return problem }
  none
}
