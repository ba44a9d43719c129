// Expressions that contain no statements.

import hoist { Expr, Options, emit_value }
import hoist/targets { c, javascript, python }
import ./trees { a, act, b, call, number, plus }

test "calls with side effects stay where they are" {
  tree = call("f", [act("g"), :infix(plus(a, act("h")), "*", number(2))])
  expect emit_value(tree, javascript).value == "f(g(), (a + h()) * 2)"
}

test "in C, only operands that could disturb each other are put in order" {
  options = Options { locals: ["a"] }
  expect emit_value(plus(a, act("f")), c, options).setup.text == ""

  code = emit_value(plus(:typed("int", act("f")), act("g")), c, options)
  expect code.setup.text == "int t1 = f();\n" and code.value == "t1 + g()"
}

test "each target has its own precedence" {
  tree = Expr.negation(:infix(:infix(a, "&", b), "==", :prefix("-", b)))
  expect emit_value(tree, javascript).value == "!((a & b) == -b)"
  expect emit_value(tree, python).value == "not a & b == -b"
}

test "an operator that might short-circuit or assign is refused" {
  symbol = each("&&", "??", "+=")
  expect emit_value(:infix(a, symbol, b), javascript) fails :unknown_operator(symbol)
  expect emit_value(:prefix("++", a), javascript) fails :unknown_operator("++")
}

test "a variable has to be a single name" {
  name = each("", "point.x", "2d", "a b")
  expect emit_value(:variable(name), python) fails :not_a_name(name)
  expect emit_value(a, python, Options { temporary_prefix: name }) fails :not_a_name(name)
}
