// Values whose truth can change, such as Python's lists.

import hoist { Expr, Operator, Options, Target, emit }
import hoist/targets { javascript, python }
import ./trees { a, act, after, b, call, number, python_for }

fn use(take first: Expr, take second: Expr) -> Expr { call("f", [first, second]) }

test "a list is tested before a later operand fills it" {
  expect python_for(use(:negation(a), after("a.fill", b))) == "t1 = not a\na.fill()\nf(t1, b)"
  expect python_for(use(:either(a, b), after("a.fill", b))) == "t1 = a or b\na.fill()\nf(t1, b)"
}

test "a list is emptied before a later operand tests it" {
  expect python_for(use(act("a.pop"), :when(a, :assign("b", number(1)))))
    == "t1 = a.pop()\nif a:\n    b = 1\nf(t1, None)"
}

const comparison = Expr.infix(a, "<", number(1))

test "a pure comparison's truth can't change, and nor can anything's in JavaScript" {
  expect python_for(use(:negation(comparison), after("g", b))) == "g()\nf(not a < 1, b)"
  expect emit(use(:negation(a), after("g", b)), javascript, Options { locals: ["a"] }).names == []
}

test "a test that may fail or has side effects is refused" {
  operator = Operator { symbol: "?", precedence: 1, effect: each(:may_fail, :writes) }
  target = each(
    Target { ..python, and_operator: operator },
    Target { ..python, or_operator: operator },
    Target { ..python, not_operator: operator },
  )

  expect emit(a, target) fails :test_does_too_much("?")
}

fn is_saved_when_tested(tested: Expr) -> Bool {
  python_for(use(:negation(tested), after("g", b))).starts_with("t1 =")
}

test is_saved_when_tested {
  :literal("rows")                                 => true
  :call("first", :pure, [a])                       => true
  :negation(comparison)                            => false
  :both(comparison, comparison)                    => false
  :both(comparison, a)                             => true
  :conditional(comparison, comparison, comparison) => false
  :conditional(comparison, a, comparison)          => true
  :conditional(comparison, comparison, a)          => true
  :conditional(a, comparison, comparison)          => true
}
