// Values whose truth can change, such as Python's lists.

import hoist { Expr }
import ./trees { a, act, after, b, number, python_for }

fn use(take first: Expr, take second: Expr) -> Expr { :call("f", :writes, [first, second]) }

test "a list is tested before a later operand fills it" {
  expect python_for(use(:negation(a), after("a.fill", b))) == "t1 = not a\na.fill()\nf(t1, b)"
  expect python_for(use(:either(a, b), after("a.fill", b))) == "t1 = a or b\na.fill()\nf(t1, b)"
}

test "a list is emptied before a later operand tests it" {
  expect python_for(use(act("a.pop"), :when(a, :assign("b", number(1)))))
    == "t1 = a.pop()\nif a:\n    b = 1\nf(t1, None)"
}
