// Statements and patterns of more than one line.

import hoist { Expr, Target, emit }
import hoist/targets { python }
import ./trees { a, b, python_for }

test "every line of a statement stays in its branch" {
  expect python_for(:when(a, :statement("lock()\nsend($1)", [b])))
    == "if a:\n    lock()\n    send(b)"
}

test "so does every line of a target's pattern" {
  target = Target { ..python, return_value: "unlock()\nreturn $value" }
  expect emit(:when(a, :return_value(b)), target).text == "if a:\n    unlock()\n    return b\n"
}
