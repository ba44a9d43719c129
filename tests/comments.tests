// What a comment says never changes what the code does.

import hoist { Expr, Options, Target, emit }
import hoist/targets { c, javascript, python }
import ./trees { a, b, call, number, plus, python_for }

test "a comment doesn't take a line out of its branch, or indent a string" {
  lines = "reconnect()  # don't wait\nresend()  # it's slow :(\nlog(\"# (\")\nx = '''a\nb'''"
  expect python_for(:when(:variable("retry"), :statement(lines, []))).lines() == [
    "if retry:",
    "    reconnect()  # don't wait",
    "    resend()  # it's slow :(",
    `    log("# (")`,
    "    x = '''a",
    "b'''",
  ]
}

test "nor does it hide a name" {
  use = Expr.statement("/* don't */ total += n /* it's outside */", [])
  expect emit(:block([:declare("n", :typed("int", a)), use]), c).names == ["n_2"]
}

test "nor is its last comma taken to protect an operand" {
  expect python_for(:form("f(2 *  # twice,\n$1)", :writes, [plus(a, b)]))
    == "f(2 *  # twice,\n(a + b))"
}
