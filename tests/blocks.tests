// Blocks, assignments and returns inside other expressions.

import hoist { Expr, Options, emit, emit_value }
import hoist/targets { javascript }
import ./trees { a, act, after, b, call, number, plus, python_for }

test "an earlier call is saved, and a later one isn't" {
  expect python_for(call("f", [act("g"), after("log", a), act("h")])) == """
    t1 = g()
    log()
    f(t1, a, h())
    """
}

test "a local is saved only if it's assigned to" {
  expect python_for(:return_value(:call("f", :pure, [a, b, :block([:assign("a", act("g")), a])])))
    == """
      t1 = a
      a = g()
      return f(t1, b, a)
      """
}

test "a global, or a call that reads, is saved before a side effect" {
  arguments: List<Expr> = [:variable("count"), :call("len", :reads, [a]), :call("abs", :pure, [a])]
  expect python_for(call("f", arguments + [after("grow", b)])) == """
    t1 = count
    t2 = len(a)
    grow()
    f(t1, t2, abs(a), b)
    """
}

test "a division that may fail stays ahead of a side effect, and isn't dropped" {
  expect python_for(:return_value(plus(:infix(a, "/", b), after("log", b))))
    == "t1 = a / b\nlog()\nreturn t1 + b"
  expect python_for(:infix(a, "/", b)) == "a / b"
}

test "temporaries are numbered from the top, and avoid the tree's names" {
  inner = plus(act("t2"), after("log", :literal("f'\{t3}'")))
  expect python_for(:return_value(plus(:variable("t1"), inner))) == """
    t4 = t1
    t5 = t2()
    log()
    return t4 + (t5 + f'\{t3}')
    """
}

test "a value that isn't used needs no temporary" {
  expect python_for(plus(act("f"), after("g", :call("len", :reads, [act("h")])))) == "f()\ng()\nh()"
}

test "a return keeps the effects before it, and drops those after it" {
  tree = call("f", [act("g"), plus(a, :return_value(b)), act("h")])
  expect python_for(:block([:assign("a", tree), act("later")])) == "g()\nreturn b"
  expect emit_value(tree, javascript).value is none
}

test "an assignment or an empty block has the unit value" {
  expect python_for(call("f", [:assign("a", b), :block([])])) == "a = b\nf(None, None)"
  expect emit_value(:block([]), javascript).value == "undefined"
}

test "two pieces of code can share a scope" {
  tree = plus(act("f"), after("g", number(1)))
  first = emit_value(tree, javascript, Options { temporary_prefix: "tmp", depth: 1 })
  expect first.setup.text == "  let tmp1 = f();\n  g();\n" and first.value == "tmp1 + 1"

  options = Options { temporary_prefix: "tmp", reserved: first.setup.names }
  expect emit(:return_value(tree), javascript, options).names == ["tmp2"]
}
