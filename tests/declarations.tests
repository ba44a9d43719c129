import hoist { Expr, Options, Target, emit }
import hoist/targets { python }
import ./trees { a, act, after, b, number, plus, python_for, x }

// A block that declares a variable, and has that variable's value.
fn via(name: Str, take source: Expr) -> Expr { :block([:declare(name, source), :variable(name)]) }

test "two blocks that declare the same name stay apart" {
  expect python_for(:return_value(plus(via("x", act("f")), via("x", act("g")))))
    == "x = f()\nx_2 = g()\nreturn x + x_2"
}

test "a lifted declaration doesn't capture a later use of an outside name" {
  expect python_for(:return_value(plus(via("x", plus(x, number(1))), x)))
    == "x_2 = x + 1\nreturn x_2 + x"
  expect python_for(:call("len", :writes, [via("len", a)])) == "len_2 = a\nlen(len_2)"
}

test "an inner declaration hides an outer one only in its own block" {
  tree = Expr.block([:declare("x", a), :when(b, via("x", plus(x, b))), :return_value(x)])
  expect python_for(tree) == "x = a\nif b:\n    x_2 = x + b\nreturn x"
}

test "a keyword, a local or a reserved name is never declared" {
  name = each("class", "local", "taken")
  options = Options { locals: ["local"], reserved: ["taken"] }
  expect emit(via(name, number(1)), python, options).names == ["{name}_2"]
}

test "nor is a name that the target's own patterns use" {
  target = Target { ..python, if_start: "if truthy($condition):", unit: "nil" }
  name = each("truthy", "nil")
  expect emit(via(name, number(1)), target).names == ["{name}_2"]
}

test "a name that's only in a string, or that a temporary would like, is kept" {
  tree = Expr.call("f", :writes, [:literal("'x'"), act("g"), via("t1", act("h")), via("x", a)])
  expect python_for(tree) == "t2 = g()\nt1 = h()\nx = a\nf('x', t2, t1, x)"
}

test "a new variable holds its own partial result" {
  expect python_for(via("x", :either(act("f"), after("log", a))))
    == "x = f()\nif not x:\n    log()\n    x = a"
}

test "only a shared variable is saved before a call" {
  use = Expr.return_value(plus(x, after("bump", b)))
  expect python_for(:block([:declare("x", a), use])) == "x = a\nbump()\nreturn x + b"
  expect python_for(:block([:declare_shared("x", a), use]))
    == "x = a\nt1 = x\nbump()\nreturn t1 + b"
}

test "a declaration has to be an item of a block" {
  expect emit(plus(:declare("x", a), x), python) fails :declared_outside_block("x")
}

test "a call follows its variable when that's renamed" {
  tree = Expr.block([:declare("a", act("make")), :call("a.append", :writes, [b])])
  expect python_for(tree) == "a_2 = make()\na_2.append(b)"
}

test "the function is chosen before its arguments can replace it" {
  tree = Expr.call("items.append", :writes, [:block([:assign("items", a), b])])
  expect python_for(tree) == "t1 = items\nitems = a\nt1.append(b)"
  expect python_for(:call("(handlers[0])", :writes, [after("log", a)])) == "log()\n(handlers[0])(a)"
}
