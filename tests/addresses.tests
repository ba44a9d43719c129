// A variable's address, which is never saved, and what's read through one, which may be.

import hoist { Expr, Options, emit, emit_value }
import hoist/targets { c }
import ./support/random_trees { Trees }
import ./support/sample_targets { c_with_long }
import ./trees { a, act, after, b, call }

test "a global's address needs no temporary" {
  tree = call("f", [:prefix("&", :variable("g")), act("h")])
  expect emit_value(tree, c).value == "f(&g, h())"
}

// Counts the temporaries in a call, where a is a local, g a global and `kept` a shared declaration.
fn temporaries_for(arguments: [Expr]) -> Int {
  tree = Expr.block([:declare_shared("kept", b), call("f", arguments)])
  code = emit_value(tree, c_with_long, Options { locals: ["a"] })
  code.setup.names.size - 1
}

test "no call can disturb a variable's address, though it can what's there" {
  address = Expr.prefix("&", :variable(each("a", "g", "kept")))
  later = each(act("h"), after("h", b))
  expect temporaries_for([address, later]) == 0 and temporaries_for([act("h"), address]) == 0
  expect temporaries_for([:prefix("*", address), later]) == 1
}

const address_of_x = Expr.prefix("&", :variable("x"))
const setting_x = Expr.block([:assign("x", :literal("1")), :literal("0")])

test "a variable's address isn't saved ahead of an assignment to it" {
  target = each(c, c_with_long)
  expect emit(call("f", [address_of_x, setting_x]), target).text == "x = 1;\nf(&x, 0);\n"
}

test "nor is it saved ahead of anything else, however the variable is declared" (seed: Int) {
  var trees = Trees(seed, [:dereference], has_changing_receivers: false)
  later = Expr.block([:when(a, trees.expression()), setting_x])
  address = each(
    address_of_x,
    Expr.typed("long *", address_of_x),
    Expr.prefix("&", :typed("long", :variable("x"))),
    after("h", address_of_x),
  )

  start = each(b, Expr.declare("x", b), Expr.declare_shared("x", b))
  use = each(call("f", [address, later]), Expr.statement("*$1 = $2", [address, later]))
  options = Options { locals: if seed % 2 == 0 { ["x"] } else { [] } }
  expect not emit(:block([start, use]), c_with_long, options).text.contains("= &")
}

test "what's read through an address is saved ahead of an assignment, even to a local" {
  (reading, text) = each(
    (Expr.prefix("*", address_of_x), "*(&x)"),
    (Expr.call("load", :reads, [:conditional(a, address_of_x, b)]), "load(a ? &x : b)"),
    (Expr.form("$1->size", :pure, [address_of_x]), "(&x)->size"),
  )

  tree = call("f", [:typed("int", reading), setting_x])
  expect emit(tree, c, Options { locals: ["x"] }).text == "int t1 = {text};\nx = 1;\nf(t1, 0);\n"
}

test "an address follows its variable when that's renamed" {
  tree = Expr.block([:declare_shared("x", :typed("int", b)), call("f", [address_of_x])])
  expect emit(tree, c, Options { reserved: ["x"] }).text == "int x_2 = b;\nf(&x_2);\n"
}
