// The text that names a call's function.

import hoist { Expr, emit }
import hoist/targets { javascript }
import ./trees { a, b, python_for }

test "a string's prefix isn't taken for a variable" {
  expect python_for(:block([:declare("b", a), :call("b''.join", :writes, [b])]))
    == "b_2 = a\nb''.join(b_2)"
}

test "nor is a keyword that starts a call" {
  tree = Expr.block([:declare("new", a), :call("new Row", :writes, [:variable("new")])])
  expect emit(tree, javascript).text == "let new_2 = a;\nnew Row(new_2);\n"
}
