// Methods on a target that doesn't save receivers, where a temporary would be a copy of the object.

import hoist { Expr, Options, Target, emit }
import hoist/targets { c }
import ./trees { act, call, x }

// This is as much of the demo's Go as these tests print.
const go = Target {
  infix_operators: [],
  prefix_operators: [],
  conditional: none,
  define: "$name := $value",
  declare: "var $name $type",
  assign: "$name = $value",
  perform: "$value",
  return_value: "return $value",
  evaluates_in_order: false,
}

const other = Expr.variable("other")

fn writing(take argument: Expr) -> Expr {
  :block([
    :declare_shared("buf", :literal(`bytes.Buffer{}`)),
    call("buf.WriteString", [argument]),
    :return_value(act("buf.String")),
  ])
}

test "a method runs on a shared variable itself" {
  expect emit(writing(act("next")), go).text.lines()
    == [`buf := bytes.Buffer{}`, "buf.WriteString(next())", "return buf.String()"]
}

test "it's refused if its arguments assign to that variable" {
  expect emit(writing(:block([:assign("buf", other), x])), go) fails _
}

test "a local that a statement names isn't copied either" {
  tree = Expr.block([:statement("dev->count++", []), call("dev->write", [act("next")])])
  expect emit(tree, c, Options { locals: ["dev"] }).text == "dev->count++;\ndev->write(next());\n"
}
