// Prints one tree in four languages. In a language where everything is an expression, it would be:
//
//     let total = 0
//     while { item = readItem(); item != 0 } {
//       total = total + score(nextId(), if isValid(item) { weigh(item) } else { return -1 })
//       total < 100 or { warn(total); confirm() } or break
//     }
//     return total + if verbose { report(total); 1 } else { 0 }

import hoist { Expr, Options, Target }
import hoist/targets { operators }

// A target of our own. Go has no conditional expression, and doesn't say whether a variable is read
// before or after a call in the same expression.
const go: Target = Target {
  infix_operators: operators("== != <", 3, :neither) + operators("+ -", 4),
  prefix_operators: operators("-", 20),
  conditional: none,
  define: "$name := $value",
  declare: "var $name $type",
  assign: "$name = $value",
  perform: "$value",
  return_value: "return $value",
  return_nothing: "return",
  break_loop: "break",
  continue_loop: "continue",
  if_start: `if $condition {`,
  else_if: `} else if $condition {`,
  while_start: `for $condition {`,
  endless_loop_start: `for {`,
  indent: "\t",
  boolean_type: "bool",
  evaluates_in_order: false,
}

fn int(take expr: Expr) -> Expr { :typed("int", expr) }

fn total_of_scores() -> Expr {
  (item, total) = (Expr.variable("item"), Expr.variable("total"))
  has_item =
    Expr.block([:assign("item", :call("readItem", :writes, [])), :infix(item, "!=", :literal("0"))])

  weight = Expr.conditional(
    :call("isValid", :pure, [item]),
    :call("weigh", :pure, [item]),
    :return_value(:literal("-1")),
  )

  score = Expr.call("score", :pure, [int(:call("nextId", :writes, [])), weight])
  may_go_on = Expr.either(
    :infix(total, "<", :literal("100")),
    :block([:call("warn", :writes, [total]), :call("confirm", :writes, [])]),
  )

  reports = Expr.conditional(
    :variable("verbose"),
    :block([:call("report", :writes, [total]), :literal("1")]),
    :literal("0"),
  )

  :block([
    :declare("total", int(:literal("0"))),
    :while_loop(has_item, :block([
      :assign("total", :infix(total, "+", score)),
      :either(may_go_on, :break_loop),
    ])),
    :return_value(:infix(total, "+", int(reports))),
  ])
}

fn main() {
  options = Options { locals: ["item", "verbose"], depth: 1 }
  languages = [
    ("JavaScript", targets.javascript),
    ("Python", targets.python),
    ("C", targets.c),
    ("Go", go),
  ]
  for (name, target) in languages {
    Console.print("{name}:\n{hoist.emit(total_of_scores(), target, options).text}")
  }
}
