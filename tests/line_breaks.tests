// Statements and patterns of more than one line.

import hoist { Expr, Options, Target, emit }
import hoist/targets { python }
import ./reader { small_target }
import ./support/random_trees { Trees }
import ./trees { a, b, python_for }

test "every line of a statement stays in its branch" {
  expect python_for(:when(a, :statement("lock()\nsend($1)", [b])))
    == "if a:\n    lock()\n    send(b)"
}

test "so does every line of a target's pattern" {
  target = Target { ..python, return_value: "unlock()\nreturn $value" }
  expect emit(:when(a, :return_value(b)), target).text == "if a:\n    unlock()\n    return b\n"
}

fn noted(line: Str) -> Text { "note\n{line}" }

const two_line_target = Target {
  ..small_target,
  define: noted(small_target.define),
  declare: noted("let $name;"),
  assign: noted(small_target.assign),
  perform: noted(small_target.perform),
  return_value: noted(small_target.return_value),
  return_nothing: noted(small_target.return_nothing),
  break_loop: noted(small_target.break_loop),
  continue_loop: noted(small_target.continue_loop),
  if_start: noted(small_target.if_start),
  else_if: noted("elif $condition"),
  else_start: noted(small_target.else_start),
  if_end: noted("end"),
  while_start: noted(small_target.while_start),
  endless_loop_start: noted(small_target.endless_loop_start),
  loop_end: noted("end"),
  empty_body: noted("pass"),
}

test "code that's a level deeper has every line indented" (seed: Int) {
  var trees = Trees(seed)
  tree = Expr.statement(noted("use($1)"), [trees.expression()])
  lines = emit(tree, two_line_target).text.lines().map(line => "    {line}\n")
  expect emit(tree, two_line_target, Options { depth: 1 }).text == lines.join("")
}

test "a line break in a string, in brackets or in an operand is left as it was" {
  text = each("'''a\nb'''", "'''a 'b\nc' d'''", "[[a\nb]]")
  expect python_for(:when(a, :statement("x = {text}\ny = $1", [:literal("<<END\nb\nEND")])))
    == "if a:\n    x = {text}\n    y = <<END\nb\nEND"
}
