// JavaScript's `new`, which takes the first pair of parentheses after it as its arguments.

import hoist { Expr, emit, emit_value }
import hoist/targets { javascript }
import ./trees { act, x }

fn returned(pattern: Str, constructor: Expr) -> Text {
  emit(:return_value(:form(pattern, :writes, [constructor, x])), javascript).text
}

test returned {
  "new $1.Row($2)", act("loadUi")   => "return new (loadUi()).Row(x);\n"
  "new $1.Row($2)", :variable("ui") => "return new ui.Row(x);\n"
  "new $1($2)", act("pick")         => "return new (pick())(x);\n"
}

// Each of these can follow a constructor. The Bool says whether it makes a call.
const suffixes: List<(Text, Bool)> = [
  ("$1.Row", false),
  ("$1[f()]", false),
  ("$1['(']", false),
  ("$1()", true),
  ("$1.get(0)", true),
]

test "an operand of `new` gets parentheses just if it has a call of its own" (picks: [u8]) {
  var (operand, has_call) = each(
    (x, false),
    (Expr.literal("(pick())"), false),
    (Expr.literal("pick()"), true),
    (act("ui.pick"), true),
  )

  for pick in picks.first_items(3) {
    (pattern, is_call) = suffixes[Int(pick) % suffixes.size]
    operand = :form(pattern, :writes, [operand])
    has_call = has_call or is_call
  }

  text = emit_value(operand, javascript).value else panic("it doesn't jump")
  pattern = each("new $1", "f(new  $1.Row)", "await new\n$1()", "new /* a */ $1", "new // a\n $1")
  expect emit_value(:form(pattern, :writes, [operand]), javascript).value
    == pattern.replace("$1", if has_call { "({text})" } else { text })
}

test "no other hole gives a call parentheses" {
  pattern =
    each("renew $1", "new Row($1)", "new ui[$1]", "new Row + $1", "'new ' + $1", "/* new */ $1")
  expect emit_value(:form(pattern, :writes, [act("pick")]), javascript).value
    == pattern.replace("$1", "pick()")
}
