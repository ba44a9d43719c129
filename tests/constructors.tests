// JavaScript's `new`, which takes the first pair of parentheses after it as its arguments.

import hoist { Expr, emit, emit_value }
import hoist/targets { javascript }
import ./trees { act, x }

fn returned(pattern: Str, constructor: Expr) -> Text {
  emit(:return_value(:form(pattern, :writes, [constructor, x])), javascript).text
}

test returned {
  "new $1.Row($2)", act("loadUi")   => "return new (loadUi()).Row(x);\n"
  "new $1.Row($2)", :variable("ui") => "return new ui.Row(x);\n"
  "new $1($2)", act("pick")         => "return new (pick())(x);\n"
}
