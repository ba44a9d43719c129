// JavaScript's regular expressions, in which a quote or a bracket opens nothing.

import hoist { Expr, emit }
import hoist/targets { javascript }
import ./trees { number }

const s = Expr.variable("s")

fn doubled(pattern: Str) -> Expr {
  :return_value(:infix(:form(pattern, :pure, [s]), "*", number(2)))
}

test "a bracket in a regular expression doesn't cost a form its parentheses" {
  expect emit(doubled(`$1.split(/\(/).length - 1`), javascript).text
    == `return (s.split(/\(/).length - 1) * 2;` + "\n"
}

test "a quote in one doesn't hide a name" {
  form = Expr.form(`$1.replace(/'/g, apos).split(/'/)`, :pure, [s])
  tree = Expr.block([:declare("apos", :literal(`"mine"`)), :return_value(form)])
  expect emit(tree, javascript).text.lines()
    == [`let apos_2 = "mine";`, `return s.replace(/'/g, apos).split(/'/);`]
}
