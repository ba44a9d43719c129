// JavaScript's regular expressions, in which a quote or a bracket opens nothing.

import hoist { Expr, Options, emit }
import hoist/targets { javascript }
import ./trees { a, call, number }

const s = Expr.variable("s")

fn doubled(pattern: Str) -> Expr {
  :return_value(:infix(:form(pattern, :pure, [s]), "*", number(2)))
}

test "a bracket in a regular expression doesn't cost a form its parentheses" {
  expect emit(doubled(`$1.split(/\(/).length - 1`), javascript).text
    == `return (s.split(/\(/).length - 1) * 2;` + "\n"
}

test "a quote in one doesn't hide a name" {
  form = Expr.form(`$1.replace(/'/g, apos).split(/'/)`, :pure, [s])
  tree = Expr.block([:declare("apos", :literal(`"mine"`)), :return_value(form)])
  expect emit(tree, javascript).text.lines()
    == [`let apos_2 = "mine";`, `return s.replace(/'/g, apos).split(/'/);`]
}

const parts: List<Text> = [
  "'",
  `"`,
  "`",
  `\(`,
  `\)`,
  `\[`,
  `\]`,
  `{`,
  `}`,
  `\/`,
  `\/\/`,
  `\\`,
  "[(]",
  "[/*]",
  `[\]/']`,
  " ",
]

// Emits the text where its quotes and brackets decide parentheses, indentation, a name and a
// temporary. It's there twice, since a lone quote opens nothing.
fn code_with(text: Str) -> Text {
  pattern = text.replace("$", "$$")
  emit(
    :when(a, :block([
      :declare("mine", a),
      :statement("f({pattern})\ng({pattern})", []),
      call("f", [:form("g({pattern}, mine, n, {pattern})", :reads, []), :assign("n", a)]),
      doubled("$1.split({pattern}).length - f({pattern})"),
    ])),
    javascript,
    Options { locals: ["n"] },
  ).text
}

test "what a regular expression matches makes no difference to the code around it" (picks: [u8]) {
  before = each("", "a, ", "a || ", "!", "a ? a : ", "a => ", "typeof ", "a / ", "\n")
  expression = "/-{picks.map(pick => parts[Int(pick) % parts.size]).join("")}/"
  expect code_with(before + expression) == code_with("{before}/-/").replace("/-/", expression)
}

test "a division doesn't start one" {
  divided = each("a", "a ", "1.", "f(a)", "a[0]", "'a'", "a++ ", "a-- ", "this", "a.in", "größe")
  text = "{divided}/ f(2 / 3)"
  expect code_with(text) == code_with("(-)").replace("(-)", text)
}

test "nor does a slash in a template, even one that's inside another" {
  text = each(
    `~</b>(~`,
    `~${a ? ~</b>(~ : ~http://~}~`,
    `~${{a}.f(~(${~'~}~)} /~`,
    `~${a.split(/~{/)}~`,
    `~\${ (~`,
  ).replace("~", "`")

  expect code_with(text) == code_with("(-)").replace("(-)", text)
}
