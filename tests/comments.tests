// What a comment says never changes what the code does.

import hoist { Comment, Expr, Options, Target, emit }
import hoist/targets { c, javascript, python }
import ./support/sample_targets { bare_target }
import ./trees { a, after, b, call, number, plus, python_for }

test "a comment doesn't take a line out of its branch, or indent a string" {
  lines = "reconnect()  # don't wait\nresend()  # it's slow :(\nlog(\"# (\")\nx = '''a\nb'''"
  expect python_for(:when(:variable("retry"), :statement(lines, []))).lines() == [
    "if retry:",
    "    reconnect()  # don't wait",
    "    resend()  # it's slow :(",
    `    log("# (")`,
    "    x = '''a",
    "b'''",
  ]
}

test "nor does it hide a name" {
  use = Expr.statement("/* don't */ total += n /* it's outside */", [])
  expect emit(:block([:declare("n", :typed("int", a)), use]), c).names == ["n_2"]
}

test "nor is its last comma taken to protect an operand" {
  expect python_for(:form("f(2 *  # twice,\n$1)", :writes, [plus(a, b)]))
    == "f(2 *  # twice,\n(a + b))"
}

test "a word in a comment gets a declaration renamed" {
  expect python_for(:block([:declare("total", a), :statement("flush()  # total so far", [])]))
    == "total_2 = a\nflush()  # total so far"
}

test "a dollar sign has to be doubled in a pattern's comment too" {
  expect python_for(:statement("pay()  # costs $$5", [])) == "pay()  # costs $5"
  expect python_for(:statement("pay()  # costs $5", [])) fails :unknown_hole(_, "5")
}

// "n" is a local, and the trees have no other word of these.
const sayings: List<Text> = [
  "'",
  `"`,
  "`",
  "'''",
  "(",
  ")",
  "[",
  "]",
  `{`,
  `}`,
  ",",
  " = ",
  ".",
  "->",
  "#",
  "//",
  "/* ",
  `\ `,
  " n ",
  " new ",
]

// Emits the comment in each place where the text around it is read.
fn code_with(comment: Str, target: Target) -> Text {
  sum = plus(a, b)
  items: List<Expr> = [
    :declare("mine", a),
    :statement("f() {comment}\ng() {comment}\nh('''\n''')", []),
    :statement("f({comment} mine {comment})\ng(2 * {comment}$1, {comment}$2 {comment})", [
      sum,
      sum,
    ]),
    call("f", [:variable("n"), :block([:statement("g({comment})", []), a])]),
    call("rows[{comment} 0].run", [:assign("n", a)]),
    call("f", [:form("$1 + {comment} 1", :pure, [a]), :literal("1 + {comment} 1")]),
    :return_value(:infix(:form("f({comment} $1) - f({comment})", :pure, [a]), "*", number(2))),
  ]

  own = Target { ..target, default_type: "long", if_end: "end {comment}\nend {comment}" }
  emit(:when(a, :block(items)), own, Options { locals: ["n"] }).text
}

test "what a comment says makes no difference to the code around it" (picks: [u8]) {
  (target, start, end) = each(
    (python, "#", "\n"),
    (javascript, "//", "\n"),
    (javascript, "/*", "*/"),
    (c, "//", "\n"),
    (c, "/*", "*/"),
  )

  said = "~{picks.map(pick => sayings[Int(pick) % sayings.size]).join("")}"
  expect code_with("{start}{said}{end}", target)
    == code_with("{start}~{end}", target).replace("~", said)
}

test "nothing in a string, a regular expression or another language starts a comment" {
  (text, target) = each(
    (`"#"`, python),
    ("a // b", python),
    ("this.#out", javascript),
    (`'http://'`, javascript),
    (`/\//, /[/*]/`, javascript),
    ("`$\{a /* ` */} //`", javascript),
    (`"/*"`, c),
  )

  statement = Expr.statement("f({text.replace("$", "$$")})\ng()", [])
  expect emit(statement, target, Options { depth: 1 }).text.contains("\n{target.indent}g()")
}

test "a spread or a keyword argument is printed as it is after any comment" {
  (comment, pattern) = (each("# first", "# old=1,"), each("*$1", "key=$1"))
  expect python_for(:form("f({comment}\n$1)", :writes, [:form(pattern, :reads, [a])]))
    == "f({comment}\n{pattern.replace("$1", "a")})"
}

test "a target of one's own has no comments until it says how they're written" {
  statement = Expr.statement("f() -- (\n--[[ (\n' ]] g('')\nh()", [])
  plain = Target { ..bare_target, perform: "$value", indent: ">" }
  expect emit(statement, plain, Options { depth: 1 }).text == ">f() -- (\n--[[ (\n' ]] g('')\nh()\n"

  lua = Target {
    ..plain,
    comments: [Comment { start: "--" }, Comment { start: "--[[", end: "]]" }],
  }

  expect emit(statement, lua, Options { depth: 1 }).text
    == ">f() -- (\n>--[[ (\n>' ]] g('')\n>h()\n"
}

test "a comment in a call's name doesn't hide its receiver" {
  function = "a.out // see b.c\n.write"
  expect emit(call(function, [after("rotate", b)]), javascript).text
    == "let t1 = a.out;\nrotate();\nt1 // see b.c\n.write(b);\n"
}

const noted = Expr.form("$1 + 1  # note", :pure, [a])

test "a comment at the end of an operand or a condition doesn't swallow what follows" {
  value = each(noted, Expr.literal("a + 1  # note"))
  expect python_for(:return_value(:infix(value, "*", b))) == "return (a + 1  # note\n) * b"
  expect python_for(call("f", [value, b])) == "f(a + 1  # note\n, b)"
  expect python_for(:form("f($1)", :writes, [value])) == "f(a + 1  # note\n)"
  expect python_for(:when(value, :break_loop)) == "if (a + 1  # note\n):\n    break"
  expect python_for(:while_loop(value, :break_loop)) == "while (a + 1  # note\n):\n    break"
}

test "one at the end of a statement is left there" {
  expect python_for(:block([:assign("b", noted), :return_value(noted)]))
    == "b = a + 1  # note\nreturn a + 1  # note"
}
