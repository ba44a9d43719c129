// Forms that can only be an argument, such as a spread.

import hoist { Effect, Expr, Target, emit }
import hoist/targets { c, javascript, python }
import ./trees { a, act, after, answer, b, call, python_for }

fn f(take arguments: List<Expr>) -> Expr { call("f", arguments) }

fn only_an_argument(pattern: Str) -> Text {
  "`{pattern}` is only an argument, and can't stand by itself. "
    + "Move it into the pattern of the whole call"
}

test "a keyword argument isn't saved as a positional one" {
  tree = f([:form("key=$1", :pure, [act("g")]), :form("other=$1", :pure, [after("h", a)])])
  expect answer(tree, python) == only_an_argument("key=$1")
}

test "nor is a spread" {
  (pattern, target) = each(("*$1", python), ("...$1", javascript))
  tree = f([:form(pattern, :reads, [:variable("xs")]), after("h", a)])
  expect answer(tree, target) == only_an_argument(pattern)
}

test "nor is a keyword argument whose name is an operand" {
  tree = f([:form("$1=$2", :pure, [:literal("key"), act("g")]), after("h", a)])
  expect emit(tree, python) fails :only_an_argument("$1=$2")
}

test "one that stays in its call is printed there" {
  expect answer(f([act("g"), :form("key=$1", :pure, [after("h", a)])]), python)
    == "t1 = g()\nh()\nf(t1, key=a)\n"
}

test "a comparison or a dereference is saved like any value" {
  expect answer(f([:form("key==$1", :reads, [a]), after("h", a)]), python)
    == "t1 = key==a\nh()\nf(t1, a)\n"
  expect answer(f([:typed("int", :form("*$1", :reads, [:variable("p")])), after("h", a)]), c)
    == "int t1 = *p;\nh();\nf(t1, a);\n"
}

// Puts the form in each place from which it could end up in a variable, or as a statement.
fn places(form: Expr) -> List<Expr> {
  sources: List<Expr> = [
    form,
    :typed("Row", form),
    after("g", form),
    :conditional(b, after("g", form), b),
    :either(b, after("g", form)),
  ]

  sources.flat_map(source => [
    source,
    :assign("b", source),
    :block([:declare("x", source)]),
    f([source]),
    f([act("h"), source]),
    f([source, after("h", b)]),
    f([source, :assign("b", b)]),
    :form("[$1, $2]", :pure, [source, after("h", b)]),
    :statement("print($1)", [source]),
  ])
}

// Whether the code has the text as a whole statement, or as all that's given to a variable.
fn stands_alone(text: Str, code: Str) -> Bool {
  code.lines().any(line => line.trim_chars(ascii_set(" ;")).split_text(" = ").last() == text)
}

test "an argument is refused just where a value would stand alone, and otherwise printed as one" {
  (pattern, target) = each(
    ("...$1", javascript),
    ("... $1.rows", javascript),
    ("*$1", python),
    (" **$1", python),
    ("key=$1", python),
    ("größe_2 = -$1", python),
    ("key=$1==0", python),
  )

  effect = each(Effect.all)
  with_value = places(:form("-$1", effect, [a]))
  for at, tree in places(:form(pattern, effect, [a])) {
    code = emit(with_value[at], target).text
    expect answer(tree, target)
      == if stands_alone("-a", code) {
        only_an_argument(pattern)
      } else {
        code.replace("-a", pattern.replace("$1", "a"))
      }
  }
}

test "what only looks like an argument is never refused" {
  (pattern, target) = each(
    ("key == $1", python),
    ("key <= $1", python),
    ("dict(key=$1)", python),
    ("'key=' + $1", python),
    ("lambda key=$1: key", python),
    ("... is $1", python),
    ("key=$1", javascript),
    ("*$1", Target { ..c, default_type: "Row" }),
  )

  for tree in places(:form(pattern, :writes, [a])) { expect emit(tree, target) succeeds }
  expect emit(:statement(each("key = $1", "*rest, last = $1"), [a]), python) succeeds
}

fn keyword(take value: Expr) -> Expr { :form("key=$1", :pure, [value]) }

fn spread(take value: Expr) -> Expr { :form("*$1", :reads, [value]) }

test "a spread can't overtake a keyword argument, as Python would have it do" {
  expect emit(f([keyword(act("a")), spread(act("b"))]), python) fails :spread_after_keyword
}

test "it can come first, or spread keywords, or follow one that it can't disturb" {
  expect answer(f([spread(act("b")), keyword(act("a"))]), python) == "f(*b(), key=a())\n"
  expect answer(f([keyword(act("a")), :form("**$1", :reads, [act("b")])]), python)
    == "f(key=a(), **b())\n"
  expect answer(f([:form("key=1", :pure, []), spread(:variable("xs"))]), python)
    == "f(key=1, *xs)\n"
  expect answer(f([spread(:variable("xs")), keyword(act("xs.pop"))]), python)
    == "f(*xs, key=xs.pop())\n"
}

test "statements are lifted out of a keyword argument and a spread in their order" {
  tree = f([keyword(after("note", a)), spread(after("load", b))])
  expect python_for(tree) == "note()\nload()\nf(key=a, *b)"
}
