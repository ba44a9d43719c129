// Forms that can only be an argument, such as a spread.

import hoist { Expr, Target, emit }
import hoist/targets { c, javascript, python }
import ./trees { a, act, after }

fn f(take arguments: List<Expr>) -> Expr { :call("f", :writes, arguments) }

// Returns the code, or else why the tree is refused.
fn answer(tree: Expr, target: Target) -> Text {
  emit(tree, target).text catch problem { "{problem}" }
}

fn refusal(pattern: Str) -> Text {
  "`{pattern}` is only an argument, and can't stand by itself. "
    + "Move it into the pattern of the whole call"
}

test "a keyword argument isn't saved as a positional one" {
  tree = f([:form("key=$1", :pure, [act("g")]), :form("other=$1", :pure, [after("h", a)])])
  expect answer(tree, python) == refusal("key=$1")
}

test "nor is a spread" {
  (pattern, target) = each(("*$1", python), ("...$1", javascript))
  tree = f([:form(pattern, :reads, [:variable("xs")]), after("h", a)])
  expect answer(tree, target) == refusal(pattern)
}

test "one that stays in its call is printed there" {
  expect answer(f([act("g"), :form("key=$1", :pure, [after("h", a)])]), python)
    == "t1 = g()\nh()\nf(t1, key=a)\n"
}

test "a comparison or a dereference is saved like any value" {
  expect answer(f([:form("key==$1", :reads, [a]), after("h", a)]), python)
    == "t1 = key==a\nh()\nf(t1, a)\n"
  expect answer(f([:typed("int", :form("*$1", :reads, [:variable("p")])), after("h", a)]), c)
    == "int t1 = *p;\nh();\nf(t1, a);\n"
}
