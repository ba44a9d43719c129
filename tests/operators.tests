// Compares the targets' operator tables with what each language's reference says.

import hoist { Expr, Operator, Options, Target, emit }
import hoist/targets { c, javascript, python }
import ./trees { a, after, b, call, number, plus, value_for }

// Lists the target's infix operators from the loosest to the tightest, a level to each item.
fn levels(target: Target) -> List<Text> {
  operators = (target.infix_operators + [target.and_operator, target.or_operator]).sorted_by(
    operator => operator.precedence
  )

  operators.chunks_by(operator => (operator.precedence, operator.grouping)).map(level => {
    is_alone = operators.count(each => each.precedence == level[0].precedence) == level.size
    grouping = if is_alone { level[0].grouping.name } else { "mixed" }
    "{grouping}: {level.map(operator => operator.symbol).join(" ")}"
  })
}

// JavaScript isn't run, so nothing else checks its table. test/real_precedence.stet has the others.
test "JavaScript's operators bind as its grammar says" {
  expect levels(javascript) == [
    "left: ||",
    "left: &&",
    "left: |",
    "left: ^",
    "left: &",
    "neither: == != === !==",
    "neither: < <= > >=",
    "left: << >> >>>",
    "left: + -",
    "left: * / %",
    "right: **",
  ]
}

test "in JavaScript, ** is never left to compete with a prefix operator" {
  symbol = each("+", "-", "~", "typeof ")
  expect value_for(:infix(:prefix(symbol.trim(), a), "**", b), javascript) == "({symbol}a) ** b"
  expect value_for(:prefix(symbol.trim(), :infix(a, "**", b)), javascript) == "{symbol}(a ** b)"
  expect value_for(:infix(:negation(a), "**", b), javascript) == "(!a) ** b"
  expect value_for(:negation(:infix(a, "**", b)), javascript) == "!(a ** b)"
}

test "C's pointer operators bind more tightly than any infix one" {
  symbol = each("*", "&")
  expect value_for(:prefix(symbol, :infix(a, "*", b)), c) == "{symbol}(a * b)"
}

const options = Options { locals: ["a", "b"] }

// Lists the uses of the target's operators that pass the test.
fn uses_where(target: Target, passes: fn(Expr) -> Bool fails hoist.Problem) -> Text {
  uses = target.infix_operators.map(operator => Expr.infix(a, operator.symbol, b))
    + target.prefix_operators.map(operator => Expr.prefix(operator.symbol, a))

  uses.filter(use => passes(use)).filter_map(use => value_for(use, target)).join(", ")
}

fn kept_when_unused(target: Target) -> Text {
  uses_where(target, use => not emit(use, target, options).text.is_empty())
}

// These can throw or trap.
test kept_when_unused {
  javascript => ""
  python     => "a << b, a >> b, a / b, a // b, a % b, a ** b"
  c          => "a / b, a % b, *a"
}

fn saved_before_a_side_effect(target: Target) -> Text {
  uses_where(target, use => {
    not emit(
      call("f", [use, after("g", a)]),
      Target { ..target, default_type: "int" },
      options,
    ).names.is_empty()
  })
}

// The README shows this.
const python_for_numbers = Target {
  ..python,
  infix_operators: python.infix_operators.map(each => Operator { ..each, reads_objects: :no }),
}

// Those that can throw or trap, and the ones that read something that a call could change.
test saved_before_a_side_effect {
  javascript         => ""
  python_for_numbers => "a in b, a << b, a >> b, a / b, a // b, a % b, a ** b"
  c                  => "a / b, a % b, *a"
}

const xs = Expr.variable("xs")
const ys = Expr.variable("ys")

// Emits `f(operands, { xs.append(1); 0 })`.
fn before_an_append(operands: [Expr]) -> Text {
  append = Expr.block([call("xs.append", [number(1)]), number(0)])
  emit(call("f", operands + [append]), python, Options { locals: ["xs", "ys", "n"] }).text
}

test "lists are compared before a later operand changes one" {
  expect before_an_append([:infix(xs, "==", ys)]) == "t1 = xs == ys\nxs.append(1)\nf(t1, 0)\n"
}

test "they're also joined and repeated first, but a sum with a number can wait, and so can `is`" {
  operands: List<Expr> = [
    plus(xs, ys),
    :infix(xs, "*", number(2)),
    plus(:variable("n"), number(1)),
    :infix(xs, "is", ys),
  ]
  expect before_an_append(operands)
    == "t1 = xs + ys\nt2 = xs * 2\nxs.append(1)\nf(t1, t2, n + 1, xs is ys, 0)\n"
}

// Lists Python's infix operators that are put off past the append.
fn left_waiting(left: Expr, right: Expr) -> Text {
  python.infix_operators
    .map(operator => operator.symbol)
    .filter(symbol => not before_an_append([:infix(left, symbol, right)]).starts_with("t1 ="))
    .join(" ")
}

test left_waiting {
  xs, :prefix("-", number(1))           => "is"
  xs, :block([number(1)])               => "is"
  xs, ys                                => "is"
  xs, :literal("[1]")                   => "is"
  xs, number(1)                         => "== != < <= > >= is | ^ & + -"
  :typed("float", :literal("-2.5")), xs => "== != < <= > >= is | ^ & + -"
}

test "a number doesn't weaken an effect that the caller gave an operator" {
  effect = each(hoist.Effect.reads, :may_fail, :writes)
  infix_operators = python.infix_operators.map(operator => Operator { ..operator, effect })
  tree = call("f", [plus(a, number(1)), after("g", b)])
  expect emit(tree, Target { ..python, infix_operators }, options).names == ["t1"]
}
