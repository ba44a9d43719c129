import ./code { Operation }
import ./target { Target }
import ../targets { operators }

const sample = Target {
  infix_operators: operators("<", 5, :neither)
    + operators("+ -", 8)
    + operators("*", 9)
    + operators("**", 20, :right),
  prefix_operators: operators("- typeof", 20),
}

const a = Value.literal("a")
const b = Value.literal("b")

fn printed(value: Value) -> Text {
  var names = Names(Set(), Set())
  print_value(value, Syntax(sample), edit names)
}

fn infix(left: Value, symbol: Str, right: Value) -> Value {
  operator = sample.infix_operators.first_where(each => each.symbol == symbol) else panic("unknown")
  :apply(Operation { notation: :infix(operator), effect: :pure }, [left, right])
}

fn prefix(symbol: Str, operand: Value) -> Value {
  operator =
    sample.prefix_operators.first_where(each => each.symbol == symbol) else panic("unknown")
  :apply(Operation { notation: :prefix(operator), effect: :pure }, [operand])
}

test "parentheses follow precedence and grouping" {
  expect printed(infix(infix(a, "*", b), "+", a)) == "a * b + a"
  expect printed(infix(infix(a, "+", b), "*", a)) == "(a + b) * a"
  expect printed(infix(infix(a, "-", b), "-", infix(a, "-", b))) == "a - b - (a - b)"
  expect printed(infix(infix(a, "**", b), "**", infix(a, "**", b))) == "(a ** b) ** a ** b"
  expect printed(infix(infix(a, "<", b), "<", infix(a, "<", b))) == "(a < b) < (a < b)"
  expect printed(:logic(:both, :logic(:either, a, b), :negation(a))) == "(a || b) && !a"
}

test "a prefix operator never runs into its operand" {
  expect printed(prefix("-", prefix("-", a))) == "-(-a)"
  expect printed(prefix("-", :literal("-1"))) == "-(-1)"
  expect printed(prefix("typeof", a)) == "typeof a"
}

test "a literal gets parentheses only if it could come apart" {
  expect printed(infix(a, "*", :literal("-1"))) == "a * -1"
  expect printed(infix(:literal("-1"), "**", a)) == "(-1) ** a"
  expect printed(infix(:literal("-1 + 2i"), "*", :literal(`"a b"`))) == `(-1 + 2i) * "a b"`
}

test "a conditional gets parentheses as an operand, but not as an argument" {
  choice = Value.conditional(a, b, a)
  expect printed(infix(choice, "+", b)) == "(a ? b : a) + b"
  expect printed(:conditional(infix(a, "<", b), b, choice)) == "a < b ? b : (a ? b : a)"

  call = Operation { notation: :call(none, ".f"), effect: :writes }
  expect printed(:apply(call, [a, choice, b])) == "a.f(a ? b : a, b)"
}
