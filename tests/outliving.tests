// Variables that can still be seen after a throw.

import hoist { Effect, Expr, Handler, Options, emit }
import hoist/targets { python }
import ./trees { act, call, catching, finally, number, or_else }

const options = Options { locals: ["n", "s"] }
const parse = parse_as(:writes)
const use_n = call("use", [:variable("n")])

fn parse_as(effect: Effect) -> Expr { :call("parse", effect, [:variable("s")]) }

// A call whose first operand may throw before its second assigns to the variable.
fn race(name: Str, take first: Expr = parse) -> Expr {
  call("f", [first, :block([:assign(name, number(1)), number(0)])])
}

test "an operand that may throw runs before a later one assigns to what a handler can see" {
  expect emit(or_else(race("n"), use_n), python, options).text == """
    try:
        t1 = parse(s)
        n = 1
        f(t1, 0)
    except Exception:
        use(n)

    """
}

test "outside a try, nothing looks at a local after a throw" {
  expect emit(race("n"), python, options).text == "n = 1\nf(parse(s), 0)\n"
}

test "nor can anything see what the try's body declares" {
  assigned = Expr.block([:assign("m", number(1)), :variable("m")])
  body = Expr.block([:declare("m", number(0)), call("f", [parse, assigned])])
  expect emit(or_else(body, use_n), python, options).text == """
    try:
        m = 0
        m = 1
        f(parse(s), m)
    except Exception:
        use(n)

    """
}

fn with_m(take body: Expr) -> Expr { :block([:declare("m", number(0)), body]) }

fn with_e(take body: Expr) -> List<Handler> { [Handler { name: "e", body }] }

fn is_saved(tree: Expr) -> Bool { emit(tree, python, options).text.contains("t1 = parse(s)") }

test is_saved {
  finally(race("n"), use_n)                             => true
  with_m(or_else(race("m"), use_n))                     => true
  with_m(or_else(or_else(race("m"), use_n), use_n))     => true
  or_else(with_m(or_else(race("m"), use_n)), use_n)     => true
  or_else(or_else(with_m(race("m")), use_n), use_n)     => false
  :block([or_else(act("g"), use_n), race("n")])         => false
  or_else(race("n", parse_as(:may_fail)), use_n)        => true
  or_else(race("n", parse_as(:reads)), use_n)           => false

  // A throw from a handler only reaches the cleanup, which doesn't see the error.
  or_else(act("g"), race("n"))                          => false
  :attempt(act("g"), with_e(race("n")), use_n)          => true
  :attempt(act("g"), with_e(race("e")), use_n)          => false
  catching(act("g"), with_e(or_else(race("e"), use_n))) => true
  or_else(or_else(act("g"), race("n")), use_n)          => true
  or_else(with_m(or_else(act("g"), race("m"))), use_n)  => false

  // One from a cleanup goes outward.
  finally(act("g"), race("n"))                          => false
  or_else(finally(act("g"), race("n")), use_n)          => true
}

test "only a try around the operand counts, and not one around the assignment" {
  assignment = Expr.assign("n", number(1))
  tree = call("f", [parse, each(or_else(assignment, number(0)), finally(number(0), assignment))])
  expect not is_saved(tree) and is_saved(or_else(tree, use_n))
}
