import hoist { DoWhile, Expr, Target, emit }
import hoist/targets { c, javascript, python }
import ./support/sample_targets { bare_target, c_with_long }
import ./trees { a, act, after, b, call, finally, number, or_else, python_for, x }

const skipping = Expr.block([:when(act("skip"), :continue_loop), act("work")])
const line = Expr.variable("line")
const reading = Expr.do_while(:assign("line", act("read")), call("more", [line]))

test "JavaScript and C have their own do-while" {
  expect emit(reading, javascript).text.lines()
    == [`do {`, "  line = read();", `} while (more(line));`]

  n = Expr.variable("n")
  digits = Expr.do_while(:assign("n", :infix(n, "/", number(10))), :infix(n, ">", number(0)))
  expect emit(digits, c).text.lines() == [`do {`, "    n = n / 10;", `} while (n > 0);`]
}

test "what the body declares isn't seen by the condition" {
  body = Expr.block([
    :declare("x", act("next")),
    :when(call("done", [x]), :break_loop),
    call("use", [x]),
  ])

  expect emit(:do_while(body, x), javascript).text.lines() == [
    `do {`,
    "  let x_2 = next();",
    `  if (done(x_2)) {`,
    "    break;",
    `  }`,
    "  use(x_2);",
    `} while (x);`,
  ]

  expect python_for(:do_while(:block([:declare("x", a)]), x))
    == "while True:\n    x_2 = a\n    if not x:\n        break"
  expect emit(:do_while(:declare("x", a), x), javascript) fails :declared_outside_block("x")
}

test "a continue needs no flag in the target's own do-while" {
  expect emit(:do_while(skipping, :both(a, act("more"))), javascript).text.lines()
    == [`do {`, `  if (skip()) {`, "    continue;", `  }`, "  work();", `} while (a && more());`]
}

test "a condition whose statements are all left out has no setup" {
  expect emit(:do_while(:block([]), :block([a, b])), c).text.lines() == [`do {`, `} while (b);`]
}

const repeat_until = Target {
  ..bare_target,
  do_while: DoWhile { start: "repeat", end: "until not ($condition)" },
}

test "a target can describe its own lines" {
  expect emit(reading, repeat_until).text == "repeat\n    line = read();\nuntil not (more(line))\n"
}

test "their words are only kept from declarations in a tree that has a do-while" {
  declarations: List<Expr> = [:declare("repeat", a), :declare("until", a)]
  expect emit(:block(declarations), repeat_until).names == ["repeat", "until"]
  expect emit(:block(declarations + [reading]), repeat_until).names == ["repeat_2", "until_2"]
}

test "lines that would drop the condition are refused" {
  target = Target { ..bare_target, do_while: DoWhile { start: "repeat", end: "forever" } }
  expect emit(reading, target) fails :hole_not_used_once("forever", "condition")
}

test "without those lines, the test goes at the bottom of an endless loop" {
  expect python_for(reading) == """
    while True:
        line = read()
        if not more(line):
            break
    """

  expect emit(reading, bare_target).text.lines() == [
    `while (true) {`,
    "    line = read();",
    `    if (!more(line)) {`,
    "        break;",
    `    }`,
    `}`,
  ]
}

test "it does on any target if the condition has setup" {
  condition = Expr.block([:declare("r", act("reply")), call("failed", [:variable("r")])])
  expect emit(:do_while(call("send", [:variable("m")]), condition), javascript).text.lines() == [
    `while (true) {`,
    "  send(m);",
    "  let r = reply();",
    `  if (!failed(r)) {`,
    "    break;",
    `  }`,
    `}`,
  ]
}

test "a temporary that orders C's operands is setup too" {
  tree = Expr.do_while(act("step"), :infix(act("a"), "<", act("b")))
  expect emit(tree, c_with_long).text.lines() == [
    `for (;;) {`,
    "    step();",
    "    long t1 = a();",
    `    if (!(t1 < b())) {`,
    "        break;",
    `    }`,
    `}`,
  ]
}

test "it can be an operand, and its value is the unit" {
  expect python_for(call("f", [act("g"), :do_while(act("step"), act("busy"))])) == """
    t1 = g()
    while True:
        step()
        if not busy():
            break
    f(t1, None)
    """
}

test "a side effect isn't put off until after it, since it might never end" {
  expect python_for(call("f", [act("g"), :do_while(:block([]), :negation(a))]))
    == "t1 = g()\nwhile True:\n    if a:\n        break\nf(t1, None)"
}

test "a break in the condition belongs to its own loop" {
  expect python_for(:block([:do_while(act("f"), after("log", :break_loop)), act("g")]))
    == "while True:\n    f()\n    log()\n    break\ng()"
}

test "the test is left out if the body never reaches it" {
  condition = each(act("more"), Expr.continue_loop)
  expect python_for(:block([:do_while(after("f", :break_loop), condition), act("g")]))
    == "while True:\n    f()\n    break\ng()"
}

test "a continue that's left out, or is in an inner loop, needs no flag" {
  body = each(
    Expr.when(a, :block([:break_loop, :continue_loop])),
    Expr.while_loop(a, skipping),
    Expr.while_loop(skipping, a),
  )

  expect emit(:do_while(body, act("more")), python).names == []
  expect emit(:do_while(:do_while(skipping, a), act("more")), python).names == ["t1"]
}

test "a continue in the body goes to the condition, which a flag skips on the first pass" {
  expect python_for(:do_while(skipping, act("more"))) == """
    t1 = True
    while t1 or more():
        t1 = False
        if skip():
            continue
        work()
    """
}

test "the flag skips the condition's setup too" {
  expect emit(:do_while(skipping, after("log", a)), javascript).text.lines() == [
    "let t1 = true;",
    `while (true) {`,
    `  if (!t1) {`,
    "    log();",
    `    if (!a) {`,
    "      break;",
    `    }`,
    `  }`,
    "  t1 = false;",
    `  if (skip()) {`,
    "    continue;",
    `  }`,
    "  work();",
    `}`,
  ]
}

test "a continue in the condition starts the condition again, and not the body" {
  expect python_for(:do_while(act("work"), :block([:when(act("wait"), :continue_loop), a]))) == """
    t1 = True
    while True:
        if not t1:
            if wait():
                continue
            if not a:
                break
        t1 = False
        work()
    """
}

test "a continue in a try reaches the condition after the cleanup, and outside the try" {
  expect python_for(:do_while(finally(:continue_loop, act("close")), act("more"))) == """
    t1 = True
    while t1 or more():
        t1 = False
        try:
            continue
        finally:
            close()
    """
}

test "the flag is a boolean, whatever the loop's type is" {
  tree = Expr.typed("double", :do_while(skipping, after("log", a)))
  code = emit(tree, c)
  expect code.text.starts_with("_Bool t1 = 1;\n") and code.text.contains(" t1 = 0;\n")
  expect code.names == ["t1"]

  untyped = Target { ..c, boolean_type: none }
  expect emit(tree, Target { ..untyped, default_type: "int" }).text.starts_with("int t1 = 1;\n")
  expect emit(tree, untyped) fails :missing_type("? t1 = 1;")
}

test "the flag's values are only kept from declarations in a tree that has a do-while" {
  declaration = Expr.declare("false", a)
  expect emit(:block([declaration]), bare_target).names == ["false"]
  expect emit(:block([declaration, :do_while(skipping, b)]), bare_target).names == ["false_2", "t1"]
}

test "a do-while doesn't keep the words of a try from declarations" {
  expect emit(:block([:declare("Exception", a), :do_while(skipping, b)]), python).names
    == ["Exception", "t1"]
}

test "one with a try in it does, and its flag avoids a declared name" {
  looping = Expr.do_while(or_else(skipping, act("log")), act("more"))
  expect python_for(:block([:declare("Exception", a), :declare("t1", b), looping])) == """
    Exception_2 = a
    t1 = b
    t2 = True
    while t2 or more():
        t2 = False
        try:
            if skip():
                continue
            work()
        except Exception:
            log()
    """
}
