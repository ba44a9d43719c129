import hoist { Expr, Handler, Options, Target, emit }
import hoist/targets { c, javascript, python }
import ./support/sample_targets { bare_target }
import ./trees { a, act, b, call, catching, e, finally, number, or_else, python_for, x }

test "each part returns its value directly, and what follows is left out" {
  file = Expr.variable("f")
  handler = Handler { name: "e", body: e }
  tried = Expr.attempt(call("read", [file]), [handler], call("close", [file]))
  expect emit(:block([:return_value(tried), act("g")]), javascript).text.lines() == [
    `try {`,
    "  return read(f);",
    `} catch (e) {`,
    "  return e;",
    `} finally {`,
    "  close(f);",
    `}`,
  ]
}

const used_last = finally(act("g"), call("use", [x]))

test "an assignment waits until the cleanup has run" {
  expect emit(:assign("x", used_last), python, Options { locals: ["x"] }).text
    == "try:\n    t1 = g()\nfinally:\n    use(x)\nx = t1\n"
}

test "it waits only for that try, and stays inside another" {
  expect python_for(:assign("x", or_else(used_last, b))) == """
    try:
        try:
            t1 = g()
        finally:
            use(x)
        x = t1
    except Exception:
        x = b
    """
}

test "a declaration needn't wait, since the cleanup can't see it" {
  expect python_for(:block([:declare("x", used_last), :return_value(x)]))
    == "try:\n    x_2 = g()\nfinally:\n    use(x)\nreturn x_2"
}

test "the value is settled before the cleanup, whose own is discarded" {
  expect python_for(call("f", [finally(a, :block([:assign("a", number(1)), b]))]))
    == "try:\n    t1 = a\nfinally:\n    a = 1\nf(t1)"
}

test "an empty cleanup is printed, and doesn't see what the body declares" {
  expect python_for(finally(a, b)) == "try:\n    pass\nfinally:\n    pass"
  expect python_for(finally(:block([:declare("x", a)]), call("use", [x])))
    == "try:\n    x_2 = a\nfinally:\n    use(x)"
}

test "a try always jumps if its cleanup does, or if its body does and it has no handler" {
  expect python_for(call("f", [finally(act("g"), :return_nothing), act("h")]))
    == "try:\n    g()\nfinally:\n    return"
  expect python_for(call("f", [finally(:return_nothing, act("g")), act("h")]))
    == "try:\n    return\nfinally:\n    g()"
}

test "a try can be a loop's condition, and a jump in one belongs to the loop" {
  more = catching(act("more"), [Handler { kind: "StopIteration", body: :literal("False") }])
  body = finally(:block([:when(act("skip"), :continue_loop), act("work")]), act("done"))
  expect python_for(:while_loop(more, body)) == """
    while True:
        try:
            t1 = more()
        except StopIteration:
            t1 = False
        if not t1:
            break
        try:
            if skip():
                continue
            work()
        finally:
            done()
    """
}

test "a cleanup is refused if the target has none" {
  target = each(c, Target { ..python, cleanup_start: none })
  expect emit(finally(act("g"), act("h")), target) fails :target_lacks(:cleanup)
}

test "a target can have a cleanup and nothing else" {
  target = Target { ..bare_target, cleanup_start: `} always {` }
  expect emit(:block([:declare("always", a), finally(act("g"), act("h"))]), target).text.lines()
    == ["let always_2 = a;", `try {`, "    g();", `} always {`, "    h();", `}`]
}
