import hoist { Expr }
import ./trees { a, act, after, b, call, python_for }

test "a condition with no setup stays in the loop's first line" {
  expect python_for(:while_loop(:both(a, act("f")), act("g"))) == "while a and f():\n    g()"
  expect python_for(:while_loop(:negation(a), :block([]))) == "while not a:\n    pass"
}

test "a condition's setup moves into the loop, where continue runs it again" {
  body = Expr.block([:when(b, :continue_loop), act("use")])
  expect python_for(:while_loop(:block([:assign("a", act("read")), a]), body)) == """
    while True:
        a = read()
        if not a:
            break
        if b:
            continue
        use()
    """
}

test "a short-circuit condition needs no temporary" {
  expect python_for(:while_loop(:both(a, after("log", b)), act("f"))) == """
    while a:
        log()
        if not b:
            break
        f()
    """

  expect python_for(:while_loop(:either(a, after("log", b)), act("f"))) == """
    while True:
        if not a:
            log()
            if not b:
                break
        f()
    """
}

test "a jump in the condition belongs to its own loop" {
  expect python_for(:block([:while_loop(after("log", :break_loop), act("f")), act("g")]))
    == "while True:\n    log()\n    break\ng()"
}

test "a side effect isn't put off until after a loop, which might never end" {
  expect python_for(call("f", [act("g"), :while_loop(a, :assign("a", b))]))
    == "t1 = g()\nwhile a:\n    a = b\nf(t1, None)"
}

test "a break outside any loop is left for the surrounding code's loop" {
  expect python_for(:assign("a", :conditional(b, :break_loop, b))) == "if b:\n    break\na = b"
}
