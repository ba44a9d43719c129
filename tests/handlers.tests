import hoist { Expr, Handler, HandlerStart, Options, Target, emit }
import hoist/targets { c, javascript, python }
import ./trees {
  a, act, after, answer, b, call, catching, e, finally, number, or_else, python_for, x,
}

const nothing = Expr.block([])

test "what's lifted out of a body or a handler stays there" {
  parsed =
    Expr.block([:declare("v", call("parse", [:variable("line")])), call("check", [:variable("v")])])

  checked = catching(parsed, [
    Handler { kind: "ValueError", name: "e", body: :block([call("log", [e]), number(0)]) },
    Handler { body: :return_nothing },
  ])

  expect python_for(call("send", [act("next_id"), checked])) == """
    t1 = next_id()
    try:
        v = parse(line)
        t2 = check(v)
    except ValueError as e:
        log(e)
        t2 = 0
    except Exception:
        return
    send(t1, t2)
    """
}

test "a temporary is declared ahead of the try that fills it" {
  tree = call("f", [or_else(call("parse", [:variable("s")]), number(0))])
  expect emit(tree, javascript).text.lines()
    == ["let t1;", `try {`, "  t1 = parse(s);", `} catch {`, "  t1 = 0;", `}`, "f(t1);"]
}

test "each part assigns or returns its value directly" {
  source = or_else(act("g"), number(0))
  expect emit(:assign("x", source), python, Options { locals: ["x"] }).text
    == "try:\n    x = g()\nexcept Exception:\n    x = 0\n"
  expect python_for(:return_value(source))
    == "try:\n    return g()\nexcept Exception:\n    return 0"
}

test "a try's value is thrown from outside it" {
  expect python_for(:throw_value(:conditional(a, or_else(act("g"), b), b))) == """
    if a:
        try:
            t1 = g()
        except Exception:
            t1 = b
        raise t1
    else:
        raise b
    """
}

test "a try is printed even if nothing in it can throw" {
  expect python_for(or_else(a, b)) == "try:\n    pass\nexcept Exception:\n    pass"
}

test "what follows is only left out if the body and every handler jump" {
  (first, second, body) = (each(true, false), each(true, false), each(true, false))
  tried = catching(jump_if(body), [
    Handler { kind: "KeyError", body: jump_if(first) },
    Handler { kind: "OSError", body: jump_if(second) },
  ])

  expect python_for(:block([tried, act("g")])).ends_with("g()") != (body and first and second)
}

fn jump_if(does_jump: Bool) -> Expr {
  if does_jump { :throw_value(e) } else { act("f") }
}

test "a kind means something outside the tree, and an error is renamed like any variable" {
  tried = catching(:return_value(call("g", [:variable("Oops")])), [
    Handler { kind: "Oops", body: nothing },
    Handler { name: "e", body: call("log", [e]) },
  ])

  expect python_for(:block([:declare("Oops", number(1)), tried, call("use", [e])])) == """
    Oops_2 = 1
    try:
        return g(Oops_2)
    except Oops:
        pass
    except Exception as e_2:
        log(e_2)
    use(e)
    """
}

test "a handler sees its own error, and nothing that the body or another handler declares" {
  code = emit(
    catching(:block([:declare("x", a)]), [
      Handler { kind: "A", name: "e", body: call("f", [e, x]) },
      Handler { kind: "B", name: "e", body: call("g", [e]) },
      Handler { body: call("h", [e]) },
    ]),
    python,
  )

  expect code.names == ["x_2", "e_2", "e_3"]
  expect code.text.lines()[2..] == [
    "except A as e_2:",
    "    f(e_2, x)",
    "except B as e_3:",
    "    g(e_3)",
    "except Exception:",
    "    h(e)",
  ]
}

test "an error has to have a name that a variable can, and no call changes it" {
  expect emit(catching(a, [Handler { name: "e.x", body: b }]), python) fails :not_a_name("e.x")
  handler = Handler { name: "e", body: call("f", [e, after("g", b)]) }
  expect emit(catching(a, [handler]), python).names == ["e"]
}

test "a name in the target's lines for a try is only kept from a tree that has one" {
  start = HandlerStart { named: "except $kind as $name:", unnamed: "except $kind:" }
  (name, target) = each(
    ("Exception", python),
    ("x", Target { ..python, try_start: "with x:" }),
    ("x", Target { ..python, try_end: "x()" }),
    ("x", Target { ..python, handler_start: HandlerStart { named: "x $name", unnamed: "" } }),
    ("x", Target { ..python, handler_start: HandlerStart { named: "$name", unnamed: "x" } }),
    ("x", Target { ..python, kind_start: HandlerStart { ..start, named: "x($kind, $name)" } }),
    ("x", Target { ..python, kind_start: HandlerStart { ..start, unnamed: "x($kind)" } }),
  )

  expect emit(:block([:declare(name, a), or_else(a, b)]), target).names == ["{name}_2"]
  expect emit(:block([:declare(name, a)]), target).names == [name]
}

const with_kind = catching(act("g"), [Handler { kind: "TypeError", body: act("h") }])

test "a handler or a kind is refused if the target has none" {
  expect emit(with_kind, javascript) fails :target_lacks(:kinds)

  target = each(c, Target { ..python, handler_start: none })
  expect emit(each(with_kind, or_else(a, b)), target) fails :target_lacks(:handlers)
}

test "a target's pattern can't leave out the kind" {
  kind_start = HandlerStart { named: "except $kind as $name:", unnamed: "except:" }
  expect emit(a, Target { ..python, kind_start }) fails :hole_not_used_once("except:", "kind")
}

test "a try with nothing after its body is refused, and so is a handler that hides another" {
  expect emit(catching(act("g"), []), python) fails :bare_try

  hidden = Handler { kind: each(some("ValueError"), none), body: act("k") }
  expect emit(
    catching(act("g"), [Handler { body: act("h") }, hidden]),
    python,
  ) fails :catch_all_not_last
}

test "a refusal says what the target lacks" {
  expect answer(:throw_value(e), c) == "the target has no way to write a throw"
  expect answer(or_else(a, b), c) == "the target has no way to write a handler"
  expect answer(with_kind, javascript) == "the target has no way to write a handler's kind"
  expect answer(finally(a, b), c) == "the target has no way to write a cleanup"
}

test "a blank kind is refused, however it's written" {
  kind = each(" ", "", "\t", "\r\n", "\u{c}", "# any\n")
  handler = Handler { kind, name: each(some("e"), none), body: act("h") }
  expect emit(catching(act("g"), [handler]), python) fails :blank_kind
}
