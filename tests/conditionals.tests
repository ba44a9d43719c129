import hoist { Expr, Target, emit, emit_value }
import hoist/targets { javascript, python }
import ./trees { a, act, after, b, call, number, plus, python_for }

const with_setup = Expr.conditional(a, after("log", number(1)), number(2))

test "a conditional with no statements stays an expression" {
  code = emit_value(plus(act("f"), :conditional(a, act("g"), act("h"))), javascript)
  expect code.setup.text == "" and code.value == "f() + (a ? g() : h())"
}

test "it's lifted for a target that has no conditional expression" {
  tree = Expr.return_value(plus(act("f"), :conditional(a, act("g"), b)))
  expect emit(tree, Target { ..python, conditional: none }).text == """
    t1 = f()
    if a:
        t2 = g()
    else:
        t2 = b
    return t1 + t2

    """
}

test "a temporary is declared ahead of the branches that fill it" {
  expect emit(call("f", [with_setup]), javascript).text.lines()
    == ["let t1;", `if (a) {`, "  log();", "  t1 = 1;", `} else {`, "  t1 = 2;", `}`, "f(t1);"]
}

test "branches assign or return their value directly" {
  expect python_for(:assign("b", with_setup)) == "if a:\n    log()\n    b = 1\nelse:\n    b = 2"
  expect python_for(:return_value(:conditional(b, b, with_setup))) == """
    if b:
        return b
    elif a:
        log()
        return 1
    else:
        return 2
    """
}

test "the setup of a later test stays out of the way of an earlier branch" {
  expect python_for(:conditional(a, act("f"), :when(after("log", b), act("g")))) == """
    if a:
        f()
    else:
        log()
        if b:
            g()
    """
}

test "an early return becomes a guard, and a call before it is saved" {
  checked = Expr.conditional(:infix(a, "<", b), a, :return_nothing)
  expect python_for(call("f", [act("g"), :call("len", :reads, [b]), checked])) == """
    t1 = g()
    if not a < b:
        return
    f(t1, len(b), a)
    """
}

test "a branch with no effect is left out" {
  expect python_for(:conditional(:negation(a), b, act("f"))) == "if a:\n    f()"
  expect python_for(:conditional(act("f"), a, b)) == "f()"
}

test "neither branch is emitted if the condition always jumps" {
  expect python_for(:conditional(:return_nothing, act("f"), act("g"))) == "return"
}
