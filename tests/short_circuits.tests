import hoist { emit_value }
import hoist/targets { javascript }
import ./trees { a, act, after, b, python_for }

test "with no statements, it stays an expression" {
  code = emit_value(:both(:either(a, act("f")), act("g")), javascript)
  expect code.setup.text == "" and code.value == "(a || f()) && g()"
}

test "statements on the left are simply lifted" {
  expect python_for(:return_value(:both(after("log", a), b))) == "log()\nreturn a and b"
}

test "statements on the right only run if they're reached, and a chain shares one temporary" {
  expect python_for(:return_value(:either(:both(act("f"), after("log", a)), act("g")))) == """
    t1 = f()
    if t1:
        log()
        t1 = a
    if not t1:
        t1 = g()
    return t1
    """
}

test "a variable that's being assigned keeps its old value until the end" {
  expect python_for(:assign("a", :either(b, after("log", a)))) == """
    t1 = b
    if not t1:
        log()
        t1 = a
    a = t1
    """
}

test "a condition needs no temporary if its tests can nest" {
  expect python_for(:when(:both(:both(a, after("log", b)), act("f")), act("g"))) == """
    if a:
        log()
        if b:
            if f():
                g()
    """
}

test "one that's run for its effects is an if" {
  expect python_for(:either(a, act("f"))) == "if not a:\n    f()"
  expect python_for(:both(act("f"), b)) == "f()"
}

test "a return on the right is a guard" {
  expect python_for(:assign("b", :either(a, :return_nothing))) == "if not a:\n    return\nb = a"
  expect python_for(:assign("b", :either(act("f"), :return_nothing)))
    == "t1 = f()\nif not t1:\n    return\nb = t1"
}
