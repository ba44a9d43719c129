import hoist { Expr, Target, emit, emit_value }
import hoist/targets { c, javascript, python }
import ./support/sample_targets { bare_target }
import ./trees { a, act, after, b, call, e, number, python_for }

test "a branch that always throws becomes a guard" {
  tree = Expr.assign("x", :conditional(a, b, :throw_value(act("Error"))))
  expect emit(tree, javascript).text.lines() == [`if (!a) {`, "  throw Error();", `}`, "x = b;"]
}

test "an operand is saved before a later one can throw" {
  k = Expr.variable("k")
  found = Expr.either(call("find", [k]), :throw_value(call("KeyError", [k])))
  expect python_for(call("f", [act("g"), found])) == """
    t1 = g()
    t2 = find(k)
    if not t2:
        raise KeyError(k)
    f(t1, t2)
    """
}

test "what follows a throw is left out" {
  expect python_for(call("f", [act("g"), :throw_value(e), act("h")])) == "g()\nraise e"
  expect python_for(:throw_value(:return_value(a))) == "return a"
  expect emit_value(:throw_value(e), python).value is none
}

test "branches throw their value directly" {
  expect python_for(:throw_value(:conditional(a, after("log", e), b)))
    == "if a:\n    log()\n    raise e\nelse:\n    raise b"
}

test "a throw is refused if the target has none, even where it would be left out" {
  target = each(c, bare_target)
  tree = each(Expr.throw_value(e), Expr.block([:return_nothing, :throw_value(e)]))
  expect emit(tree, target) fails :target_lacks(:throwing)
}

test "a target's pattern for a throw has to use its value" {
  expect emit(:throw_value(e), Target { ..python, throw_value: "raise" }) fails :hole_not_used_once(
    "raise",
    "value",
  )
}

test "a name in that pattern is only kept from a tree that has a throw" {
  (name, pattern) = each(("error", "error($value)"), ("$log", "$$log.fatal($value)"))
  target = Target { ..python, throw_value: pattern }
  declaration = Expr.declare(name, number(1))
  expect emit(:block([declaration, :throw_value(e)]), target).names == ["{name}_2"]
  expect emit(:block([declaration]), target).names == [name]
}
