import hoist { Expr, Options, Target, emit }
import hoist/targets { c, python }
import ./trees { a, act, after, b, call, number, plus, python_for, x }

// A block that declares a variable, and has that variable's value.
fn via(name: Str, take source: Expr) -> Expr { :block([:declare(name, source), :variable(name)]) }

test "two blocks that declare the same name stay apart" {
  expect python_for(:return_value(plus(via("x", act("f")), via("x", act("g")))))
    == "x = f()\nx_2 = g()\nreturn x + x_2"
}

test "a lifted declaration doesn't capture a later use of an outside name" {
  expect python_for(:return_value(plus(via("x", plus(x, number(1))), x)))
    == "x_2 = x + 1\nreturn x_2 + x"
  expect python_for(call("len", [via("len", a)])) == "len_2 = a\nlen(len_2)"
}

test "an inner declaration hides an outer one only in its own block" {
  tree = Expr.block([:declare("x", a), :when(b, via("x", plus(x, b))), :return_value(x)])
  expect python_for(tree) == "x = a\nif b:\n    x_2 = x + b\nreturn x"
}

test "a keyword, a local or a reserved name is never declared" {
  name = each("class", "local", "taken")
  options = Options { locals: ["local"], reserved: ["taken"] }
  expect emit(via(name, number(1)), python, options).names == ["{name}_2"]
}

test "nor is a word that only looks free" {
  (name, target) = each(("__debug__", python), ("_Atomic", c), ("linux", c), ("unix", c))
  expect emit(via(name, :typed("int", number(1))), target).names == ["{name}_2"]
}

test "nor is a name that the target's own patterns use" {
  target = Target { ..python, if_start: "if truthy($condition):", unit: "nil" }
  name = each("truthy", "nil")
  expect emit(via(name, number(1)), target).names == ["{name}_2"]
}

test "nor is one in any other piece of the target's description" {
  target = each(
    Target { ..python, conditional: "pick(x, $condition, $then, $otherwise)" },
    Target { ..python, define: "$name = x($value)" },
    Target { ..python, declare: "$name = x" },
    Target { ..python, assign: "$name = x($value)" },
    Target { ..python, perform: "x($value)" },
    Target { ..python, return_value: "return x($value)" },
    Target { ..python, return_nothing: "return x" },
    Target { ..python, break_loop: "x()" },
    Target { ..python, continue_loop: "x()" },
    Target { ..python, else_if: "elif x($condition):" },
    Target { ..python, else_start: "elif x:" },
    Target { ..python, if_end: "x" },
    Target { ..python, while_start: "while x($condition):" },
    Target { ..python, endless_loop_start: "while x:" },
    Target { ..python, loop_end: "x" },
    Target { ..python, empty_body: "x()" },
    Target { ..python, default_type: "x" },
    Target { ..python, boolean_type: "x" },
  )

  expect emit(via("x", number(1)), target).names == ["x_2"]
}

test "nor is one anywhere in the tree's own text" {
  mention = each(
    Expr.literal("x"),
    act("handlers[x].run"),
    act("(*x)"),
    act("new x"),
    Expr.form("x[$1]", :reads, [a]),
    Expr.statement("del x[$1]", [a]),
    Expr.assign("x", a),
  )

  expect emit(:block([via("x", a), mention]), python).names == ["x_2"]
}

test "a temporary doesn't hide a name in the rest of a call's name" {
  expect python_for(call("handlers[t1].run", [act("f"), after("log", a)]))
    == "t2 = handlers[t1]\nt3 = f()\nlog()\nt2.run(t3, a)"
  expect python_for(call("handlers[t1]", [act("f"), after("log", a)]))
    == "t2 = f()\nlog()\nhandlers[t1](t2, a)"
}

test "a name that's only in a string, or that a temporary would like, is kept" {
  tree = call("f", [:literal("'x'"), act("g"), via("t1", act("h")), via("x", a)])
  expect python_for(tree) == "t2 = g()\nt1 = h()\nx = a\nf('x', t2, t1, x)"
}

test "a new variable holds its own partial result" {
  expect python_for(via("x", :either(act("f"), after("log", a))))
    == "x = f()\nif not x:\n    log()\n    x = a"
}

test "only a shared variable is saved before a call" {
  use = Expr.return_value(plus(x, after("bump", b)))
  expect python_for(:block([:declare("x", a), use])) == "x = a\nbump()\nreturn x + b"
  expect python_for(:block([:declare_shared("x", a), use]))
    == "x = a\nt1 = x\nbump()\nreturn t1 + b"
}

test "a declaration has to be an item of a block" {
  expect emit(plus(:declare("x", a), x), python) fails :declared_outside_block("x")
}

test "a call follows its variable when that's renamed" {
  tree = Expr.block([:declare("a", act("make")), call("a.append", [b])])
  expect python_for(tree) == "a_2 = make()\na_2.append(b)"
}

test "the function is chosen before its arguments can replace it" {
  tree = call("items.append", [:block([:assign("items", a), b])])
  expect python_for(tree) == "t1 = items\nitems = a\nt1.append(b)"
  expect python_for(call("(handlers[0])", [after("log", a)])) == "log()\n(handlers[0])(a)"
}

test "a shared variable that starts a call's name is saved before a call can replace it" {
  use = call("x.append", [after("replace", b)])
  expect python_for(:block([:declare_shared("x", a), use]))
    == "x = a\nt1 = x\nreplace()\nt1.append(b)"
  expect python_for(:block([:declare("x", a), use])) == "x = a\nreplace()\nx.append(b)"
}

test "a declaration doesn't capture a name that a string interpolates" {
  greeting = Expr.form(`f"Hi, {name}"`, :reads, [])
  expect python_for(:return_value(plus(via("name", a), greeting)))
    == "name_2 = a\n" + `return name_2 + f"Hi, {name}"`
}

test "nor one that a target's pattern writes with two dollar signs" {
  expect emit(via("$t", a), Target { ..python, if_start: "if $$t($condition):" }).names == ["$t_2"]
}

test "however text mentions a name, and wherever that text is, the name isn't declared" {
  (name, text) = each(
    ("x", "x"),
    ("$x", "$x"),
    ("x", `f'{x}'`),
    ("x", `f"""a "b {x!r}"""`),
    ("x", `"""a"b""" + x + """c"d"""`),
    ("x", "`$\{x}`"),
    ("x", `"#{x}"`),
    ("x", `"a$x"`),
    ("$x", `"a$x"`),
    ("x", `"\(x)"`),
  )

  pattern = text.replace("$", "$$")
  (mention, target) = each(
    (Expr.literal(text), python),
    (act("table[{text}].run"), python),
    (Expr.form(pattern, :reads, []), python),
    (Expr.statement("print({pattern})", []), python),
    (Expr.typed(text, a), python),
    (a, Target { ..python, unit: text }),
    (a, Target { ..python, return_nothing: "return {text}" }),
    (a, Target { ..python, perform: "trace({pattern}, $value)" }),
  )

  expect emit(:block([via(name, a), mention]), target).names == ["{name}_2"]
}
