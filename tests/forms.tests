// Syntax that the user spells out, such as indexing.

import hoist { Expr, emit }
import hoist/targets { javascript }
import ./trees { a, act, after, b, call, number, plus, python_for, value_for }

test "an operand gets parentheses unless punctuation protects it" {
  sum = plus(a, b)
  expect value_for(:form("$1[$2]", :may_fail, [sum, sum]), javascript) == "(a + b)[a + b]"
  expect value_for(:form("[$1, $2]", :pure, [sum, sum]), javascript) == "[a + b, a + b]"
  expect value_for(:form("f($1 * $2)", :pure, [sum, b]), javascript) == "f((a + b) * b)"
  expect value_for(:form("[$1$2]", :pure, [sum, sum]), javascript) == "[(a + b)(a + b)]"
  expect value_for(:form("$1.toFixed()", :pure, [number(1)]), javascript) == "(1).toFixed()"
}

test "a form gets parentheses if it could come apart" {
  expect value_for(plus(:form("$1.size", :reads, [a]), :form("await $1", :writes, [b])), javascript)
    == "a.size + (await b)"
  expect value_for(
    :call("f", :pure, [:form("$1, $2", :pure, [a, b]), :form("...$1", :reads, [a])]),
    javascript,
  ) == "f((a, b), ...a)"
}

test "a comma can't end a declaration early, but a statement may have one" {
  expect emit(:block([:declare("x", :form("$1, $2", :pure, [a, b]))]), javascript).text
    == "let x = (a, b);\n"
  expect python_for(:statement("assert $1, $2", [a, b])) == "assert a, b"
}

test "an element is read before a later operand stores to it" {
  element = Expr.form("$1[$2]", :may_fail, [a, b])

  // Python evaluates the right side of an assignment first.
  store = Expr.statement("$2[$3] = $1", [plus(b, number(1)), a, b])
  expect python_for(:return_value(plus(element, :block([store, element]))))
    == "t1 = a[b]\na[b] = b + 1\nreturn t1 + a[b]"
}

test "a statement is never left inside an expression" {
  expect python_for(:assign("a", :either(b, :statement("raise $1", [after("log", act("Oops"))]))))
    == """
      t1 = b
      if not t1:
          log()
          raise Oops()
          t1 = None
      a = t1
      """
}

test "a declaration doesn't hide a name that a form uses" {
  tree = Expr.statement("print(sep, $1)", [:block([:declare("sep", a), :variable("sep")])])
  expect python_for(tree) == "sep_2 = a\nprint(sep, sep_2)"
}

test "a form has to use each operand once" {
  expect emit(:form("$1 * $1", :pure, [act("f")]), javascript) fails :hole_not_used_once(
    "$1 * $1",
    "1",
  )
  expect emit(:form("$1[$2]", :reads, [a]), javascript) fails :unknown_hole("$1[$2]", "2")
}

test "text that names a local is evaluated before a later operand assigns to it" {
  (operand, text) = each(
    (Expr.form("rows[a]", :reads, []), "rows[a]"),
    (act("handlers[a].run"), "handlers[a].run()"),
  )

  expect python_for(:return_value(plus(operand, :block([:assign("a", b), b]))))
    == "t1 = {text}\na = b\nreturn t1 + b"
}

test "a local is read before a later statement that names it" {
  expect python_for(:return_value(plus(a, :block([:statement("a += 1", []), b]))))
    == "t1 = a\na += 1\nreturn t1 + b"
}

test "a field or a plain string doesn't name a local" {
  operand = Expr.form(each("$1.a", "$1->a", "$1['a']"), :reads, [b])
  expect not python_for(call("f", [a, after("g", operand)])).contains("t1")
}

test "an operator in a call's name or a pattern doesn't reach past it" {
  response = call("await fetch", [a])
  expect value_for(:form("$1.json()", :writes, [response]), javascript) == "(await fetch(a)).json()"
  expect python_for(:return_value(plus(:form("not($1)", :pure, [a]), b))) == "return (not(a)) + b"
}

test "an object that starts a statement isn't taken for a block" {
  dispatch = Expr.form("$1[$2]()", :writes, [:literal(`{f, g}`), a])
  expect emit(dispatch, javascript).text == `({f, g})[a]();` + "\n"
  expect emit(:form(`{...$1}`, :may_fail, [a]), javascript).text == `({...a});` + "\n"
}

test "only a `statement` starts with a brace, and only if its pattern does" {
  object = each(Expr.literal(`{f}`), Expr.form(`{f: $1}`, :writes, [a]), act(`{f}.f`))
  tree = each(
    Expr.form("$1.f", :writes, [object]),
    Expr.statement("$1.f = 1", [object]),
    Expr.block([object]),
  )

  expect not emit(tree, javascript).text.starts_with(`{`)
  expect emit(:statement(`{ f($1) }`, [a]), javascript).text.starts_with(`{`)
}

test "a function that starts a statement isn't taken for a declaration" {
  expect emit(call(`function(){}`, [a]), javascript).text == `(function(){}(a));` + "\n"
}

test "nor is anything else that could start one, or a block" {
  comment = each("", " ", "/* f */ ")
  start = comment
    + each(`function (x) {}`, `function* g() {}`, `async  function(){}`, `class {}.f`, `{f}.f`)
  (tree, text) = each(
    (call(start, [a]), "{start}(a)"),
    (Expr.form("{start}.call($1)", :writes, [a]), "{start}.call(a)"),
  )

  expect emit(tree, javascript).text == "({text});\n"
}

test "a name that only looks like one is left alone, and so is a `statement`" {
  function = each("functions.run", "classify", "async", "async.map", "new function")
  expect emit(call(function, [a]), javascript).text == "{function}(a);\n"
  expect python_for(call("function", [a])) == "function(a)"
  expect emit(:statement(`function f() {}`, []), javascript).text == `function f() {};` + "\n"
}
