// The text that names a call's function.

import hoist { Expr, Options, Target, emit }
import hoist/targets { javascript, python }
import ./reader { small_target }
import ./support/model { Machine }
import ./support/random_trees { Trees }
import ./trees { a, act, answer, b, call, number, python_for, replacing, x }

test "a string's prefix isn't taken for a variable" {
  expect python_for(:block([:declare("b", a), call("b''.join", [b])])) == "b_2 = a\nb''.join(b_2)"
}

test "nor is a keyword that starts a call" {
  tree = Expr.block([:declare("new", a), call("new Row", [:variable("new")])])
  expect emit(tree, javascript).text == "let new_2 = a;\nnew Row(new_2);\n"
}

// Returns the call's last line, where its first word has been declared and then assigned to.
fn called_after_assigning(function: Str) -> Text {
  use = call(function, [:block([:assign("b", a), a])])
  copy python_for(:block([:declare("b", a), use])).lines().last() else panic("there's a call")
}

// Only a variable's earlier value is used.
test called_after_assigning {
  "b"        => "t1(a)"
  "b.run"    => "t1.run(a)"
  "b?.run"   => "t1?.run(a)"
  "b->run"   => "t1->run(a)"
  "b:run"    => "t1:run(a)"
  "b[0]"     => "t1[0](a)"
  "b().run"  => "t1.run(a)"
  "b()"      => "t1()(a)"
  "b''.join" => "b''.join(a)"
  `b"".join` => `b"".join(a)`
  "b::run"   => "b::run(a)"
  "b Row"    => "b Row(a)"
}

test "a call is refused if its arguments would change which function its name picks" {
  tree = call("handlers[a].run", [:block([:assign("a", b), b])])
  expect python_for(tree) fails :function_changes("handlers[a].run", "a")
}

test "that's so for any arguments that change it, and no others' assignments" (seed: Int) {
  function = each("table[x].run", "(*x)", "pick(1 + x)")
  var trees = Trees(seed)
  for _ in 0..10 {
    argument = trees.expression()
    var machine = Machine {}
    _ = machine.run(argument)
    if machine.outside.get("x") != Machine {}.outside.get("x") {
      expect emit(call(function, [argument]), small_target) fails :function_changes(_, _)
    }

    expect emit(:block([argument, call(function, [a]), argument]), small_target) succeeds
    expect emit(call("table[0]->x", [argument]), small_target) succeeds
  }
}

test "a local that starts a call's name is saved before a statement that names it" {
  expect python_for(call("a.run", [:block([:statement("a = None", []), b])]))
    == "t1 = a\na = None\nt1.run(b)"
}

test "a call is made before a later operand assigns to a local in its name" {
  lookup = Expr.call("(a or b).get", :reads, [])
  expect python_for(call("f", [lookup, :block([:assign("a", number(1)), number(0)])]))
    == "t1 = (a or b).get()\na = 1\nf(t1, 0)"
}

test "a local is treated as a global wherever a call's name mentions it, after its first word" {
  function = each("(a or b).get", "(a)", "[a][0]", "await a.get", "rows[a]", "rows[a].get", "f(a)")
  mention = act(function)
  expect python_for(call("f", [a, :block([mention, number(0)])]))
    == "t1 = a\n{function}()\nf(t1, 0)"
}

test "an awaited method runs on the object from before its arguments" {
  expect python_for(call("await db.write", [replacing("db")]))
    == "t1 = db\ndb = other\nawait t1.write(x)"
}

test "a class is found in the namespace from before its arguments" {
  row = call("new ui.Row", [replacing("ui")])
  expect emit(:return_value(row), javascript).text
    == "let t1 = ui;\nui = other;\nreturn new t1.Row(x);\n"
}

test "an awaited method is refused if its arguments assign to an index in its name" {
  tree = call("await dbs[i].write", [replacing("i")])
  expect answer(tree, python)
    == "the arguments of `await dbs[i].write` assign to `i`. Use a form, and pass that as an operand"
}

test "the variable after `await` or `new` is the declared one" {
  tree = Expr.block([:declare("db", act("connect")), call("await db.write", [x])])
  expect python_for(tree) == "db = connect()\nawait db.write(x)"
  expect emit(tree, python, Options { reserved: ["db"] }).text
    == "db_2 = connect()\nawait db_2.write(x)\n"

  row = Expr.block([:declare("Row", act("pick")), :return_value(call("new Row", [x]))])
  expect emit(row, javascript).text == "let Row = pick();\nreturn new Row(x);\n"
}

test "a call picks the same function with `await` or `new` before its name as without" {
  prefix = each("await ", "new ", "await  new\t", "await\n")
  function = each("db", "db.write", "db?.write", "db[i]", "db[i].write", "db().write")
  (declared, argument) = (each("db", "i", "unused"), each(x, replacing("db")))
  options = Options { reserved: each<List<Text>>([], ["db"]) }
  start = Expr.declare(declared, a)

  // The receiver is saved as a whole without the prefix, so this target saves neither.
  target = Target { ..javascript, saves_receivers: false }
  prefixed = code_if_accepted(:block([start, call(prefix + function, [argument])]), target, options)
  expect prefixed?.replace(prefix, "")
    == code_if_accepted(:block([start, call(function, [argument])]), target, options)
}

// Returns the code, or none if the tree is refused.
fn code_if_accepted(tree: Expr, target: Target, options: Options = Options {}) -> Text? {
  emit(tree, target, options).text catch _ { return none }
}

test "no outside variable in a name is read after the arguments have assigned to it" {
  start = each("", "await ", "new ", "yield ", "not ", "*", "!", "a+", "a + ", "await /**/ ")
  function = start + each("db", "db.write", "db[0].write", "(db).write", "rows[db].write")
  if code_if_accepted(call(function, [replacing("db")]), javascript) is some(code) {
    expect code.cut_text("db = other;").1?.contains("db") == false
  }
}

test "a member, a namespace or a string's prefix isn't such a variable" {
  function = each("a.db", "a?.db", "a.#db", "a->db", "a:db", "db::run", "db''.join", "await a.db")
  expect answer(call(function, [replacing("db")]), javascript, Options { locals: ["a"] })
    == "db = other;\n{function}(x);\n"
}
