// The object that a method runs on.

import hoist { Expr, Options, Target, emit }
import hoist/targets { c, javascript, python }
import ./trees { act, after, call, number, x }

// Emits `function({ rotate(); x })`.
fn with_rotation(function: Str, target: Target, locals: [Text] = []) -> Text {
  emit(call(function, [after("rotate", x)]), target, Options { locals }).text
}

test "a receiver is saved before an argument can replace it" {
  expect with_rotation("buffer.write", python) == "t1 = buffer\nrotate()\nt1.write(x)\n"
}

test "a local isn't, nor a function, nor anything where there's no statement" {
  expect with_rotation("buffer.write", python, ["buffer"]) == "rotate()\nbuffer.write(x)\n"
  expect with_rotation("write", python) == "rotate()\nwrite(x)\n"
  expect emit(call("buffer.write", [act("rotate")]), python).text == "buffer.write(rotate())\n"
}

test "a longer receiver is saved, even if it starts with a local" {
  reset = Expr.statement("$1.items = []", [:variable("self")])
  tree = call("self.items.append", [:block([reset, number(1)])])
  expect emit(tree, python, Options { locals: ["self"] }).text
    == "t1 = self.items\nself.items = []\nt1.append(1)\n"
}

test "a receiver is evaluated before the first argument" {
  expect emit(call("this.out.push", [act("next"), after("rotate", x)]), javascript).text
    == "let t1 = this.out;\nlet t2 = next();\nrotate();\nt1.push(t2, x);\n"
}

test "a keyword, a class's namespace or a C struct is never saved" {
  (function, target) = each(
    ("this.write", javascript),
    ("super.write", javascript),
    ("new ui.Row", javascript),
    ("dev.write", c),
    ("dev.port.write", c),
  )

  expect with_rotation(function, target) == "rotate();\n{function}(x);\n"
}

test "a keyword isn't saved even if it's a local that a pattern names" {
  tree = call("super.write", [:block([:statement("super.flush()", []), x])])
  expect emit(tree, javascript, Options { locals: ["super"] }).names == []
}

test "a declaration that's named after a keyword is an ordinary receiver" {
  tree = Expr.block([:declare_shared("this", x), call("this.write", [after("rotate", x)])])
  expect emit(tree, javascript).text
    == "let this_2 = x;\nlet t1 = this_2;\nrotate();\nt1.write(x);\n"
}

test "a pure method of a global is called before a later operand can replace that" {
  tree = call("f", [:call("name.upper", :pure, []), after("rename", x)])
  expect emit(tree, python).text == "t1 = name.upper()\nrename()\nf(t1, x)\n"
}

// Returns the part of the name that JavaScript saves, once it's seen that the rest follows it.
fn saved_part(function: Str) -> Text? {
  code = with_rotation(function, javascript)
  if code == "rotate();\n{function}(x);\n" { return none }
  saved = code.trim_prefix("let t1 = ").cut(';').0
  rest = function.trim_prefix(saved)
  if code != "let t1 = {saved};\nrotate();\nt1{rest}(x);\n" { panic("the name wasn't kept whole") }
  saved
}

test saved_part {
  "a.b.c.run"       => "a.b.c"
  "$.$1.run"        => "$.$1"
  "a[i + 1, 2].run" => "a[i + 1, 2]"
  "a['b?.c'].run"   => "a['b?.c']"
  "a(b.c).run"      => "a(b.c)"
  "a.delete(b).run" => "a.delete(b)"
  "this[key].run"   => "this[key]"
  "this.#out.#run"  => "this.#out"
  "a\n  .b\n  .run" => "a\n  .b"
  "a?.run"          => "a"
  "a?.[0]?.run"     => "a?.[0]"
  "a.run?."         => "a"
  "this?.run"       => none
  "a?."             => none
  "a.b[0]"          => none
  "a[b.c]"          => none
  "a['b.c']"        => none
  "a+b.run"         => none
  "await(a).run"    => none
  "typeof[a].run"   => none
  "await a.run"     => none
}

test "an optional chain is refused if saving its receiver would end it early" {
  expect with_rotation("a?.b.run", javascript) fails :splits_optional_chain("a?.b.run")
  expect emit(call("a?.b.run", [act("rotate")]), javascript).text == "a?.b.run(rotate());\n"
}

test "a chain that's optional up to its method is saved, while a spread stays in the call" {
  spread = Expr.form("...$1", :reads, [after("rotate", :variable("xs"))])
  expect emit(call("a?.b?.run", [spread]), javascript).text
    == "let t1 = a?.b;\nrotate();\nt1?.run(...xs);\n"
}
