// The object that a method runs on.

import hoist { Expr, Options, Target, emit }
import hoist/targets { c, javascript, python }
import ./trees { act, after, number, x }

// Emits `function({ rotate(); x })`.
fn with_rotation(function: Str, target: Target, locals: [Text] = []) -> Text {
  emit(:call(function, :writes, [after("rotate", x)]), target, Options { locals }).text
}

test "a receiver is saved before an argument can replace it" {
  expect with_rotation("buffer.write", python) == "t1 = buffer\nrotate()\nt1.write(x)\n"
}

test "a local isn't, nor a function, nor anything where there's no statement" {
  expect with_rotation("buffer.write", python, ["buffer"]) == "rotate()\nbuffer.write(x)\n"
  expect with_rotation("write", python) == "rotate()\nwrite(x)\n"
  expect emit(:call("buffer.write", :writes, [act("rotate")]), python).text
    == "buffer.write(rotate())\n"
}

test "a longer receiver is saved, even if it starts with a local" {
  reset = Expr.statement("$1.items = []", [:variable("self")])
  tree = Expr.call("self.items.append", :writes, [:block([reset, number(1)])])
  expect emit(tree, python, Options { locals: ["self"] }).text
    == "t1 = self.items\nself.items = []\nt1.append(1)\n"
}

test "a receiver is evaluated before the first argument" {
  expect emit(:call("this.out.push", :writes, [act("next"), after("rotate", x)]), javascript).text
    == "let t1 = this.out;\nlet t2 = next();\nrotate();\nt1.push(t2, x);\n"
}

test "a keyword, a class's namespace or a C struct is never saved" {
  (function, target) = each(
    ("this.write", javascript),
    ("super.write", javascript),
    ("new ui.Row", javascript),
    ("dev.write", c),
    ("dev.port.write", c),
  )

  expect with_rotation(function, target) == "rotate();\n{function}(x);\n"
}
