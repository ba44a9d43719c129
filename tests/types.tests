// Targets whose declarations need types.

import hoist { Expr, Handler, HandlerStart, Target, emit }
import random
import hoist/targets { c, javascript }
import ./support/sample_targets { c_with_long }
import ./trees { a, act, after, b, call, catching, finally, or_else, plus, x }

const typed_target: Target = Target {
  ..javascript,
  define: "$type $name = $value;",
  declare: "$type $name;",
  boolean_type: "bool",
  kind_start: HandlerStart { named: `} catch ($kind $name) {`, unnamed: `} catch ($kind) {` },
}

fn declarations(tree: Expr, target: Target = typed_target) -> List<Text> {
  code = emit(call("use", [tree]), target)
  declares = code.text.lines().filter(line => {
    line.trim_suffix(";").words().get(1) is some(second_word) and code.names.has(second_word)
  })

  declares.map(line => copy line)
}

test "a saved operand has its own type" {
  expect declarations(plus(:typed("double", act("f")), after("log", a))) == ["double t1 = f();"]
}

test "a conditional's type is given, or comes from its branches" {
  expect declarations(:typed("int", after("f", :conditional(a, after("g", a), b)))) == ["int t1;"]
  expect declarations(:conditional(a, after("g", :typed("int", a)), :typed("int", b)))
    == ["int t1;"]
}

test "a type reaches the parts that supply the value, and no others" {
  choice = Expr.conditional(a, after("g", a), b)
  target = Target { ..typed_target, default_type: "Value", boolean_type: none }
  expect declarations(:typed("char", :conditional(choice, a, b)), target) == ["Value t1;"]

  shortcut = Expr.either(a, after("g", b))
  expect declarations(:typed("char", :conditional(a, shortcut, shortcut)), target) == ["char t1;"]
}

test "if one branch jumps, the other gives the type" {
  value = Expr.typed("char", b)
  source = each(Expr.conditional(a, value, :break_loop), Expr.conditional(a, :break_loop, value))
  expect declarations(:block([:declare("x", source), x])) == ["char x = b;"]
}

test "a try's type is given, or comes from its body and the handlers that don't jump" {
  expect declarations(:typed("int", or_else(a, b))) == ["int t1;"]
  expect declarations(or_else(:typed("int", a), :typed("int", b))) == ["int t1;"]
  expect declarations(or_else(:throw_value(a), :typed("int", b))) == ["int t1;"]
  expect declarations(or_else(:typed("int", a), :throw_value(b))) == ["int t1;"]
  expect declarations(finally(:typed("int", a), :typed("char", b))) == ["int t1;"]
  expect declarations(or_else(:typed("int", a), :typed("char", b))) fails :missing_type("? t1;")
}

test "a try's type reaches its body and handlers, and not its cleanup" {
  shortcut = Expr.either(a, after("g", b))
  target = Target { ..typed_target, default_type: "Value", boolean_type: none }
  tree = Expr.attempt(shortcut, [Handler { body: shortcut }], :assign("b", shortcut))
  expect declarations(:typed("char", tree), target) == ["char t1;", "  Value t2 = a;"]
}

test "an error has the default type, whatever its kind" {
  tree = catching(a, [Handler { kind: "Oops", name: "x", body: x }])
  expect declarations(tree, Target { ..typed_target, default_type: "Value" }) == ["Value t1;"]
}

test "a variable has the type of its initial value" {
  tree = Expr.block([:declare("x", :typed("char", a)), plus(x, :block([:assign("x", b), b]))])
  expect declarations(tree) == ["char x = a;", "char t1 = x;"]
}

test "a variable has the outermost of its initial value's types" {
  tree = Expr.block([:declare("x", :typed("double", :typed("int", act("f")))), x])
  expect declarations(tree) == ["double x = f();"]
}

test "a short-circuit's result passes through the boolean type" {
  tree = Expr.block([:declare("x", :typed("int", :both(a, after("log", b)))), x])
  expect declarations(tree) == ["bool t1 = a;", "int x = t1;"]
  expect declarations(:either(a, :return_nothing)) == ["bool t1 = a;"]
}

test "a variable doesn't hold a partial result of another type" {
  source = Expr.conditional(a, :typed("double", :either(a, after("g", b))), b)
  tree = Expr.block([:declare("x", :typed("int", source)), x])
  expect declarations(tree, Target { ..typed_target, boolean_type: none })
    == ["int x;", "  double t1 = a;"]
}

test "a type is never guessed" {
  tree = plus(act("f"), after("log", a))
  expect declarations(tree) fails :missing_type("? t1 = f();")
  expect declarations(tree, Target { ..typed_target, default_type: "Value" }) == ["Value t1 = f();"]

  mismatched = Expr.conditional(a, after("g", :typed("int", a)), :typed("double", b))
  expect declarations(mismatched) fails :missing_type("? t1;")
}

test "a variable doesn't hide a type" {
  tree = Expr.block([:declare("item", :typed("item", a)), b])
  expect declarations(tree) == ["item item_2 = a;"]
}

const int_or_double =
  Expr.conditional(a, after("g", :typed("int", :literal("1"))), :typed("double", :literal("2.5")))

test "a conditional whose branches have other types doesn't get the default" {
  expect emit(call("f", [int_or_double]), c_with_long) fails :missing_type("? t1;")
}

test "it's accepted once it has a type of its own" {
  expect emit(call("f", [:typed("double", int_or_double)]), c_with_long).text.lines() == [
    "double t1;",
    `if (a) {`,
    "    g();",
    "    t1 = 1;",
    `} else {`,
    "    t1 = 2.5;",
    `}`,
    "f(t1);",
  ]
}

test "or if it needs no variable" {
  tree = each(int_or_double, Expr.return_value(int_or_double), Expr.assign("b", int_or_double))
  expect emit(tree, c_with_long).names == []
}

test "an `or` doesn't get the default either, if it gives an operand of another type" {
  tree = Expr.either(each(int_or_double, Expr.typed("double", b)), after("h", b))
  expect declarations(tree, Target { ..c_with_long, boolean_type: none }) fails :missing_type(_)
  expect declarations(tree, c_with_long)[0].starts_with("_Bool t1")
}

// Returns a tree whose value comes from one of its calls, and adds their types to the set. A call
// that isn't typed is a long.
fn random_choice(edit rng: random.Rng, depth: Int, edit types: Set<Text>) -> Expr {
  if depth == 0 or rng.chance(0.3) {
    type_name = ["long", "long", "double", "int"][rng.below(4)]
    types.add(type_name)
    return if type_name == "long" and rng.chance(0.5) {
      act("f")
    } else {
      :typed(type_name, act("f"))
    }
  }

  first = random_choice(edit rng, depth - 1, edit types)
  match rng.below(12) {
    0 => after("g", first)
    1 => :block([:declare("x", first), x])
    2 => :conditional(a, first, :typed("char", :return_nothing))
    3 => :conditional(a, :return_nothing, first)
    4 => :both(first, random_choice(edit rng, depth - 1, edit types))
    5 => :either(first, random_choice(edit rng, depth - 1, edit types))
    6 => finally(first, :typed("char", act("g")))
    7..=8 => {
      // One of the three parts may jump.
      var parts: List<Expr> = [first, random_choice(edit rng, depth - 1, edit types)]
      parts.insert(
        rng.below(3),
        if rng.chance(0.5) {
          :typed("char", :throw_value(a))
        } else {
          random_choice(edit rng, depth - 1, edit types)
        },
      )

      catching(parts[0], [Handler { kind: "Oops", body: parts[1] }, Handler { body: parts[2] }])
    }
    else => :conditional(a, first, random_choice(edit rng, depth - 1, edit types))
  }
}

test "a variable has the type of every value that can reach it, or the tree is refused" (
  seed: Int,
) {
  target = Target { ..typed_target, default_type: "long", boolean_type: none }
  var rng = random.new(seed)
  for _ in 0..20 {
    var types = Set<Text>()
    tree = plus(random_choice(edit rng, 3, edit types), after("h", b))
    if types.keys() is [only] {
      lines = declarations(tree, target)
      expect not lines.is_empty() and lines.all(line => line.words().first() == only)
    } else {
      expect declarations(tree, target) fails :missing_type(_)
    }
  }
}

test "a variable that's assigned to after its declaration isn't const" {
  choice = Expr.typed("const int", :conditional(a, after("g", a), b))
  expect emit(call("f", [choice]), c).text.lines().first() == "int t1;"
}

fn lifted_as(type_name: Str) -> Text {
  choice = Expr.typed(type_name, :conditional(a, after("g", a), b))
  copy emit(call("f", [choice]), c).text.cut('\n').0
}

test lifted_as {
  "unsigned const long" => "unsigned long t1;"
  "const char *"        => "const char * t1;"
  "const char *const"   => "const char * t1;"
  "span<int, const T>"  => "span<int, const T> t1;"
}

test "one that gets its value at once stays const" {
  tree = Expr.block([
    :declare("x", :typed("const int", a)),
    plus(:typed("const int", act("f")), act("g")),
  ])
  expect emit(:return_value(tree), c).text
    == "const int x = a;\nconst int t1 = f();\nreturn t1 + g();\n"
}
