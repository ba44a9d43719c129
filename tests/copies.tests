// Methods on a target that doesn't save receivers, where a temporary would be a copy of the object.

import hoist { Expr, Options, Target, emit }
import hoist/targets { c }
import ./reader { small_target }
import ./support/random_trees { Trees }
import ./support/sample_targets { bare_target }
import ./trees { act, after, answer, call, other, replacing, x }

// This is as much of the demo's Go as these tests print.
const go = Target {
  ..bare_target,
  conditional: none,
  define: "$name := $value",
  declare: "var $name $type",
  assign: "$name = $value",
  perform: "$value",
  return_value: "return $value",
  evaluates_in_order: false,
}

fn writing(take argument: Expr) -> Expr {
  :block([
    :declare_shared("buf", :literal(`bytes.Buffer{}`)),
    call("buf.WriteString", [argument]),
    :return_value(act("buf.String")),
  ])
}

test "a method runs on a shared variable itself" {
  expect emit(writing(act("next")), go).text.lines()
    == [`buf := bytes.Buffer{}`, "buf.WriteString(next())", "return buf.String()"]
}

test "it's refused if its arguments assign to that variable" {
  expect emit(writing(replacing("buf")), go) fails :receiver_changes("buf.WriteString", "buf")
}

test "a local that a statement names isn't copied either" {
  tree = Expr.block([:statement("dev->count++", []), call("dev->write", [act("next")])])
  expect emit(tree, c, Options { locals: ["dev"] }).text == "dev->count++;\ndev->write(next());\n"
}

const methods: List<Text> = [
  "buf.write", "buf.out.write", "buf[0].write", "buf[0]->write", "buf.out->write", "buf:write",
  "buf?.write", "buf!.write", "buf\n.write", "buf.write<int>", "buf.lock().write", "buf.writer()",
]

// Puts the use after each way that there is to come by `buf`.
fn with_each_buf(use: Expr) -> (Expr, Options) {
  (start, locals) = each<(Expr, List<Text>)>(
    (Expr.declare("buf", other), []),
    (Expr.declare_shared("buf", other), []),
    (x, []),
    (x, ["buf"]),
    (Expr.statement("reset(buf)", []), ["buf"]),
  )

  (:block([start, use]), Options { locals })
}

test "whatever its arguments do, no variable is given a method's receiver" (seed: Int) {
  var trees = Trees(seed, has_changing_receivers: false)
  target = Target { ..small_target, saves_receivers: false, evaluates_in_order: seed % 2 == 0 }
  calls = (methods + ["buf->write"]).map(method => {
    Expr.when(x, call(method, [trees.expression(), act("next")]))
  })

  (tree, options) = with_each_buf(:block(calls))
  expect not emit(tree, target, options).text.contains("= buf")
}

test "an assignment to the receiver is refused in the arguments, and nowhere else" {
  (method, assignment) = (each(methods), Expr.assign("buf", other))
  (inside, options) = with_each_buf(call(method, [x, :when(x, assignment)]))
  expect emit(inside, go, options) fails :receiver_changes(_, "buf")

  hidden = Expr.block([:declare("buf", x), assignment, x])
  around = Expr.block([:declare_shared("buf", x), assignment, call(method, [hidden]), assignment])
  expect emit(around, go).text.contains("\n{method}(x)\n")
}

test "a pointer or a function is saved ahead of an assignment" {
  rest = each("->write", "->out.write", "", "[0]", "().write")
  expect emit(call("buf{rest}", [replacing("buf")]), go).text
    == "t1 := buf\nbuf = other\nt1{rest}(x)\n"
}

test "in C, a pointer is saved with its own type, and a struct is refused" {
  argument = replacing("dev")
  found = Expr.declare("dev", :typed("struct device *", act("find")))
  expect emit(:block([found, call("dev->write", [argument])]), c).text.lines() == [
    "struct device * dev = find();",
    "struct device * t1 = dev;",
    "dev = other;",
    "t1->write(x);",
  ]

  expect answer(call("dev.write", [argument]), c)
    == "the arguments of `dev.write` assign to `dev`, and the method mustn't run on a copy. "
      + "Assign to it before or after the call"
}

test "a function in a shared variable is saved ahead of a call too" {
  expect emit(:block([:declare_shared("fn", other), call("fn", [act("next")])]), go).text
    == "fn := other\nt1 := fn\nt1(next())\n"
}

test "a pure method of a shared variable runs before a later call can change that" {
  size = Expr.call("buf.Len", :pure, [])
  expect emit(:block([:declare_shared("buf", x), call("f", [size, after("grow", x)])]), go).text
    == "buf := x\nt1 := buf.Len()\ngrow()\nf(t1, x)\n"
}

test "so does one whose pointer has been saved, since the object hasn't" {
  size = Expr.call("buf->Len", :pure, [replacing("buf")])
  expect emit(:block([:declare_shared("buf", x), call("f", [size, after("grow", x)])]), go).text
    == "buf := x\nt1 := buf\nbuf = other\nt2 := t1->Len(x)\ngrow()\nf(t2, x)\n"
}
