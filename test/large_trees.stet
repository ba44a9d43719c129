// Emits trees that are far wider and deeper than real code, and checks the size of the output.

import hoist { Expr, Handler, Target, emit, emit_value }
import hoist/targets
import ../tests/support/sample_targets { c_with_long }

const width = 100_000
const depth = 2000

data WrongSize { tree: Text, lines: Int, names: Int }
data TooSlow { tree: Text, plain: Duration, lifted: Duration }

fn act() -> Expr { :call("f", :writes, []) }

fn with_setup() -> Expr { :block([act(), act()]) }

fn main() {
  c = Target { ..c_with_long, indent: "" }
  python = Target { ..targets.python, indent: "" }

  arguments = Expr.call("g", :writes, List.filled(width, with_setup()))
  check("many arguments", arguments, python, lines: 2 * width, names: width - 1)

  method = Expr.call("self.items.append", :writes, [with_setup()])
  methods = Expr.call("g", :writes, List.filled(width, method))
  check("many receivers", methods, python, lines: 3 * width, names: 2 * width - 1)

  declarations = Expr.block(List.filled(width, Expr.declare("x", act())) + [:variable("x")])
  check("many declarations", declarations, python, lines: width + 1, names: width)

  sum = nested(inner => :infix(inner, "+", :variable("x")))
  check("a long sum", sum, python, lines: 1, names: 0)
  check("a long sum in C", sum, c, lines: 2, names: 1)

  left = nested(inner => :infix(inner, "+", with_setup()))
  check("setup on the right", left, python, lines: 2 * depth + 1, names: depth)

  right = nested(inner => :infix(with_setup(), "+", inner))
  check("nesting on the right", right, python, lines: 2 * depth, names: depth - 1)

  chain = nested(inner => :conditional(:variable("x"), with_setup(), inner))
  check("a chain of conditionals", chain, python, lines: 3 * depth + 2, names: 0)

  tests = nested(inner => :both(inner, with_setup()))
  check("a chain of short circuits", tests, python, lines: 3 * depth + 2, names: 1)

  fallback = Handler { name: "e", body: :variable("e") }
  tries = Expr.call("g", :writes, List.filled(width, Expr.attempt(act(), [fallback], act())))
  check("many tries", tries, python, lines: 6 * width + 1, names: 2 * width)

  handlers = List.filled(width, Handler { kind: "Oops", body: :throw_value(act()) })
  check("many handlers", :attempt(act(), handlers, none), python, lines: 2 * width + 2, names: 0)

  bodies = nested(inner => :attempt(:infix(act(), "+", inner), [fallback], act()))
  check("nested tries", bodies, python, lines: 7 * depth - 1, names: 3 * depth - 2)

  skip = Expr.when(act(), :continue_loop)
  loops = Expr.call("g", :writes, List.filled(width, Expr.do_while(skip, with_setup())))
  check("many do-whiles", loops, python, lines: 9 * width + 1, names: width)

  in_bodies = nested(inner => :do_while(inner, act()))
  check("nested do-whiles", in_bodies, python, lines: 3 * depth + 2, names: 0)
  check("nested do-whiles in C", in_bodies, c, lines: 2 * depth + 2, names: 0)

  flagged = nested(inner => :do_while(:block([skip, inner]), act()))
  check("nested do-whiles with flags", flagged, python, lines: 5 * depth + 2, names: depth)

  in_conditions = nested(inner => :do_while(skip, :block([inner, act()])))
  check("do-whiles in conditions", in_conditions, python, lines: 8 * depth + 2, names: depth)

  comments = Expr.when(act(), :statement("f()  # it's slow :(\n".repeat(width), []))
  check("many comments", comments, python, lines: width + 3, names: 0)

  slashes = Expr.literal("(/[".repeat(width))
  check("many slashes that start nothing", slashes, targets.javascript, lines: 1, names: 0)

  templates = Expr.literal("`$\{".repeat(width) + "}`".repeat(width))
  check("nested templates", templates, targets.javascript, lines: 1, names: 0)

  named = List.filled(width, Expr.form("key=$1", :pure, [:variable("x")]))
  spreads = List.filled(width, Expr.form("*$1", :reads, [:variable("x")]))
  check("many spreads", :call("g", :writes, named + spreads), python, lines: 1, names: 0)

  check_speed("a sum", inner => :infix(inner, "+", :variable("x")))
  check_speed("a sum that nests to the right", inner => :infix(:literal("1"), "+", inner))
  check_speed("a prefix", inner => :prefix("-", inner))
  check_speed("a call", inner => :call("g", :writes, [inner]))
  check_speed("a form", inner => :form("$1.next", :reads, [inner]))
  check_speed("a short circuit", inner => :both(inner, :variable("x")))
}

// One statement at the bottom of a deep tree shouldn't make it much slower.
fn check_speed(title: Str, wrap: fn(take Expr) -> Expr) {
  (plain, lifted) = (time_for(act(), wrap), time_for(with_setup(), wrap))
  Console.print("{title}, without and with a statement: {plain}, {lifted}")
  if lifted > plain * 5 + 500ms { fail TooSlow { tree: title, plain, lifted } }
}

fn time_for(take bottom: Expr, wrap: fn(take Expr) -> Expr) -> Duration {
  var tree = bottom
  for _ in 0..15_000 { tree = wrap(tree) }
  start = Clock.monotonic()
  _ = emit_value(tree, targets.python)
  Clock.monotonic() - start
}

fn nested(wrap: fn(take Expr) -> Expr) -> Expr {
  var tree = act()
  for _ in 0..depth { tree = wrap(tree) }
  tree
}

fn check(title: Str, tree: Expr, target: Target, lines: Int, names: Int) {
  start = Clock.monotonic()
  code = emit(:return_value(tree), target)
  Console.print("{title}: {Clock.monotonic() - start}")
  if code.text.lines().size != lines or code.names.size != names {
    fail WrongSize { tree: title, lines: code.text.lines().size, names: code.names.size }
  }
}
