// Runs the code for random trees in a real Python and through a real C compiler, and compares what
// it does with what the model says. The last program for each is left in tmp/.

import exec
import hoist { Expr, HandlerStart, Options, Target, emit }
import io
import hoist/targets
import ../tests/support/model { Machine }
import ../tests/support/random_trees { Trees }
import ../tests/support/sample_targets { c_with_long }

const python_prelude: Str = embed "preludes/prelude.py"
const c_prelude: Str = embed "preludes/prelude.c"
const word_letters = ascii_set_where(c => c is 'a'..='z' | '0'..='9' | '_' | '.')
const seed = 2027
const tree_count = 3000
const options = Options { locals: ["a", "b", "x"], reserved: ["g", "t1"], depth: 1 }

data Mismatch { language: Text, tree: Int, expected: Text, actual: Text }

fn main() {
  io.make_folders("tmp")
  python_trees = bodies(Trees(seed, [:remainder, :membership]))
  compare("Python", run_python(python_trees), python_trees, Machine {})

  error_trees = bodies(Trees(seed, [:remainder, :membership], has_errors: true))
  compare("Python with throws and tries", run_python(error_trees), error_trees, Machine {})

  // C doesn't say what dividing by zero does, and its receivers aren't saved.
  c_trees = bodies(Trees(seed, [:dereference], has_changing_receivers: false))
  compare("C", run_c(c_trees), c_trees, Machine { gives_booleans: true })
}

fn bodies(take trees: Trees) -> List<Expr> { List.filled_by(tree_count, _ => trees.body()) }

fn run_python(trees: [Expr]) -> Text {
  // The model only has numbers.
  target = Target {
    ..targets.python,
    prefix_operators: targets.python.prefix_operators + targets.operators("&", 20),
    unit: "0",
    return_nothing: "return 0",
    throw_value: targets.python.throw_value.map(text => text.replace("$value", "error($value)")),
    handler_start: targets.python.handler_start.map(start => with_number(start)),
    kind_start: targets.python.kind_start.map(start => with_number(start)),
  }

  var program: Text = python_prelude
  for tree in trees {
    program.add("def body(a, b, x, t1):\n    global g\n")

    // Python has no addresses, but a call can reach a variable through a closure.
    program.add(code_for(tree, target).replace("(&", "(lambda: "))
    program.add("run(body)\n")
  }

  io.save("tmp/random_trees.py", program)
  exec.output("python3 tmp/random_trees.py", timeout: 2m)
}

// Has a handler turn its exception back into the number that was thrown.
fn with_number(start: HandlerStart) -> HandlerStart {
  HandlerStart { ..start, named: "{start.named}\n    $name = number_in($name)" }
}

fn run_c(trees: [Expr]) -> Text {
  target = Target { ..c_with_long, return_nothing: "return 0;" }
  var program: Text = c_prelude, calls = ""
  for at, tree in trees {
    program.add("static long body{at}(long a, long b, long x, long t1) \{\n")
    program.add(code_for(tree, target))
    program.add("}\n")
    calls.add("run(body{at});\n")
  }

  program.add("int main(void) \{\n{calls}}\n")
  io.save("tmp/random_trees.c", program)
  _ = exec.output("cc -std=c11 -w -o tmp/random_trees tmp/random_trees.c", timeout: 2m)
  exec.output("./tmp/random_trees", timeout: 2m)
}

// Numbers have no methods or fields, so this turns the emitted `x.peek.log(a, b)` into
// `log(peek(x), a, b)`.
fn code_for(tree: Expr, target: Target) -> Text {
  var code = emit(tree, target, options).text
  while code.find_last('.') is some(dot) {
    start = code[..dot].bytes.find_last_where(byte => not word_letters.has(byte))
      else panic("each line is indented")
    end = code.bytes.skip(dot, word_letters)
    rest = if code[end] == '(' { ", {code[end + 1..]}" } else { "){code[end..]}" }
    code = "{code[..=start]}{code[dot + 1..end]}({code[start + 1..dot]}{rest}"
  }

  code
}

fn compare(language: Str, output: Str, trees: [Expr], start: Machine) {
  lines = output.lines()
  for at, tree in trees {
    expected = expected_line(tree, start)
    actual = lines.get(at) else "nothing"
    if actual != expected { fail Mismatch { language, tree: at, expected, actual } }
  }

  Console.print("{language} agrees with the model on {trees.size} trees")
}

fn expected_line(tree: Expr, take start: Machine) -> Text {
  var machine = start
  ending = match machine.run(tree) {
    :returned(value) => "returned {value}"
    :threw(value) => "threw {value}"
    :broke | :continued => panic("a random tree only has these inside its loops")
  }

  global = machine.outside.get("g") else panic("g is an outside variable")
  logged = machine.log.map(value => "{value} ").join("")
  "{logged}{ending} {global} {machine.fuel} {machine.cells.sum()}"
}
