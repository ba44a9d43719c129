// Runs emitted code on real Python objects, which the model doesn't have. Python itself says what's
// right, by running the same tree as one expression. The program is left in tmp/.

import exec
import hoist { Expr, Options, emit }
import io
import hoist/targets { python }
import ../tests/support/operator_pairs { Sample, variable }

const prelude: Str = embed "preludes/objects.py"
const options = Options { locals: ["xs", "ys", "tags", "more", "n"] }

data Mismatches { count: Int, first: Text }

fn main() {
  checks = operator_samples().map(sample => {
    "check('{sample.bracketed}', '''{emit(:assign("result", sample.tree), python, options).text}''')\n"
  })

  io.make_folders("tmp")
  io.save("tmp/objects.py", prelude + checks.join(""))
  output = exec.output("python3 -W ignore tmp/objects.py", timeout: 2m)
  wrong = output.lines()
  if wrong.first() is some(first) { fail Mismatches { count: wrong.size, first } }
  Console.print("Python agrees on {checks.size} trees")
}

fn literal(text: Str) -> Sample { Sample { tree: :literal(text), bracketed: "({text})" } }

fn call(function: Str, arguments: [Sample]) -> Sample {
  Sample {
    tree: :call(function, :writes, arguments.map(each => each.tree)),
    bracketed: "{function}({arguments.map(each => each.bracketed).join(", ")})",
  }
}

// A block that calls the function, and then gives 0.
fn after(function: Str) -> Sample {
  Sample {
    tree: :block([:call(function, :writes, []), :literal("0")]),
    bracketed: "({function}(), 0)[1]",
  }
}

// Each infix operator on each pair of operands, ahead of a call that changes a list and a set.
fn operator_samples() -> List<Sample> {
  operands = options.locals.map(name => variable(name))
    + ["2", "-2", "2.5", "[1]", `{1}`, "1,", "1 * [1]"].map(text => literal(text))

  var samples = List<Sample>()
  for operator in python.infix_operators {
    for left in operands {
      for right in operands {
        use = Sample {
          tree: :infix(left.tree, operator.symbol, right.tree),
          bracketed: "{left.bracketed} {operator.symbol} {right.bracketed}",
        }

        samples.push(call("f", [use, after("grow")]))
      }
    }
  }

  samples
}
