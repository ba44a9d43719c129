// Has a real Python and a real C compiler confirm that no pair of operators loses parentheses that
// it needs, and Python that the caller's own text doesn't. Each program prints the expressions that
// it reads wrongly, and is left in tmp/.

import exec
import hoist { Expr, Options, Target, emit_value }
import io
import hoist/targets
import ../tests/support/operator_pairs { Sample, operations_around, operator_pairs }

const python_prelude: Str = embed "preludes/precedence.py"
const c_prelude: Str = embed "preludes/precedence.c"

data Misread { language: Text, expressions: Text }

fn main() {
  io.make_folders("tmp")
  for (language, expressions) in [("Python", misread_by_python()), ("C", misread_by_c())] {
    if not expressions.is_empty() { fail Misread { language, expressions } }
  }
}

fn printed(sample: Sample, target: Target) -> Text {
  code = emit_value(sample.tree, target, Options { locals: ["a", "b", "c"] })
  code.value else panic("a sample has no jumps")
}

// What may come before a call's parentheses.
const starts: List<Text> = [
  "f",
  "f.g",
  "f[0]",
  "(f)",
  "f.is_",
  "not",
  "await",
  "not f",
  "await f",
  "-f",
  "f + g",
  "lambda: f",
  "[f]in",
  "[f]if(g)else",
  `{f}.pop`,
]

// Spells each one as a literal, a form and a call, and makes that an operand of everything.
fn own_text_samples() -> List<Sample> {
  starts.flat_map(start => {
    trees: List<Expr> = [
      :literal("{start}(a)"),
      :form("{start}($1)", :pure, [:variable("a")]),
      :call(start, :pure, [:variable("a")]),
    ]

    trees.flat_map(tree => {
      field = Sample { tree: :form("$1.x", :pure, [tree]), bracketed: "({start}(a)).x" }
      operations_around(targets.python, Sample { tree, bracketed: "{start}(a)" }) + [field]
    })
  })
}

fn misread_by_python() -> Text {
  checks = (operator_pairs(targets.python) + own_text_samples()).map(
    sample => "check('{printed(sample, targets.python)}', '{sample.bracketed}')\n"
  )
  io.save("tmp/precedence.py", python_prelude + checks.join(""))
  exec.output("python3 tmp/precedence.py", timeout: 2m)
}

fn misread_by_c() -> Text {
  // The operands are numbers and not pointers, and each expression has to stay in one piece.
  target = Target {
    ..targets.c,
    prefix_operators: targets.c.prefix_operators.filter(each => each.symbol is not ("*" | "&")),
    evaluates_in_order: true,
  }

  var functions = "", checks = ""
  for at, sample in operator_pairs(target) {
    text = printed(sample, target)
    functions.add("EXPRESSION(emitted{at}, {text})\n")
    functions.add("EXPRESSION(bracketed{at}, {sample.bracketed})\n")
    checks.add("check(\"{text}\", emitted{at}, bracketed{at});\n")
  }

  io.save("tmp/precedence.c", "{c_prelude}{functions}int main(void) \{\n{checks}}\n")
  _ = exec.output("cc -w -o tmp/precedence tmp/precedence.c", timeout: 2m)
  exec.output("./tmp/precedence", timeout: 2m)
}
