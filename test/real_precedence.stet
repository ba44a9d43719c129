// Has a real Python and a real C compiler confirm that no pair of operators loses parentheses that
// it needs. Each program prints the expressions that it reads wrongly, and is left in tmp/.

import exec
import hoist { Options, Target, emit_value }
import io
import hoist/targets
import ../tests/support/operator_pairs { Sample, operator_pairs }

const python_prelude: Str = embed "preludes/precedence.py"
const c_prelude: Str = embed "preludes/precedence.c"

data Misread { language: Text, expressions: Text }

fn main() {
  io.make_folders("tmp")
  for (language, expressions) in [("Python", misread_by_python()), ("C", misread_by_c())] {
    if not expressions.is_empty() { fail Misread { language, expressions } }
  }
}

fn printed(sample: Sample, target: Target) -> Text {
  code = emit_value(sample.tree, target, Options { locals: ["a", "b", "c"] })
  code.value else panic("a sample has no jumps")
}

fn misread_by_python() -> Text {
  checks = operator_pairs(targets.python)
    .map(sample => "check('{printed(sample, targets.python)}', '{sample.bracketed}')\n")
  io.save("tmp/precedence.py", python_prelude + checks.join(""))
  exec.output("python3 tmp/precedence.py", timeout: 2m)
}

fn misread_by_c() -> Text {
  // The operands are numbers and not pointers, and each expression has to stay in one piece.
  target = Target {
    ..targets.c,
    prefix_operators: targets.c.prefix_operators.filter(each => each.symbol is not ("*" | "&")),
    evaluates_in_order: true,
  }

  var functions = "", checks = ""
  for at, sample in operator_pairs(target) {
    text = printed(sample, target)
    functions.add("EXPRESSION(emitted{at}, {text})\n")
    functions.add("EXPRESSION(bracketed{at}, {sample.bracketed})\n")
    checks.add("check(\"{text}\", emitted{at}, bracketed{at});\n")
  }

  io.save("tmp/precedence.c", "{c_prelude}{functions}int main(void) \{\n{checks}}\n")
  _ = exec.output("cc -w -o tmp/precedence tmp/precedence.c", timeout: 2m)
  exec.output("./tmp/precedence", timeout: 2m)
}
