// Gives qualified types to each kind of variable that the emitted code declares, and has a real C
// compiler check the result. The program is left in tmp/.

import exec
import hoist { Expr, Target, emit }
import io
import hoist/targets

const types: List<Text> = [
  "const int",
  "int const",
  "unsigned const long",
  "const volatile int",
  "const struct point",
  "const char *",
  "char const*",
  "char *const",
  "const char * const restrict",
  "const char *const *",
  "char *const *const",
  "constant",
  "_Atomic(const char *)",
]

const a = Expr.variable("a")

fn main() {
  var program = "struct point \{ int x; };\ntypedef int constant;\nvoid g(void);\nint flag;\n"
  for at, type_name in types {
    program.add("void use{at}({type_name});\nvoid body{at}({type_name} a) \{\n")
    program.add(code_for(type_name, "use{at}") + "}\n")
  }

  io.make_folders("tmp")
  io.save("tmp/types.c", program)

  // This fails if a pointer loses the const of what it points to, as well as for a wrong
  // assignment.
  _ = exec.output("cc -std=c11 -Werror -fsyntax-only tmp/types.c", timeout: 2m)
}

fn code_for(type_name: Str, function: Str) -> Text {
  (flag, lifted) = (Expr.variable("flag"), Expr.block([:call("g", :writes, []), a]))
  var sources: List<Expr> = [
    a,
    :conditional(flag, lifted, a),
    :block([:declare("x", :typed(type_name, a)), :conditional(flag, lifted, :variable("x"))]),
  ]

  // A struct has no truth.
  if not type_name.contains("struct") {
    sources.push(:either(a, lifted))
    if not type_name.has('*') { sources.push(:block([:do_while(:continue_loop, lifted), a])) }
  }

  uses =
    sources.flat_map(source => [Expr.call(function, :writes, [source]), Expr.declare("y", source)])

  // With no boolean type, an "or" and a do-while's flag get the default one.
  target = Target { ..targets.c, default_type: type_name, boolean_type: none }
  emit(:block(uses), target).text
}
