// Declares every word that a real Python or C compiler knows of, and has it compile the result. The
// programs are left in tmp/.

import exec
import hoist { Expr, Target, emit }
import io
import hoist/targets

// A C compiler can't list its keywords, so these are C23's, with GCC's `asm` and `_Pragma`.
const c_keywords = """
  alignas alignof asm auto bool break case char const constexpr continue default do double else enum
  extern false float for goto if inline int long nullptr register restrict return short signed
  sizeof static static_assert struct switch thread_local true typedef typeof typeof_unqual union
  unsigned void volatile while _Alignas _Alignof _Atomic _BitInt _Bool _Complex _Decimal128
  _Decimal32 _Decimal64 _Generic _Imaginary _Noreturn _Pragma _Static_assert _Thread_local __func__
  """

fn main() {
  io.make_folders("tmp")
  io.save(
    "tmp/list_words.py",
    """
      import builtins, keyword
      print(*keyword.kwlist, *keyword.softkwlist, *dir(builtins))
      """,
  )
  python_words = exec.output("python3 tmp/list_words.py", timeout: 2m)
  io.save("tmp/keywords.py", declarations(python_words, targets.python))
  _ = exec.output("python3 tmp/keywords.py", timeout: 2m)

  // The compiler defines a few macros that have ordinary names.
  io.save("tmp/empty.c", "")
  macros = exec.output("cc -dM -E tmp/empty.c", timeout: 2m)
    .lines()
    .filter_map(line => copy try line.words().get(1))
    .filter(name => not name.starts_with("_"))
  body = declarations("{c_keywords} {macros.join(" ")}", targets.c)
  io.save("tmp/keywords.c", "void declare_all(void) \{\n{body}}\n")
  _ = exec.output("cc -w -fsyntax-only tmp/keywords.c", timeout: 2m)
}

fn declarations(names: Str, target: Target) -> Text {
  items = names.words().map(name => Expr.declare(name, :typed("int", :literal("1"))))
  emit(:block(items), target).text
}
