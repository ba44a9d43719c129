import ../targets
import ./target { Target }

const x = Variable { name: "x", origin: :declared(0) }

const sample: List<Statement> = [
  :declare(x, none),
  :repeat(none, [
    :branch(
      :literal("a"),
      [:assign(x, :literal("1"))],
      [:branch(:literal("b"), [:continue_loop], [:break_loop])],
    ),
  ]),
  :repeat(Value.literal("c"), []),
  :return_with(Value.variable(x)),
]

fn printed(statements: [Statement], target: Target, depth: Size = 0) -> Text {
  syntax = Syntax(target)
  var printer = Printer(syntax, Names(Set(), Set()), depth)
  printer.statements(statements)
  printer.text
}

test "a target with braces" {
  expect printed(sample, targets.javascript).lines() == [
    "let x;",
    `while (true) {`,
    `  if (a) {`,
    "    x = 1;",
    `  } else if (b) {`,
    "    continue;",
    `  } else {`,
    "    break;",
    `  }`,
    `}`,
    `while (c) {`,
    `}`,
    "return x;",
  ]
}

test "a target with indentation and no declarations" {
  expect printed(sample, targets.python) == """
    while True:
        if a:
            x = 1
        elif b:
            continue
        else:
            break
    while c:
        pass
    return x

    """
}

test "without else-if, the second test is nested" {
  chain = Statement.branch(:literal("a"), [], [:branch(:literal("b"), [:return_with(none)], [])])
  expect printed([chain], Target { ..targets.python, else_if: none }) == """
    if a:
        pass
    else:
        if b:
            return

    """
}

test "indenting leaves a multi-line literal as it was" {
  expect printed([:declare(x, Value.literal("'''a\nb'''"))], targets.python, 1)
    == "    x = '''a\nb'''\n"
}

test "a target whose pattern would drop a side effect is refused" {
  expect Syntax(Target { ..targets.python, perform: "pass" }) fails :hole_not_used_once(
    "pass",
    "value",
  )
}
