// Compares what a random tree does with what the code that's emitted for it does.

import hoist { Expr, Handler, Operator, Options, Problem, Target, emit, emit_value }
import hoist/targets { python }
import ./reader { read_code, small_target }
import ./support/model { Ending, Machine, container }
import ./support/random_trees { Trees }
import ./trees { a, act, b, call, catching, finally, number, or_else, problem_with }

const options = Options { locals: ["a", "b", "x"] }

// Nothing looks at a local once a throw has left the tree, so then those are left out.
fn observe(tree: Expr, take start: Machine) -> (Ending, Machine) {
  var machine = start
  ending = machine.run(tree)
  if ending is :threw(_) {
    machine.outside.retain((name, _) => not options.locals.has(name))
  }

  (ending, machine)
}

fn expect_same_behavior(tree: Expr, target: Target, start: Machine = Machine {}) {
  emitted = read_code(emit(tree, target, options).text)
  expect observe(emitted, start) == observe(tree, start)
}

test "the emitted code has the same effects and the same result" (seed: Int) {
  var trees = Trees(seed)
  for _ in 0..50 {
    tree = trees.body()
    expect_same_behavior(tree, small_target)
    expect_same_behavior(tree, Target { ..small_target, conditional: none, else_if: none })
  }
}

test "it also does on a target with no do-while, with or without throws and tries" (seed: Int) {
  var trees = Trees(seed, has_errors: seed % 2 == 0)
  for _ in 0..30 {
    expect_same_behavior(trees.body(), Target { ..small_target, do_while: none })
  }
}

test "it also does on a target that, like C, evaluates operands in another order" (seed: Int) {
  target = Target { ..small_target, evaluates_in_order: false }
  var trees = Trees(seed)
  for _ in 0..50 {
    tree = trees.body()
    emitted = read_code(emit(tree, target, options).text)
    (ending, machine) = observe(emitted, Machine { is_backward: true })
    expect (ending, Machine { ..machine, is_backward: false }) == observe(tree, Machine {})
  }
}

test "it also does on one that doesn't save receivers, if no argument changes them" (seed: Int) {
  target = Target { ..small_target, saves_receivers: false }
  var trees = Trees(seed, has_changing_receivers: false)
  for _ in 0..50 { expect_same_behavior(trees.body(), target) }
}

test "it also does where a call can change a value's truth" (seed: Int) {
  not_operator = Operator { ..small_target.not_operator, effect: :reads }
  var trees = Trees(seed), start = Machine {}
  for name in ["a", "x"] { start.outside[name] = container }
  for _ in 0..50 {
    expect_same_behavior(trees.body(), Target { ..small_target, not_operator }, start)
  }
}

test "so do the setup and the value that emit_value returns" (seed: Int) {
  var trees = Trees(seed)
  for _ in 0..50 {
    tree = trees.expression()
    code = emit_value(tree, small_target, options)

    // The call tells a value from an early return. Without a value, it must never be reached.
    emitted = read_code("{code.setup.text}log({code.value else "-99"}, 0, 0);")
    expected = call("log", [tree, number(0), number(0)])
    expect observe(emitted, Machine {}) == observe(expected, Machine {})
  }
}

test "so does a tree whose value is discarded" (seed: Int) {
  var trees = Trees(seed)
  for _ in 0..50 { expect_same_behavior(trees.expression(), small_target) }
}

test "so does a tree with throws and tries, whichever call throws" (seed: Int) {
  var trees = Trees(seed, has_errors: true)
  for _ in 0..30 {
    tree = if seed % 2 == 0 { trees.body() } else { trees.expression() }
    emitted = read_code(emit(tree, small_target, options).text)

    // There's no call 0, so the first run has only the tree's own throws.
    for failing_call in 0..=observe(tree, Machine {}).1.calls {
      expect observe(emitted, Machine { failing_call }) == observe(tree, Machine { failing_call })
    }
  }
}

test "it also does in another order, with no conditional expression, and as a value" (seed: Int) {
  target = Target { ..small_target, evaluates_in_order: false, conditional: none }
  var trees = Trees(seed, has_errors: true)
  for _ in 0..20 {
    tree = trees.expression()
    code = emit_value(tree, target, options)
    emitted = read_code("{code.setup.text}log({code.value else "-99"}, 0, 0);")
    (ending, machine) = observe(emitted, Machine { is_backward: true })
    expect (ending, Machine { ..machine, is_backward: false })
      == observe(call("log", [tree, number(0), number(0)]), Machine {})
  }
}

test "an expression with no statements gains no temporaries" (seed: Int) {
  var trees = Trees(seed)
  tree = trees.plain(4)
  expect emit_value(tree, small_target).setup.text == ""
  expect emit(tree, small_target).names == []
}

test "nor does it when a statement uses it" (seed: Int) {
  var trees = Trees(seed)
  plain = trees.plain(3)
  tree = each(
    Expr.return_value(plain),
    Expr.assign("g", plain),
    Expr.when(plain, :return_value(plain)),
    Expr.while_loop(plain, plain),
    Expr.do_while(plain, plain),
    Expr.block([plain, :assign("a", plain), plain]),
    Expr.statement("use($1, $2)", [plain, plain]),
  )

  expect emit(tree, small_target).names == []
  expect emit(:block([:declare("y", plain), tree]), small_target).names == ["y"]
}

test "no name is declared twice, or hides an outside one" (seed: Int) {
  var trees = Trees(seed)
  code = emit(trees.body(), small_target, options)
  declared = code.text.lines()
    .filter_map(line => try line.trim().strip_prefix("let "))
    .map(rest => copy rest.cut(' ').0)
  expect declared == code.names and Set.of(declared).size == declared.size
  expect not declared.any(name => options.locals.has(name))
}

fn log(take first: Expr, take second: Expr) -> Expr { call("log", [first, second, b]) }

const operands: List<Expr> = [
  number(1),
  a,
  :variable("g"),
  :call("mix", :pure, [b, b]),
  :call("peek", :reads, [b]),
  :call("check", :may_fail, [b]),
  log(b, b),
]

const statements: List<Expr> = [
  :assign("a", number(7)),
  :assign("x", :variable("g")),
  :assign("x", :call("peek", :reads, [b])),
  :assign("g", number(2)),
  :call("check", :may_fail, [number(8)]),
  log(number(1), b),
  :when(:variable("x"), :return_nothing),
  :when(:variable("x"), :break_loop),
  :when(:variable("x"), :continue_loop),
  :when(:variable("x"), :throw_value(b)),
]

fn in_loop(take body: Expr) -> Expr { :while_loop(act("tick"), body) }

test "an operand is saved exactly when putting it off would change what happens" {
  (operand, statement) = (each(operands), each(statements))
  tree = in_loop(log(operand, :block([statement, b])))
  put_off = in_loop(:block([statement, log(operand, b)]))
  expect_saved_only_if_needed(tree, put_off, List.filled_by(8, state => Machine { state }))
}

test "that's so inside a try too, where what the operand throws is caught" {
  (operand, statement) = (each(operands), each(statements))
  handler = Handler { name: "e", body: log(:variable("e"), a) }
  tree = in_loop(catching(log(operand, :block([statement, b])), [handler]))
  put_off = in_loop(catching(:block([statement, log(operand, b)]), [handler]))
  starts = List.filled_by(8, state => Machine { state, failing_call: 2, fuel: 2 })
  expect_saved_only_if_needed(tree, put_off, starts + List.filled_by(8, state => Machine { state }))
}

test "a spread after a keyword argument is refused exactly when running it first would show" {
  (first, second) = (each(operands), each(operands + [Expr.call("check", :may_fail, [number(8)])]))
  spread_first = Expr.block([:declare("early", second), log(first, :variable("early"))])
  does_show = List
    .filled_by(8, state => Machine { state })
    .any(start => observe(spread_first, start) != observe(log(first, second), start))

  // The model can't tell which of two calls that are just alike has thrown.
  are_alike_checks = first == second and first is :call("check", _, _)
  arguments: List<Expr> = [
    :form("key=$1", :pure, [first]),
    :form("other=0", :pure, []),
    :form("*$1", :pure, [second]),
  ]

  tree = each(
    call("f", arguments),
    Expr.form("f($1, $2, $3)", :writes, arguments),
    Expr.statement("f($1, g(')', $2), $3)", arguments),
  )

  expected: Problem? = if does_show or are_alike_checks { :spread_after_keyword } else { none }
  expect problem_with(tree, python, options) == expected
  expect problem_with(:form("f($1, $2).g($3)", :writes, arguments), python, options) is none
}

fn expect_saved_only_if_needed(tree: Expr, put_off: Expr, starts: [Machine]) {
  for start in starts { expect_same_behavior(tree, small_target, start) }

  is_saved = emit(tree, small_target, options).names.any(name => name != "e")
  expect is_saved == starts.any(start => observe(put_off, start) != observe(tree, start))
}

test "a do-while's body runs first and is printed once, wherever its parts jump" {
  jumps: List<Expr> = [b, :break_loop, :continue_loop, :return_value(a), :throw_value(a)]
  (in_body, in_condition) = (placed(each(jumps)), placed(each(jumps)))
  target = each(small_target, Target { ..small_target, do_while: none })
  tree = Expr.do_while(
    :block([log(number(7), a), in_body]),
    :both(act("tick"), :block([in_condition, log(number(8), a), a])),
  )

  expect_same_behavior(tree, target)
  text = emit(tree, target, options).text
  expect text.count("log(7") == 1

  // With no fuel, the condition is false from the start.
  expect observe(read_code(text), Machine { fuel: 0 }).1.log.first() == 7
}

// Puts the jump in each kind of place that it can be printed in.
fn placed(jump: Expr) -> Expr {
  is_odd = Expr.infix(log(b, b), "&", number(1))
  each(
    jump,
    Expr.when(is_odd, jump),
    Expr.conditional(is_odd, log(a, a), jump),
    finally(:when(is_odd, jump), log(a, a)),
    finally(log(a, a), :when(is_odd, jump)),
    or_else(:when(is_odd, :throw_value(b)), jump),
  )
}
