// Compares what a random tree does with what the code that's emitted for it does.

import hoist { Expr, Options, Target, emit, emit_value }
import ./reader { read_code, small_target }
import ./support/model { Machine }
import ./support/random_trees { Trees }

const options = Options { locals: ["a", "b", "x"] }

fn expect_same_behavior(tree: Expr, target: Target) {
  code = emit(tree, target, options)
  var original = Machine {}, emitted = Machine {}
  ending = original.run(tree)
  expect emitted.run(read_code(code.text)) == ending
  expect emitted.log == original.log and emitted.fuel == original.fuel

  // Nothing looks at a local once a call has thrown.
  for name, value in original.outside {
    if ending is :threw(_) and options.locals.has(name) { continue }
    expect emitted.outside.get(name) == value
  }
}

test "the emitted code has the same effects and the same result" (seed: Int) {
  var trees = Trees(seed)
  for _ in 0..10 {
    tree = trees.body()
    expect_same_behavior(tree, small_target)
    expect_same_behavior(tree, Target { ..small_target, conditional: none, else_if: none })
  }
}

test "an expression with no statements gains no temporaries" (seed: Int) {
  var trees = Trees(seed)
  tree = trees.plain(4)
  expect emit_value(tree, small_target).setup.text == ""
  expect emit(tree, small_target).names == []
}

test "no name is declared twice, or hides an outside one" (seed: Int) {
  var trees = Trees(seed)
  code = emit(trees.body(), small_target, options)
  declared = code.text.lines()
    .filter_map(line => try line.trim().strip_prefix("let "))
    .map(rest => copy rest.cut(' ').0)
  expect declared == code.names and Set.of(declared).size == declared.size
  expect not declared.any(name => options.locals.has(name))
}
