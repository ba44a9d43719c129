// Puts each of a target's operators inside each other one, in every position.

import hoist { Expr, Target }

// A tree, and the same expression with parentheses around every operand.
pub data Sample { tree: Expr, bracketed: Text }

// Its variables are a, b and c.
pub fn operator_pairs(target: Target) -> List<Sample> {
  (a, b, c) = (variable("a"), variable("b"), variable("c"))
  operations(target, a, b, c).flat_map(inner => operations_around(target, inner))
}

// Makes the sample each operand of each operator.
pub fn operations_around(target: Target, inner: Sample) -> List<Sample> {
  (a, c) = (variable("a"), variable("c"))
  operations(target, inner, c, a) + operations(target, c, inner, inner)
}

pub fn variable(name: Str) -> Sample { Sample { tree: :variable(name), bracketed: name } }

// Applies each operator to as many of the operands as it takes.
fn operations(target: Target, first: Sample, second: Sample, third: Sample) -> List<Sample> {
  (left, right) = ("({first.bracketed})", "({second.bracketed})")
  var samples: List<Sample> = [
    Sample { tree: :negation(first.tree), bracketed: "{target.not_operator.symbol} {left}" },
    Sample {
      tree: :both(first.tree, second.tree),
      bracketed: "{left} {target.and_operator.symbol} {right}",
    },
    Sample {
      tree: :either(first.tree, second.tree),
      bracketed: "{left} {target.or_operator.symbol} {right}",
    },
  ]

  for operator in target.prefix_operators {
    tree = Expr.prefix(operator.symbol, first.tree)
    samples.push(Sample { tree, bracketed: "{operator.symbol} {left}" })
  }

  for operator in target.infix_operators {
    tree = Expr.infix(first.tree, operator.symbol, second.tree)
    samples.push(Sample { tree, bracketed: "{left} {operator.symbol} {right}" })
  }

  if target.conditional is some(pattern) {
    bracketed = pattern
      .replace("$condition", left)
      .replace("$then", right)
      .replace("$otherwise", "({third.bracketed})")
    samples.push(Sample { tree: :conditional(first.tree, second.tree, third.tree), bracketed })
  }

  samples
}
