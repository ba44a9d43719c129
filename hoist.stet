// Emits structured source code from expressions that contain statements.

pub module

import ./src/effect
import ./src/expr
import ./src/lower
import ./src/options as surroundings
import ./src/printer { Printer }
import ./src/problem
import ./src/resolve { Resolved, resolve }
import ./src/syntax { Syntax }
import ./src/target as description

pub type Effect = effect.Effect
pub type Expr = expr.Expr
pub type Grouping = description.Grouping
pub type Operator = description.Operator
pub type Options = surroundings.Options
pub type Problem = problem.Problem
pub type Target = description.Target

pub data ValueCode { value: Text }

// Returns an expression for the tree's value.
pub fn emit_value(tree: Expr, target: Target, options: Options = Options {}) -> ValueCode
    fails Problem {
  syntax = Syntax(target)
  Resolved { term, names } = resolve(tree, target, options)
  var printer = Printer(syntax, names, options.depth)
  ValueCode { value: printer.value(lower.value(term)) }
}
