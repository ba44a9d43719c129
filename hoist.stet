// Emits structured source code from expressions that contain statements.

pub module

import ./src/comment
import ./src/effect
import ./src/expr
import ./src/lower { Lowered, Lowerer }
import ./src/options as surroundings
import ./src/printer { Printer }
import ./src/problem
import ./src/resolve { Resolved, resolve }
import ./src/syntax { Syntax }
import ./src/target as description

pub type Mark = comment.Mark

pub type Comment = comment.Comment
pub type DoWhile = description.DoWhile
pub type Effect = effect.Effect
pub type Expr = expr.Expr
pub type Feature = problem.Feature
pub type Grouping = description.Grouping
pub type Handler = expr.Handler
pub type HandlerStart = description.HandlerStart
pub type Operator = description.Operator
pub type Options = surroundings.Options
pub type Problem = problem.Problem
pub type ReadsObjects = description.ReadsObjects
pub type Target = description.Target

pub data Code {
  // The statements, with a line break after each line.
  text: Text,

  // The variables that they declare. To emit more code into the same scope, reserve these.
  names: List<Text>,
}

pub data ValueCode {
  setup: Code,

  // An expression to evaluate once, right after the setup. It's none if the setup always jumps.
  value: Text?,
}

// Returns statements that run the tree and discard its value. To keep the value, put the tree in a
// `return_value` or an `assign`.
pub fn emit(tree: Expr, target: Target, options: Options = Options {}) -> Code fails Problem {
  // An expression with no statements gains no variables.
  claim if succeeds and is_expression_for(target, tree) { result.names.is_empty() }

  translate(tree, target, options, needs_value: false).setup
}

// Returns an expression for the tree's value, and the statements that have to come before it.
pub fn emit_value(tree: Expr, target: Target, options: Options = Options {}) -> ValueCode
    fails Problem {
  // An expression with no statements stays one, with nothing declared ahead of it.
  claim if succeeds and is_expression_for(target, tree) {
    result.setup.text == "" and result.setup.names.is_empty() and result.value is not none
  }

  translate(tree, target, options, needs_value: true)
}

spec fn is_expression_for(target: Target, tree: Expr) -> Bool {
  target.evaluates_in_order and expr.has_no_statements(tree, target.conditional is not none)
}

fn translate(tree: Expr, target: Target, options: Options, needs_value: Bool) -> ValueCode {
  syntax = Syntax(target)
  Resolved { term, names } = resolve(tree, target, options)

  lowerer = Lowerer { target, temporary_prefix: options.temporary_prefix }
  Lowered { statements, value } = lowerer.lower(term, needs_value)

  var printer = Printer(syntax, names, options.depth)
  printer.statements(statements)
  value_text = value.map(each => printer.value(each))
  ValueCode {
    setup: Code { text: printer.text, names: printer.names.given.values() },
    value: value_text,
  }
}
