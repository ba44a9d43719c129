// The user's description of a target language.

part target_methods

import ./comment { Comment }
import ./effect { Effect }
import ./problem { Feature }
import ./text/arguments { argument_kind }
import ./text/dialect { Dialect }

// Which side of an infix operator may hold another of the same precedence without parentheses.
pub type Grouping = left | right | neither

// Whether an infix operator may look inside an object that can change, as Python's == does with a
// list. With `unless_with_number`, it doesn't if either operand is a number written as a literal.
pub type ReadsObjects = no | unless_with_number | yes

// An operator that always evaluates all of its operands.
pub data Operator {
  symbol: Text,

  // An operator with a higher precedence binds more tightly.
  precedence: u8,
  grouping: Grouping = :left,
  effect: Effect = :pure,

  // Where it reads objects, it counts as at least `:reads`, whatever its effect is.
  reads_objects: ReadsObjects = :no,
}

// The line that starts a handler, if it names its error and if it doesn't. `named` may use $name.
pub data HandlerStart { named: Text, unnamed: Text }

// The lines around a do-while's body. `end` has to use $condition.
pub data DoWhile { start: Text, end: Text }

// Each pattern's default shows the holes that it can have. The defaults suit a language with
// braces.
pub data Target {
  infix_operators: List<Operator>,
  prefix_operators: List<Operator>,

  // These three are pure, unless a value's truth can change, as a Python list's does. Marking any
  // of them as `:reads` says so for all of them, and for conditions too.
  and_operator: Operator = Operator { symbol: "&&", precedence: 2 },
  or_operator: Operator = Operator { symbol: "||", precedence: 1 },
  not_operator: Operator = Operator { symbol: "!", precedence: 20 },

  // This is the prefix operator that takes a variable's address, without reading the variable.
  address_operator: Text? = none,

  // A form is only an argument, and not a value, if its pattern starts with this prefix. With
  // keyword arguments, so is one that starts with a name and a single "=". As in Python, a
  // spread is then taken to run before those, unless its prefix is doubled.
  spread_prefix: Text? = none,
  has_keyword_arguments: Bool = false,

  // This is none if the target has no conditional expression.
  conditional: Text? = "$condition ? $then : $otherwise",

  // This is the value of something that has none, such as an assignment.
  unit: Text = "null",

  // These are for the flag that a do-while may need, if it's made from the ordinary loop.
  true_value: Text = "true",
  false_value: Text = "false",

  // These are the simple statements. `declare` is none if a variable needs no declaration before
  // it's assigned to. `define` and `declare` may also use $type.
  define: Text = "let $name = $value;",
  declare: Text? = "let $name;",
  assign: Text = "$name = $value;",
  perform: Text = "$value;",
  return_value: Text = "return $value;",
  return_nothing: Text = "return;",
  break_loop: Text = "break;",
  continue_loop: Text = "continue;",

  // These are the lines around a body. Without `else_if`, the second test is nested in the `else`.
  if_start: Text = `if ($condition) {`,
  else_if: Text? = `} else if ($condition) {`,
  else_start: Text = `} else {`,
  if_end: Text? = `}`,
  while_start: Text = `while ($condition) {`,
  endless_loop_start: Text = `while (true) {`,
  loop_end: Text? = `}`,

  // These are lines such as "do {" and "} while ($condition);", in which a "continue" has to go to
  // the condition. Without them, a do-while is made from the ordinary loop.
  do_while: DoWhile? = none,

  // This is a statement such as "throw $value;". Without it, a tree that has a throw is refused.
  throw_value: Text? = none,

  // These are the lines around a try.
  try_start: Text = `try {`,
  try_end: Text? = `}`,

  // These start a handler that catches any error, and one that has a $kind. A tree is refused if
  // it has a handler and there's no `handler_start`, or a kind and there's no `kind_start`.
  handler_start: HandlerStart? = none,
  kind_start: HandlerStart? = none,

  // This is a line such as "} finally {". Without it, a tree that has a cleanup is refused.
  cleanup_start: Text? = none,

  // This is the statement for a body that has none, if the target needs one.
  empty_body: Text? = none,
  indent: Text = "    ",

  // This is $type for an expression that isn't `typed`. Without it, such a tree is refused. A
  // conditional doesn't get it if one of its branches has another type.
  default_type: Text? = none,

  // This is the type that "and" and "or" give, or none if they give one of their operands. A
  // do-while's flag has it too.
  boolean_type: Text? = none,

  // This is a word such as C's "const". It's left out of the type of a variable that the emitted
  // code fills after declaring it, unless a "*" comes later or the type has brackets.
  read_only_qualifier: Text? = none,

  // If this is false, as in C, operands that could disturb each other are put in order by
  // temporaries, even where there are no statements to lift.
  evaluates_in_order: Bool = true,

  // If this is true, a method's receiver is saved like any operand, as `self.items` may be in a
  // call of `self.items.append`. That's only right if a variable refers to an object, and doesn't
  // copy it. If this is false, a receiver is never copied, and its call can't assign to it.
  saves_receivers: Bool = false,

  // Each has a `start`, and an `end` unless it runs to the end of its line. Nothing in a comment is
  // read as code. If two could start at one place, the longer mark wins.
  comments: List<Comment> = [],

  // These say that /…/ can be a regular expression, and that a string in backticks can have code
  // inside ${…}, as in JavaScript.
  has_regular_expressions: Bool = false,
  has_templates: Bool = false,

  // These are the words that can't be a variable's name.
  keywords: List<Text> = [],
}
