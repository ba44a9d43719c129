// The code that's emitted, in which no expression contains a statement.

part proofs/code_properties

import ./effect { Effect }
import ./pattern { Pattern }
import ./scope { Scope }
import ./target { Operator }
import ./text/arguments { ArgumentKind }
import ./variable { Variable }

pub data Address { operator: Operator, variable: Variable }

// The source is the form's pattern as the user wrote it.
pub data Argument { kind: ArgumentKind, source: Text }

// What's rare is boxed, since this type's size sets that of every term and value.
pub type Notation =
  // The text on each side of the first operand in the function's name, as in "await " and ".write".
  | call(Box<Text>?, Text)
  | prefix(Operator)
  | infix(Operator)

  // This has no operands, since it doesn't evaluate its variable.
  | address(Box<Address>)
  | form(Pattern)
  | statement(Pattern)  // This is only ever performed, and never an operand.

  // A form that's only an argument, such as a spread, and so can't stand by itself.
  | argument(Pattern, Box<Argument>)

  // A receiver whose optional chain goes on into its call, and so can't be saved, with the call's
  // name. The `a?.b` in `a?.b.run` is one.
  | partial_chain(Pattern, Box<Text>)

// The variable whose address it takes.
pub fn Notation.addressed(self) -> Variable? {
  if self is :address(address) { address.value.variable } else { none }
}

// Something that evaluates all of its operands in order, and then does its own work.
pub data Operation {
  notation: Notation,
  effect: Effect,

  // Whether that work reads an object that other calls can change, as a method does if its receiver
  // stays in place. That's so even once a pointer to the object has been saved.
  reads_shared: Bool = false,
}

// The short-circuit operators, "and" and "or".
pub type Connective = both | either

// The truth that the left operand must have for the right one to be evaluated.
pub fn Connective.continues_on(self) -> Bool { self == :both }

pub type Value =
  | literal(Text)
  | boolean(Bool)
  | variable(Variable)
  | apply(Operation, List<Value>)
  | negation(Value)
  | logic(Connective, Value, Value)
  | conditional(Value, Value, Value)

// Returns a condition that holds if the value's truth is as wanted. A comparison is never turned
// around, since a < b and a >= b are both false for a NaN.
pub fn truth_test(take value: Value, wanted: Bool) -> Value {
  if wanted { return value }
  match take value {
    :negation(operand) => operand
    other => :negation(other)
  }
}

// What a handler catches, and the variable that it puts the error in.
pub data Clause { kind: Text?, error: Variable? }

// The body is a term, then a plan, and at last statements.
pub data Handler<Body> { clause: Clause, body: Body }

// How a loop that starts with its body decides whether to make another pass. A test at the bottom
// is kept apart from the body so that the proofs' machine can stop an endless loop between them.
pub type EndTest =
  // This is for the target's own do-while, in which a "continue" goes to the condition.
  | condition(Value)

  // These are the last statements of an endless loop, so a "continue" would skip them.
  | statements(List<Statement>)

pub type Statement =
  | declare(Variable, Value?)
  | assign(Variable, Value)
  | perform(Value)
  | branch(Value, List<Statement>, List<Statement>)
  | repeat(Value?, List<Statement>)  // With no condition, only a jump can end it.
  | do_while(List<Statement>, EndTest)
  | return_with(Value?)
  | throw_value(Value)
  | attempt(List<Statement>, List<Handler<List<Statement>>>, List<Statement>?)
  | break_loop
  | continue_loop

// Whether there's a "continue" in them for the loop that they're in.
pub fn has_continue(statements: [Statement]) -> Bool {
  claim result != are_free_of_continue(statements)

  statements.any(statement => match statement {
    :continue_loop => true
    :branch(_, then, otherwise) => has_continue(then) or has_continue(otherwise)
    :attempt(body, handlers, cleanup) => has_continue(body)
      or handlers.any(handler => has_continue(handler.body))
      or (cleanup is some(last) and has_continue(last))
    :repeat(_, _) | :do_while(_, _) => false
    :declare(_, _) | :assign(_, _) | :perform(_) => false
    :return_with(_) | :throw_value(_) | :break_loop => false
  })
}
