// Turns a term into statements and a value that contains none.

import ./code { Value }
import ./term { Term }

pub fn value(term: Term) -> Value {
  match term.shape {
    :literal(text) => :literal(text)
    :variable(variable) => :variable(variable)
    :apply(operation, operands) => :apply(operation, operands.map(value))
    :negation(operand) => :negation(value(operand))
  }
}
