// The last step of evaluating a term, which is left open until it's known where the value goes.
// That lets a branch return or assign its value directly, with no temporary in between.

import ./code { Statement, Value, truth_test }
import ./variable { Variable }

pub type Outcome =
  | value(Value)
  | choice(Choice)
  | jumped  // The statements before it always jump, so there's no value.

pub data Plan { setup: List<Statement>, outcome: Outcome }

pub fn Plan.is_expression(self) -> Bool { @setup.is_empty() and @outcome is :value(_) }

pub fn Plan.into_expression(take self) -> Value {
  require @is_expression()

  :value(value) = take @outcome else panic("the plan is an expression")
  value
}

// A conditional that can't be written as an expression. The temporary is only used if it has to be.
pub data Choice { condition: Value, then: Plan, otherwise: Plan, temporary: Variable }

pub type Destination = returned | assigned(Variable) | declared(Variable)

// Adds statements that send the value to its destination.
pub fn Outcome.deliver(take self, destination: Destination, edit out: List<Statement>) {
  match take self {
    :value(value) => out.push(match destination {
      :returned => :return_with(value)
      :assigned(variable) => :assign(variable, value)
      :declared(variable) => :declare(variable, value)
    })
    :choice(Choice { condition, then, otherwise, .. }) => {
      var inner = copy destination
      if destination is :declared(variable) {
        out.push(:declare(variable, none))
        inner = :assigned(variable)
      }

      out.push(:branch(condition, then.delivered(inner), otherwise.delivered(inner)))
    }
    :jumped => {}
  }
}

fn Plan.delivered(take self, destination: Destination) -> List<Statement> {
  var statements = take @setup
  (take @outcome).deliver(destination, edit statements)
  statements
}

// Returns the value as an expression, by way of a temporary if it isn't one already.
pub fn Outcome.into_value(take self, edit out: List<Statement>) -> Value {
  temporary = match self {
    :value(value) => return value
    :choice(choice) => copy choice.temporary
    :jumped => panic("a term that always jumps is never asked for its value")
  }

  @deliver(:declared(temporary), edit out)
  :variable(temporary)
}

// Adds statements that run the body if the value's truth is as wanted.
pub fn Outcome.guard(
  take self,
  wanted: Bool,
  take body: List<Statement>,
  edit out: List<Statement>,
) {
  if self is :jumped { return }
  out.push(:branch(truth_test(@into_value(edit out), wanted), body, []))
}
