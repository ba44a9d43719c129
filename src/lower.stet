// Lifts the statements out of a term.
//
// Each method adds statements to `out`, which have to run before whatever the method returns.

import ./code { Statement, Value }
import ./order { Footprint, OperandFootprint, must_save }
import ./target { Target }
import ./term { Term }
import ./variable { Variable }

pub data Lowerer { target: read Target, temporary_prefix: Str }

// Runs a term whose value isn't needed, and leaves out any part that has no effect.
pub fn Lowerer.run(self, term: Term, edit out: List<Statement>) {
  match term.shape {
    :literal(_) | :variable(_) => {}
    :apply(operation, _) if operation.effect.is_at_least(:may_fail) and not term.always_jumps =>
      out.push(:perform(@value(term, edit out)))
    :apply(_, parts) | :block(parts) => @run_each(parts, edit out)
    :negation(operand) => @run(operand, edit out)
    :assign(_, source) | :return_value(source) if source.always_jumps => @run(source, edit out)
    :assign(variable, source) => out.push(:assign(variable, @value(source, edit out)))
    :return_value(source) => out.push(:return_with(@value(source, edit out)))
    :return_nothing => out.push(:return_with(none))
  }
}

fn Lowerer.run_each(self, terms: [Term], edit out: List<Statement>) {
  for term in terms {
    @run(term, edit out)
    if term.always_jumps { return }
  }
}

// Returns the value of a term that doesn't always jump.
pub fn Lowerer.value(self, term: Term, edit out: List<Statement>) -> Value {
  match term.shape {
    :literal(text) => :literal(text)
    :variable(variable) => :variable(variable)
    :apply(operation, operands) => :apply(operation, @operands(operands, edit out))
    :negation(operand) => :negation(@value(operand, edit out))
    :block(items) if items.last() is some(last) => {
      @run_each(items[..items.size - 1], edit out)
      @value(last, edit out)
    }
    :block(_) | :assign(_, _) | :return_value(_) | :return_nothing => {
      @run(term, edit out)
      :literal(@target.unit)
    }
  }
}

data Operand { setup: List<Statement>, value: Value }

fn Lowerer.operands(self, terms: [Term], edit out: List<Statement>) -> List<Value> {
  var operands = List<Operand>()
  for term in terms {
    var setup = List<Statement>()
    value = @value(term, edit setup)
    operands.push(Operand { setup, value })
  }

  is_saved = operands_to_save(operands)
  var values = List<Value>()
  for at, operand in take operands {
    Operand { setup, value } = take operand
    out.append(setup)
    if is_saved[at] {
      temporary = @temporary(terms[at])
      out.push(:declare(temporary, value))
      values.push(:variable(temporary))
    } else {
      values.push(value)
    }
  }

  values
}

// No term needs more than one temporary, so the term's id tells it from the others.
fn Lowerer.temporary(self, term: Term) -> Variable {
  Variable { name: @temporary_prefix, origin: :temporary(term.id) }
}

fn operands_to_save(operands: [Operand]) -> List<Bool> {
  // Taking the footprints reads each operand in full, which is slow to do at every level of a tree.
  if operands.all(operand => operand.setup.is_empty()) { return List.filled(operands.size, false) }

  must_save(operands.map(operand => {
    var setup = Footprint {}, value = Footprint {}
    setup.add_statements(operand.setup)
    value.add_value(operand.value)
    OperandFootprint { setup, value }
  }))
}
