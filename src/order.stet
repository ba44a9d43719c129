// Decides which operands have to be saved in temporaries to keep the order of evaluation.

part proofs/footprints, proofs/overtaking

import ./code { EndTest, Operation, Statement, Value, are_newer_than }
import ./effect { Effect }
import ./meaning/bindings { assignment_shows }
import ./meaning/machine { Datum, State, Step, Steps }
import ./meaning/of_code {
  compute, compute_all, execute, execute_do_while, execute_end_test, execute_handlers, execute_loop,
  execute_one, execute_test,
}
import ./scope { Scope }
import ./variable { Identity, Variable }

// What some code may do that other code could notice.
pub data Footprint {
  // The strongest effect of any call or operator in it.
  effect: Effect = :pure,
  reads: Set<Identity> = Set(),
  assigns: Set<Identity> = Set(),
  reads_shared: Bool = false,
  assigns_shared: Bool = false,

  // Whether it assigns to a variable that could still be seen if an earlier operand threw.
  assigns_outliving: Bool = false,

  // Whether it may jump away or loop forever, so that what follows it never runs.
  may_not_finish: Bool = false,
}

// An operand's value, and the statements that were lifted out of it.
pub data OperandFootprint { setup: Footprint, value: Footprint }

// Says whether each operand has to be saved.
//
// A value that isn't saved is evaluated last, so the setup of every later operand overtakes it, and
// so does every later value that's saved. That's why this works from right to left. If the
// target doesn't evaluate operands in order, any later value may overtake it.
pub fn must_save(operands: [OperandFootprint], evaluates_in_order: Bool = true) -> List<Bool> {
  // An operand is saved exactly when it clashes with something that would overtake it.
  claim result.size == operands.size
  claim every at in 0..operands.size {
    result[at] == any later in at + 1..operands.size {
      is_disturbed(operands[at].value, operands[later], result[later] or not evaluates_in_order)
    }
  }

  var is_saved = List.filled(operands.size, false), overtaking = Footprint {}
  for at, operand in reverse operands {
    invariant every earlier in 0..at {
      clashes(operands[earlier].value, overtaking) == any later in at..operands.size {
        is_disturbed(
          operands[earlier].value,
          operands[later],
          is_saved[later] or not evaluates_in_order,
        )
      }
    }

    is_saved[at] = clashes(operand.value, overtaking)
    if is_saved[at] or not evaluates_in_order { overtaking.add(operand.value) }
    overtaking.add(operand.setup)
  }

  is_saved
}

pub spec fn is_disturbed(
  value: Footprint,
  later: OperandFootprint,
  does_value_overtake: Bool,
) -> Bool {
  clashes(value, later.setup) or (does_value_overtake and clashes(value, later.value))
}

// Whether it could matter that `other` runs before the value instead of after it.
pub fn clashes(value: Footprint, other: Footprint) -> Bool {
  effects_clash(value.effect, other.effect)
    or (value.effect.is_at_least(:may_fail) and (other.may_not_finish or other.assigns_outliving))
    or (value.effect.is_at_least(:reads) and other.assigns_shared)
    or (value.effect == :writes and other.reads_shared)
    or (value.reads_shared and other.effect == :writes)
    or value.reads.any(variable => other.assigns.has(variable))
}

table effects_clash(first: Effect, second: Effect) -> Bool {
  :pure     | _         => false
  _         | :pure     => false
  :writes   | _         => true
  _         | :writes   => true
  :may_fail | :may_fail => true
  _         | _         => false
}

fn Footprint.add(edit self, other: Footprint) {
  // Merging two footprints neither hides a clash nor makes one up.
  claim every value: Footprint {
    clashes(value, self) == (clashes(value, old self) or clashes(value, other))
  }

  @add_effect(other.effect)
  @reads.add_all(other.reads)
  @assigns.add_all(other.assigns)
  @reads_shared = @reads_shared or other.reads_shared
  @assigns_shared = @assigns_shared or other.assigns_shared
  @assigns_outliving = @assigns_outliving or other.assigns_outliving
  @may_not_finish = @may_not_finish or other.may_not_finish
}

fn Footprint.add_effect(edit self, effect: Effect) {
  if effect.is_at_least(@effect) { @effect = effect }
}

// Adds what an operation does once its operands have been evaluated.
fn Footprint.add_work(edit self, operation: Operation) {
  @add_effect(operation.effect)
  if operation.reads_shared { @reads_shared = true }
}

// `truth` is the effect of testing whether a value is true.
pub fn Footprint.add_value(edit self, value: Value, truth: Effect) {
  // Nothing that the value does is left out, and nor is it by any footprint that this grows into.
  claim every larger: Footprint {
    if larger.includes(self) { larger.includes(old self) and larger.covers_value(value) }
  }

  match value {
    :literal(_) | :boolean(_) => {}
    :variable(variable) => {
      @reads.put(variable.identity())
      if variable.is_shared { @reads_shared = true }
    }
    :apply(operation, operands) => {
      @add_work(operation)

      // Whatever is given an address may read what's there.
      if operation.notation.addressed() is some(variable) { @reads.put(variable.identity()) }
      for operand in operands { @add_value(operand, truth) }
    }
    :negation(operand) => @add_test(operand, truth)
    :logic(_, left, right) => {
      @add_test(left, truth)
      @add_value(right, truth)
    }
    :conditional(condition, then, otherwise) => {
      @add_test(condition, truth)
      @add_value(then, truth)
      @add_value(otherwise, truth)
    }
  }
}

// The same for a whole operand. If that's just an address, no assignment can change it.
pub fn Footprint.add_operand(edit self, value: Value, truth: Effect) {
  claim @covers_operand(value) and @assigns == old @assigns

  if value is :apply(operation, []) and operation.notation is :address(_) {
    @add_work(operation)
  } else {
    @add_value(value, truth)
  }
}

fn Footprint.add_test(edit self, tested: Value, truth: Effect) {
  claim every larger: Footprint {
    if larger.includes(self) { larger.includes(old self) and larger.covers_value(tested) }
  }

  @add_value(tested, truth)
  if may_be_mutable(tested) { @add_effect(truth) }
}

// A pure operator makes a new value, and any other operator counts as a read already.
fn may_be_mutable(value: Value) -> Bool {
  match value {
    :literal(_) | :variable(_) => true
    :apply(operation, _) => operation.notation is not (:prefix(_) | :infix(_) | :address(_))
    :boolean(_) | :negation(_) => false
    :logic(_, _, right) => may_be_mutable(right)  // Its left side has been tested already.
    :conditional(_, then, otherwise) => may_be_mutable(then) or may_be_mutable(otherwise)
  }
}

pub fn Footprint.add_statements(edit self, statements: [Statement], truth: Effect) {
  claim every larger: Footprint {
    if larger.includes(self) { larger.includes(old self) and larger.covers(statements) }
  }

  for statement in statements {
    match statement {
      // Nothing that comes earlier can see a new variable.
      :declare(_, initial) => if initial is some(value) { @add_value(value, truth) }
      :assign(variable, value) => {
        @add_value(value, truth)
        @assigns.put(variable.identity())
        if variable.is_shared { @assigns_shared = true }
      }
      :perform(value) => @add_value(value, truth)
      :branch(condition, then, otherwise) => {
        @add_test(condition, truth)
        @add_statements(then, truth)
        @add_statements(otherwise, truth)
      }
      :repeat(condition, body) => {
        if condition is some(value) { @add_test(value, truth) }
        @add_statements(body, truth)
        @may_not_finish = true
      }
      :do_while(body, test) => {
        @add_statements(body, truth)
        match test {
          :condition(value) => @add_test(value, truth)
          :statements(last) => @add_statements(last, truth)
        }

        @may_not_finish = true
      }
      :return_with(returned) => {
        if returned is some(value) { @add_value(value, truth) }
        @may_not_finish = true
      }
      :throw_value(value) => {
        @add_value(value, truth)
        @may_not_finish = true
      }
      :attempt(body, handlers, cleanup) => {
        @add_statements(body, truth)
        for handler in handlers { @add_statements(handler.body, truth) }
        if cleanup is some(last) { @add_statements(last, truth) }
      }
      :break_loop | :continue_loop => @may_not_finish = true
    }
  }
}
