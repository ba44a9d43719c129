// Proves that operands keep their order when their setup is lifted ahead of them.

part of lower

spec fn Operand.has_ids_of(self, term: Term) -> Bool {
  every id: Int {
    (id < term.id or @value.exists_by(id))
      and (id > term.start.last_id or are_newer_than(@setup, id))
  }
}

// Whether each operand that isn't saved can wait for everything that will run ahead of it.
spec fn saves_enough(operands: [Operand], is_saved: [Bool]) -> Bool {
  is_saved.size == operands.size and every later in 0..operands.size {
    every at in 0..later {
      is_saved[at] or operands[later].leaves_alone(operands[at].value, is_saved[later])
    }
  }
}

spec fn Operand.leaves_alone(self, earlier: Value, is_saved: Bool) -> Bool {
  every id: Int {
    if earlier.exists_by(id) and are_newer_than(@setup, id) {
      can_overtake(@setup, earlier) and every temporary: Variable {
        if is_saved and not temporary.exists_by(id) {
          can_overtake([:declare(temporary, @value)], earlier)
        }
      }
    }
  }
}

spec fn Operand.is_covered_by(self, footprint: OperandFootprint) -> Bool {
  footprint.setup.covers(@setup) and footprint.value.covers_value(@value)
}

proof fn undisturbed_can_wait(
  early: Operand,
  own: OperandFootprint,
  later: Operand,
  other: OperandFootprint,
  is_saved: Bool,
) {
  require early.is_covered_by(own),
    later.is_covered_by(other),
    not is_disturbed(own.value, other, is_saved)
  claim later.leaves_alone(early.value, is_saved)

  prove every id: Int {
    if early.value.exists_by(id) and are_newer_than(later.setup, id) {
      can_overtake(later.setup, early.value)
    }
  } by {
    waits_unless_clashing(early.value, own.value, later.setup, other.setup, id)
  }

  prove every id: Int {
    every temporary: Variable {
      if is_saved and early.value.exists_by(id) and not temporary.exists_by(id) {
        can_overtake([:declare(temporary, later.value)], early.value)
      }
    }
  } by {
    waits_unless_clashing(
      early.value,
      own.value,
      [:declare(temporary, later.value)],
      other.value,
      id,
    )
  }
}
