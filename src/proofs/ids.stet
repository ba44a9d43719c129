// Which ids an outcome's variables have. That keeps one operand's temporaries from another's.

part of outcome

// Whether each variable that it may declare, and each temporary that it may fill, came after this
// id.
pub spec fn Outcome.is_newer_than(self, id: Int) -> Bool {
  match self {
    :value(_) | :jumped => true
    :choice(choice) => not choice.temporary.exists_by(id)
      and choice.then.is_newer_than(id)
      and choice.otherwise.is_newer_than(id)
    :shortcut(shortcut) => not shortcut.temporary.exists_by(id)
      and shortcut.left.is_newer_than(id)
      and shortcut.right.is_newer_than(id)
    :attempt(attempt) => not attempt.temporary.exists_by(id)
      and attempt.body.is_newer_than(id)
      and (if attempt.cleanup is some(last) { are_newer_than(last, id) } else { true })
      and every handler in attempt.handlers {
        handler.clause.is_newer_than(id) and handler.body.is_newer_than(id)
      }
  }
}

pub spec fn Plan.is_newer_than(self, id: Int) -> Bool {
  are_newer_than(@setup, id) and @outcome.is_newer_than(id)
}

spec fn Destination.is_newer_than(self, id: Int) -> Bool {
  match self {
    :returned | :thrown => true
    :assigned(variable) => variable.origin is not :temporary(_)
    :declared(variable) | :filled(variable) => not variable.exists_by(id)
  }
}

// Whether its statements only fill variables that existed by this id, and the expression that it
// turns into only has such variables.
pub spec fn Outcome.exists_by(self, id: Int) -> Bool {
  match self {
    :value(value) => value.exists_by(id)
    :choice(choice) => choice.temporary.exists_by(id)
      and choice.then.exists_by(id)
      and choice.otherwise.exists_by(id)
    :shortcut(shortcut) => shortcut.temporary.exists_by(id)
      and shortcut.left.exists_by(id)
      and shortcut.right.exists_by(id)
    :attempt(attempt) => attempt.temporary.exists_by(id)
      and attempt.body.exists_by(id)
      and (if attempt.cleanup is some(last) { exist_by(last, id) } else { true })
      and every handler in attempt.handlers {
        handler.clause.exists_by(id) and handler.body.exists_by(id)
      }
    :jumped => true
  }
}

pub spec fn Plan.exists_by(self, id: Int) -> Bool {
  exist_by(@setup, id) and @outcome.exists_by(id)
}

spec fn Destination.exists_by(self, id: Int) -> Bool {
  match self {
    :returned | :thrown => true
    :assigned(variable) | :declared(variable) | :filled(variable) => variable.exists_by(id)
  }
}

// Whether the statements that were added to deliver it only have its own ids and the destination's.
pub spec fn Outcome.keeps_ids(
  self,
  destination: Destination,
  before: [Statement],
  after: [Statement],
) -> Bool {
  every id: Int {
    if @is_newer_than(id) and destination.is_newer_than(id) and are_newer_than(before, id) {
      are_newer_than(after, id)
    }
  }
    and every id: Int {
      if @exists_by(id) and destination.exists_by(id) and exist_by(before, id) {
        exist_by(after, id)
      }
    }
}
