// Which ids an outcome's variables have. That keeps one operand's temporaries from another's.

part of outcome

// Whether each variable that it may declare, and each temporary that it may fill, came after this
// id.
pub spec fn Outcome.is_newer_than(self, id: Int) -> Bool {
  match self {
    :value(_) | :jumped => true
    :choice(choice) => not choice.temporary.exists_by(id)
      and choice.then.is_newer_than(id)
      and choice.otherwise.is_newer_than(id)
    :shortcut(shortcut) => not shortcut.temporary.exists_by(id)
      and shortcut.left.is_newer_than(id)
      and shortcut.right.is_newer_than(id)
    :attempt(attempt) => not attempt.temporary.exists_by(id)
      and attempt.body.is_newer_than(id)
      and (if attempt.cleanup is some(last) { are_newer_than(last, id) } else { true })
      and every handler in attempt.handlers {
        handler.clause.is_newer_than(id) and handler.body.is_newer_than(id)
      }
  }
}

pub spec fn Plan.is_newer_than(self, id: Int) -> Bool {
  are_newer_than(@setup, id) and @outcome.is_newer_than(id)
}

spec fn Destination.is_newer_than(self, id: Int) -> Bool {
  match self {
    :returned | :thrown => true
    :assigned(variable) => variable.origin is not :temporary(_)
    :declared(variable) | :filled(variable) => not variable.exists_by(id)
  }
}

// Whether the expression that it turns into only has variables that existed by this id.
pub spec fn Outcome.exists_by(self, id: Int) -> Bool {
  match self {
    :value(value) => value.exists_by(id)
    :choice(choice) => choice.temporary.exists_by(id)
    :shortcut(shortcut) => shortcut.temporary.exists_by(id)
    :attempt(attempt) => attempt.temporary.exists_by(id)
    :jumped => true
  }
}
