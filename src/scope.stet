// Which variables a term can use. Only proofs need this.

import ./variable { Catcher, Identity }

// The declared variables that are in scope. An outside variable always is. The catcher says which
// of them outlive a throw.
pub spec data Scope { declared: List<Identity> = [], catcher: Catcher = none }

pub spec fn Scope.has(self, variable: Identity) -> Bool {
  variable.origin == :outside or @declared.has(variable)
}

pub spec fn Scope.adding(self, variable: Identity) -> Scope {
  Scope { ..self, declared: @declared + [variable] }
}

pub spec fn Scope.is_within(self, wider: Scope) -> Bool {
  (if @catcher is some(own) { wider.catcher is some(other) and own <= other } else { true })
    and every variable in @declared { wider.declared.has(variable) }
}

// Whether the variable existed before the try that a throw from here would reach.
pub spec fn Scope.shelters(self, variable: Identity) -> Bool {
  last_id = @catcher else return false
  if variable.origin is (:declared(id) | :temporary(id)) { id <= last_id } else { true }
}

// The declared variables that can be seen from here, or else after a throw from here.
pub spec fn Scope.visible(self, has_thrown: Bool) -> [Identity] {
  if has_thrown { @declared.filter(variable => @shelters(variable)) } else { @declared }
}

// Whether this suits the body of a try that starts in the outer scope.
pub spec fn Scope.is_try_in(self, outer: Scope) -> Bool {
  @declared == outer.declared
    and outer.is_within(self)
    and @catcher is some(id)
    and @is_declared_by(id)
}

// Whether its variables had been declared, and any try begun, by the time that this id was given
// out.
pub spec fn Scope.is_declared_by(self, id: Int) -> Bool {
  (if @catcher is some(last_id) { last_id <= id } else { true })
    and every variable in @declared { variable.origin is :declared(own_id) and own_id <= id }
}
