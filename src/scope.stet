// Which variables a term can use. Only proofs need this.

import ./variable { Catcher, Identity }

// The declared variables that are in scope. An outside variable always is. The catcher says which
// of them outlive a throw.
pub spec data Scope { declared: List<Identity> = [], catcher: Catcher = none }

pub spec fn Scope.has(self, variable: Identity) -> Bool {
  variable.origin == :outside or @declared.has(variable)
}

pub spec fn Scope.adding(self, variable: Identity) -> Scope {
  Scope { ..self, declared: @declared + [variable] }
}

pub spec fn Scope.is_within(self, wider: Scope) -> Bool {
  every variable in @declared { wider.declared.has(variable) }
}

// Whether it has only variables that the tree had declared by the time that this id was given out.
pub spec fn Scope.is_declared_by(self, id: Int) -> Bool {
  every variable in @declared { variable.origin is :declared(own_id) and own_id <= id }
}
