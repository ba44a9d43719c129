// What the machine's variables hold. Only proofs use this.

import ../scope { Scope }
import ../variable { Identity }
import ./machine { Datum }

pub spec type Entries = empty | bound(Identity, Datum, Entries)

pub spec fn Entries.has(self, variable: Identity) -> Bool {
  self is :bound(key, _, rest) and (key == variable or rest.has(variable))
}

pub spec fn Entries.get(self, variable: Identity) -> Datum {
  match self {
    :empty => :initial(variable)
    :bound(key, datum, rest) => if key == variable { datum } else { rest.get(variable) }
  }
}

pub spec fn Entries.replaced(self, variable: Identity, datum: Datum) -> Entries {
  claim every other: Identity {
    result.get(other) == if other == variable and @has(variable) { datum } else { @get(other) }
  }

  :bound(key, held, rest) = self else return self
  :bound(key, if key == variable { datum } else { held }, rest.replaced(variable, datum))
}

// Has an entry for just these variables, in an order that doesn't depend on when they were filled.
// That matters since a declaration may get a try's value before the cleanup has run.
pub spec fn Entries.listing(self, variables: [Identity]) -> Entries {
  claim every variable: Identity { result.has(variable) == variables.has(variable) }
  claim every variable: Identity {
    not variables.has(variable) or result.get(variable) == @get(variable)
  }

  last = variables.last() else return :empty
  :bound(last, @get(last), @listing(variables[..variables.size - 1]))
}

// The outside variables' entries are every assignment to them, with the latest first.
pub spec data Bindings { outside: Entries, own: Entries }

pub spec fn Bindings.get(self, variable: Identity) -> Datum {
  if variable.origin == :outside { @outside.get(variable) } else { @own.get(variable) }
}

pub spec fn Bindings.assigning(self, key: Identity, datum: Datum) -> Bindings {
  opaque

  claim every other: Identity {
    result.get(other) == if other == key { datum } else { @get(other) }
  }

  if key.origin == :outside {
    return Bindings { ..self, outside: :bound(key, datum, @outside) }
  }

  Bindings {
    ..self,
    own: if @own.has(key) { @own.replaced(key, datum) } else { :bound(key, datum, @own) },
  }
}

// Forgets what's out of scope. After a throw, it also forgets what doesn't outlive that.
pub spec fn Bindings.within(self, scope: Scope, has_thrown: Bool) -> Bindings {
  opaque

  claim every variable: Identity {
    has_thrown or not scope.has(variable) or result.get(variable) == @get(variable)
  }

  Bindings {
    outside: if has_thrown and scope.catcher is none { :empty } else { @outside },
    own: @own.listing(scope.visible(has_thrown)),
  }
}

proof fn same_listing(one: Entries, other: Entries, variables: [Identity]) {
  require every variable in variables { one.get(variable) == other.get(variable) }
  claim one.listing(variables) == other.listing(variables)

  if not variables.is_empty() { same_listing(one, other, variables[..variables.size - 1]) }
}

proof fn replaced_listing(
  before: Entries,
  after: Entries,
  key: Identity,
  datum: Datum,
  variables: [Identity],
) {
  require every other: Identity {
    after.get(other) == if other == key { datum } else { before.get(other) }
  }

  claim after.listing(variables) == before.listing(variables).replaced(key, datum)

  if not variables.is_empty() {
    replaced_listing(before, after, key, datum, variables[..variables.size - 1])
  }
}

// An assignment only shows where its variable can be seen.
pub proof fn assignment_shows(bindings: Bindings, key: Identity, datum: Datum, scope: Scope) {
  spec after = bindings.assigning(key, datum)
  claim after.within(scope, false)
    == if scope.has(key) {
      bindings.within(scope, false).assigning(key, datum)
    } else {
      bindings.within(scope, false)
    }

  claim (scope.has(key) and scope.shelters(key))
    or after.within(scope, true) == bindings.within(scope, true)

  if key.origin != :outside {
    replaced_listing(bindings.own, after.own, key, datum, scope.declared)
    if not scope.has(key) { same_listing(after.own, bindings.own, scope.declared) }
    if not scope.visible(true).has(key) {
      same_listing(after.own, bindings.own, scope.visible(true))
    }
  }
}

pub proof fn within_one_more(bindings: Bindings, key: Identity, scope: Scope) {
  require not scope.has(key)
  claim bindings.within(scope.adding(key), false)
    == bindings.within(scope, false).assigning(key, bindings.get(key))
}

pub proof fn narrowing_twice(
  bindings: Bindings,
  wider: Scope,
  had_thrown: Bool,
  scope: Scope,
  has_thrown: Bool,
) {
  about bindings.within(wider, had_thrown).within(scope, has_thrown)

  require scope.is_within(wider), has_thrown or not had_thrown

  claim bindings.within(wider, had_thrown).within(scope, has_thrown)
    == bindings.within(scope, has_thrown)

  same_listing(
    bindings.own.listing(wider.visible(had_thrown)),
    bindings.own,
    scope.visible(has_thrown),
  )
}

pub proof fn still_agree(
  one: Bindings,
  other: Bindings,
  wider: Scope,
  had_thrown: Bool,
  scope: Scope,
  has_thrown: Bool,
) {
  about one.within(wider, had_thrown),
    other.within(wider, had_thrown),
    one.within(scope, has_thrown)

  require scope.is_within(wider), has_thrown or not had_thrown
  require one.within(wider, had_thrown) == other.within(wider, had_thrown)

  claim one.within(scope, has_thrown) == other.within(scope, has_thrown)

  narrowing_twice(one, wider, had_thrown, scope, has_thrown)
  narrowing_twice(other, wider, had_thrown, scope, has_thrown)
}

// Inside a try, a throw forgets nothing that was in scope where the try started.
pub proof fn try_keeps_all(bindings: Bindings, scope: Scope, inside: Scope, has_thrown: Bool) {
  require inside.is_try_in(scope)
  claim bindings.within(inside, has_thrown) == bindings.within(scope, false)
}
