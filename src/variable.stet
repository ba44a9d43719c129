// A variable's identity, which is kept apart from the name that it gets in the output.

// The numbers tell apart variables that would otherwise look the same.
pub type Origin = outside | declared(Int) | temporary(Int)

pub data Variable {
  // For a temporary, this is only the start of its name.
  name: Text,
  origin: Origin,
  type_name: Text? = none,

  // Whether a call can read or change it, as with a global.
  is_shared: Bool = false,
}

// What makes two mentions the same variable, whatever else is known about it at each.
pub data Identity { name: Text, origin: Origin }

pub fn Variable.identity(self) -> Identity { Identity { name: @name, origin: @origin } }

// A catcher stands for the nearest try whose handlers or cleanup a throw would reach. It's the last
// id that was given out before that try, or none if the throw would leave the tree.
pub type Catcher = Int?

// Whether something can still see the variable after a throw from a place where it's in scope.
pub fn Identity.outlives(self, catcher: Catcher) -> Bool {
  last_id = catcher else return false
  match @origin {
    :outside => true
    :declared(own_id) | :temporary(own_id) => own_id <= last_id
  }
}

// Whether the variable existed by the time that this id was given out.
pub spec fn Variable.exists_by(self, id: Int) -> Bool {
  match @origin {
    :outside => true
    :declared(own_id) | :temporary(own_id) => own_id <= id
  }
}
