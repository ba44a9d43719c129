// A variable's identity, which is kept apart from the name that it gets in the output.

// The numbers tell apart variables that would otherwise look the same.
pub type Origin = outside | declared(Int) | temporary(Int)

pub data Variable {
  // For a temporary, this is only the start of its name.
  name: Text,
  origin: Origin,
  type_name: Text? = none,

  // Whether a call can read or change it, as with a global.
  is_shared: Bool = false,
}

// What makes two mentions the same variable, whatever else is known about it at each.
pub data Identity { name: Text, origin: Origin }

pub fn Variable.identity(self) -> Identity { Identity { name: @name, origin: @origin } }

// Whether the variable existed by the time that this id was given out.
pub spec fn Variable.exists_by(self, id: Int) -> Bool {
  match @origin {
    :outside => true
    :declared(own_id) | :temporary(own_id) => own_id <= id
  }
}
