// Chooses a name for each variable that the emitted code declares.
//
// No two of them get the same name, so a declaration can be lifted out of its block, or emitted for
// a target that has no block scope, without hiding another variable.

import ./variable { Identity, Variable }

pub type Names {
  // The names that mean something outside the tree, which no variable may be given.
  pub readonly reserved: Set<Text>,

  // A name that's made up avoids these too, so that the variables that want them can have them.
  mentioned: Set<Text>,

  pub readonly given: Map<Identity, Text> = Map(),
  used: Set<Text> = Set(),

  // Where the search for each stem's next number starts, so that it isn't quadratic.
  next_numbers: Map<Text, Int> = Map(),
}
  // No variable is given a reserved name, and no two are given the same one.
  claim every _, name in @given { @used.has(name) and not @reserved.has(name) }
  claim every first, first_name in @given {
    every second, second_name in @given { first == second or first_name != second_name }
  }

pub fn Names.new(take reserved: Set<Text>, take mentioned: Set<Text>) -> Names {
  Names { reserved, mentioned }
}

// Names are chosen on first use, so temporaries are numbered in the order that a reader meets them.
pub fn Names.name_of(edit self, variable: Variable) -> Text {
  // Every mention of a variable gets the same name, and an outside one keeps its own.
  claim if variable.origin == :outside {
    result == variable.name
  } else {
    @given.get(variable.identity()) == result
  }

  // A name never changes once it's given.
  claim every other, name in old @given { @given.get(other) == name }
  claim identical(@reserved, old @reserved)

  if variable.origin != :outside and @given.get(variable.identity()) is some(name) { return name }
  name = match variable.origin {
    :outside => return variable.name
    :declared(_) if @is_free(variable.name) => copy variable.name
    :declared(_) => @numbered("{variable.name}_", 2)
    :temporary(_) => @numbered(variable.name, 1)
  }

  @used.add(name)
  @given[variable.identity()] = name
  name
}

fn Names.is_free(self, name: Str) -> Bool { not @reserved.has(name) and not @used.has(name) }

fn Names.numbered(edit self, stem: Str, first_number: Int) -> Text {
  claim @is_free(result) and not @mentioned.has(result)

  var number = @next_numbers.get(stem) else first_number
  loop {
    name = "{stem}{number}"
    number += 1
    if @is_free(name) and not @mentioned.has(name) {
      @next_numbers[stem] = number
      return name
    }
  }
}
