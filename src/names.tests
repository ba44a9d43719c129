fn temporary(id: Int) -> Variable { Variable { name: "t", origin: :temporary(id) } }

fn declared(name: Str, id: Int) -> Variable { Variable { name, origin: :declared(id) } }

test "temporaries are numbered as they're met, and keep their names" {
  var names = Names(Set(), Set())
  expect [7, 3, 7].map(id => names.name_of(temporary(id))) == ["t1", "t2", "t1"]
}

test "a temporary avoids names that are reserved or mentioned" {
  var names = Names(Set.of(["t1"]), Set.of(["t2"]))
  expect names.name_of(temporary(0)) == "t3"
  expect names.name_of(declared("t2", 0)) == "t2"
}

test "a declared variable keeps its name if that's free" {
  var names = Names(Set.of(["y"]), Set.of(["x_3"]))
  expect [0, 1, 2].map(id => names.name_of(declared("x", id))) == ["x", "x_2", "x_4"]
  expect names.name_of(declared("y", 3)) == "y_2"
  expect names.name_of(Variable { name: "y", origin: :outside }) == "y"
}

test "a variable keeps its name whatever else is known about it" {
  var names = Names(Set(), Set())
  expect names.name_of(temporary(0)) == names.name_of(Variable { ..temporary(0), type_name: "int" })
}
