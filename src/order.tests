import ./code { Operation }
import ./variable { Variable }

const local = Variable { name: "local", origin: :outside }
const global = Variable { name: "global", origin: :outside, is_shared: true }
const one = Value.literal("1")

fn call(effect: Effect) -> Value {
  :apply(Operation { notation: :call(none, ""), effect }, [:literal("f")])
}

fn operand(setup: [Statement], value: Value) -> OperandFootprint {
  var footprint = OperandFootprint { setup: Footprint {}, value: Footprint {} }
  footprint.setup.add_statements(setup, truth: :pure)
  footprint.value.add_value(value, truth: :pure)
  footprint
}

// Says which of a constant, a local, a global and each kind of call is saved before the statement.
fn saved_before(statement: Statement) -> List<Text> {
  values: List<(Text, Value)> = [
    ("constant", one),
    ("local", :variable(local)),
    ("global", :variable(global)),
  ]

  (values + Effect.all.map(effect => ("{effect.name}", call(effect))))
    .filter(((_, value)) => must_save([operand([], value), operand([statement], one)])[0])
    .map(((name, _)) => name)
}

test saved_before {
  :assign(local, one)               => ["local"]
  :assign(local, :variable(global)) => ["local", "writes"]
  :assign(global, one)              => ["global", "reads", "may_fail", "writes"]
  :perform(call(:pure))             => []
  :perform(call(:reads))            => ["writes"]
  :perform(call(:may_fail))         => ["may_fail", "writes"]
  :perform(call(:writes))           => ["global", "reads", "may_fail", "writes"]
  :branch(one, [], [:break_loop])   => ["may_fail", "writes"]
  :throw_value(one)                 => ["may_fail", "writes"]
  :repeat(one, [])                  => ["may_fail", "writes"]
}

test "an operand that's saved overtakes the ones before it" {
  operands = [
    operand([], :variable(global)),
    operand([], :variable(local)),
    operand([], call(:writes)),
    operand([:branch(one, [:return_with(none)], [])], call(:writes)),
  ]

  expect must_save(operands) == [true, false, true, false]
}
