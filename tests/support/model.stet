// Runs a tree directly, as the README says it behaves. This shares no code with the package.
//
// Every value is a number. The outside variables a, b, x and t1 are locals, and g is a global.
// `cells` is an array of four numbers, and its address is 0.

import hoist { Expr, Handler }

// This number stands for something like a Python list, whose truth a call can change.
pub const container = 1_000_000

pub type Ending = returned(Int) | threw(Int) | broke | continued

pub data Machine {
  // As in C, "and" and "or" give 0 or 1, and operands are evaluated in some other order.
  gives_booleans: Bool = false,
  is_backward: Bool = false,

  // The call with this number throws. Only those that may fail or have side effects are counted.
  failing_call: Int? = none,
  calls: Int = 0,

  // These are what an observer can see.
  log: List<Int> = [],
  state: Int = 1,
  fuel: Int = 12,
  cells: List<Int> = [0, 1, 1, 2],
  outside: Map<Text, Int> = Map.of_pairs([("a", 1), ("b", 0), ("x", 2), ("t1", 3), ("g", 1)]),

  declared: List<(Text, Int)> = [],
}

// Runs a function's body, which returns 0 if it reaches its end.
pub fn Machine.run(edit self, body: Expr) -> Ending {
  _ = @evaluate(body) catch ending { return ending }
  :returned(0)
}

// allow(may-not-terminate): it recurses on parts of the tree, whose loops run out of fuel.
fn Machine.evaluate(edit self, expr: Expr) -> Int fails Ending {
  match expr {
    :literal("cells") => 0
    :literal(text) => text.to_int() else panic("every other literal is a number")
    :variable(name) => @variable(name)

    // `x.log(a, b)` means `log(x, a, b)`, so the receiver is evaluated like a first argument.
    :call(function, _, arguments) => match function.cut_last('.') {
      (receiver, some(method)) =>
        @call(method, @operands([variable_or_field(receiver)] + arguments))
      (_, none) => @call(function, @operands(arguments))
    }
    :prefix("&", :variable(name)) => @address(name) else panic("{name} isn't declared")
    :prefix(symbol, operand) => plain(@operate(symbol, [0, @evaluate(operand)]))
    :infix(left, symbol, right) => plain(@operate(symbol, @operands([left, right])))
    :negation(operand) => number_for(not @holds(operand))
    :both(left, right) => {
      first = @evaluate(left)
      @logic_result(if @is_true(first) { @evaluate(right) } else { first })
    }
    :either(left, right) => {
      first = @evaluate(left)
      @logic_result(if @is_true(first) { first } else { @evaluate(right) })
    }
    :conditional(condition, then, otherwise) => if @holds(condition) {
      @evaluate(then)
    } else {
      @evaluate(otherwise)
    }
    :when(condition, body) => {
      if @holds(condition) { _ = @evaluate(body) }
      0
    }
    :block(items) => @block(items)
    :declare(name, source) | :declare_shared(name, source) => {
      value = @evaluate(source)
      @declared.push((name, value))
      0
    }
    :assign(name, source) => {
      value = @evaluate(source)
      @variable(name) = value
      0
    }
    :while_loop(condition, body) => {
      while @makes_a_pass(condition, body) {}
      0
    }
    :do_while(body, condition) => {
      // The first pass needs no condition.
      if @makes_a_pass(:literal("1"), body) {
        while @makes_a_pass(condition, body) {}
      }

      0
    }
    :form(pattern, _, operands) | :statement(pattern, operands) =>
      @form(pattern, @operands(operands))
    :typed(_, inner) => @evaluate(inner)
    :break_loop => fail Ending.broke
    :continue_loop => fail Ending.continued
    :return_value(source) => fail Ending.returned(@evaluate(source))
    :return_nothing => fail Ending.returned(0)
    :throw_value(source) => fail Ending.threw(@evaluate(source))
    :attempt(body, handlers, none) => @handled(body, handlers)
    :attempt(body, handlers, some(cleanup)) => {
      value = @handled(body, handlers) catch ending {
        _ = @evaluate(cleanup)
        fail ending
      }

      _ = @evaluate(cleanup)
      value
    }
  }
}

// The field `x.peek` means `peek(x)`, so a call can change it.
pub fn variable_or_field(text: Str) -> Expr {
  if text.has('.') { :call(text, :reads, []) } else { :variable(text) }
}

fn Machine.is_true(self, value: Int) -> Bool {
  if value == container { (@state & 1) == 1 } else { value != 0 }
}

fn Machine.holds(edit self, condition: Expr) -> Bool fails Ending {
  value = @evaluate(condition)
  @is_true(value)
}

// An operator never gives the container.
fn plain(value: Int) -> Int {
  if value == container { 1 } else { value }
}

fn Machine.address(self, name: Str) -> Size? { @declared.find_last_where(entry => entry.0 == name) }

fn Machine.variable(self, name: Str) -> edit Int {
  if @address(name) is some(at) { return @declared[at].1 }
  @outside.get(name) else panic("{name} isn't in scope")
}

fn Machine.operands(edit self, operands: [Expr]) -> List<Int> fails Ending {
  if @is_backward {
    return operands.reversed().map(each => @evaluate(each)).reversed()
  }

  operands.map(each => @evaluate(each))
}

fn Machine.logic_result(self, value: Int) -> Int {
  if @gives_booleans { number_for(@is_true(value)) } else { value }
}

fn Machine.block(edit self, items: [Expr]) -> Int fails Ending {
  outer_size = @declared.size
  var value = 0
  for item in items {
    value = @evaluate(item) catch ending {
      @declared.truncate(outer_size)
      fail ending
    }
  }

  @declared.truncate(outer_size)
  value
}

fn Machine.handled(edit self, body: Expr, handlers: [Handler]) -> Int fails Ending {
  @evaluate(body) catch ending {
    :threw(error) = ending else fail ending
    handler = handlers.first_where(each => is_of_kind(error, each.kind)) else fail ending
    name = handler.name else return @evaluate(handler.body)
    @block([:declare(name, :literal("{error}")), handler.body])
  }
}

// An error is a number too, and may be of both kinds or of neither.
fn is_of_kind(error: Int, kind: Text?) -> Bool {
  match kind {
    none => true
    some("Odd") => (error & 1) == 1
    some("Large") => error >= 2
    some(other) => panic("there's no kind {other}")
  }
}

fn Machine.makes_a_pass(edit self, condition: Expr, body: Expr) -> Bool fails Ending {
  {
    if not @holds(condition) { return false }
    _ = @evaluate(body)
  } catch ending {
    match ending {
      :broke => return false
      :continued => {}
      :returned(_) | :threw(_) => fail ending
    }
  }

  true
}

// There's a function for each effect, and "tick" makes sure that loops end.
fn Machine.call(edit self, function: Str, arguments: [Int]) -> Int fails Ending {
  global = @outside.get("g") else panic("g is an outside variable")
  if function is "check" | "log" | "bump" | "tick" {
    @calls += 1
    if @failing_call == @calls { fail Ending.threw(@calls & 3) }
  }

  match (function, arguments) {
    ("mix", [first, second]) => mix(first, second)
    ("peek", [offset]) => (@state + global + offset) & 3
    ("check", [value]) => {
      if ((@state + global + value) & 7) == 0 { fail Ending.threw(value) }
      @state & 1
    }
    ("log", [first, second, third]) => {
      @log.extend([first, second, third, global, @cells.sum()])
      @state = (@state * 5 + first + 1) & 15
      @cells[global & 3] = @state & 3
      @outside["g"] = (global + 1) & 3
      @state & 3
    }
    ("load", [address]) => @declared[address].1
    ("bump", [address]) => {
      @declared[address].1 += 1
      @declared[address].1 & 1
    }
    ("tick", []) => {
      @fuel -= 1
      number_for(@fuel > 0)
    }
    else => panic("there's no function {function}")
  }
}

fn Machine.form(edit self, pattern: Str, operands: [Int]) -> Int {
  match (pattern, operands) {
    ("$1 - $2", [left, right]) => plain(left - right)
    ("mix(b, $1)", [second]) => mix(@outside.get("b") else panic("b is outside"), second)
    ("b = $1", [value]) => {
      @outside["b"] = value
      0
    }
    ("cells[$1]", [index]) => @cells[index]
    ("cells[$2] = $1", [value, index]) => {
      @cells[index] = value
      0
    }
    else => panic("there's no form {pattern}")
  }
}

// A prefix operator's left operand is 0.
fn Machine.operate(self, symbol: Str, operands: [Int]) -> Int fails Ending {
  match (symbol, operands) {
    ("+", [left, right]) => left + right
    ("-", [left, right]) => left - right
    ("&", [left, right]) => left & right
    ("^", [left, right]) => left ^ right
    ("<", [left, right]) => number_for(left < right)
    ("==", [left, right]) => number_for(left == right)
    ("%", [_, 0]) => fail Ending.threw(0)
    ("%", [left, right]) => left.floor_mod(right)
    ("in", [value, _]) => number_for(@cells.has(value))
    ("*", [_, address]) => @cells[address]
    else => panic("there's no operator {symbol}")
  }
}

fn mix(first: Int, second: Int) -> Int { (first + first + second) & 3 }

fn number_for(is_true: Bool) -> Int {
  if is_true { 1 } else { 0 }
}
