// Makes random trees for the model to run. They use few names, so that their parts interfere.

import hoist { Effect, Expr, Handler }
import random

const names: List<Text> = ["a", "b", "x", "t1", "g"]
const symbols: List<Text> = ["+", "-", "&", "^", "<", "=="]
pub const kinds: List<Text> = ["Odd", "Large"]

// What may be jumped to from the tree that's being made.
type Jumps = only_return | also_break | also_continue

// The operators that read or may fail. No real language has all of them.
pub type Impure = remainder | membership | dereference

pub type Trees {
  rng: random.Rng,
  impure: List<Impure>,

  // Whether a method's receiver may be one that its arguments change, which not every target
  // allows.
  has_changing_receivers: Bool,

  // Whether there are throws and tries.
  has_errors: Bool,

  // The names that stand for a shared declaration, in the part of the tree that's being made.
  shared_names: List<Text> = [],
}

pub fn Trees.new(
  seed: Int,
  impure: [Impure] = Impure.all,
  has_changing_receivers: Bool = true,
  has_errors: Bool = false,
) -> Trees {
  Trees { rng: random.new(seed), impure, has_changing_receivers, has_errors }
}

// Returns a function's body, which always ends.
pub fn Trees.body(edit self) -> Expr {
  depth = @rng.between(1, 4)
  tree = @mixed(depth, :only_return)
  :return_value(:call("log", :writes, [tree, @mixed(depth - 1, :only_return), @leaf()]))
}

// Returns any kind of expression, which may even always return.
pub fn Trees.expression(edit self) -> Expr { @mixed(@rng.between(1, 4), :only_return) }

// Returns an expression with no embedded statements.
// allow(may-not-terminate): the depth counts down.
pub fn Trees.plain(edit self, depth: Int) -> Expr {
  if depth <= 0 { return @leaf() }
  @operation(List.filled_by(3, _ => @plain(depth - 1)))
}

fn Trees.pick(edit self, choices: [Text]) -> Text { choices[@rng.below(choices.size)] }

fn Trees.leaf(edit self) -> Expr {
  if not @shared_names.is_empty() and @rng.chance(0.5) { return @shared_use() }
  if @rng.chance(0.25) { :literal("{@rng.between(-1, 3)}") } else { :variable(@pick(names)) }
}

// Reads a shared variable, or has a call read or change it.
fn Trees.shared_use(edit self) -> Expr {
  variable = Expr.variable(@pick(@shared_names))
  match @rng.below(3) {
    0 => :call("load", :reads, [:prefix("&", variable)])
    1 => :call("bump", :writes, [:prefix("&", variable)])
    else => variable
  }
}

fn Trees.operation(edit self, parts: [Expr]) -> Expr {
  if not @shared_names.is_empty() and @rng.chance(0.3) {
    return @method(@pick(@shared_names), "log", :writes, parts[..2])
  }

  // A pattern's own text always means the outside b. It's rare, so that b is often a plain local.
  if @rng.chance(0.01) { return :form("mix(b, $1)", :reads, [parts[0]]) }

  if @has_changing_receivers and @rng.chance(0.08) {
    receiver = @pick(["g", "{@pick(names)}.peek", "{@pick(names)}.peek.peek"])
    return :call("{receiver}.log", :writes, parts[..2])
  }

  match @rng.below(20) {
    0 => :call("mix", :pure, [parts[0], parts[1]])
    1 => :call("peek", :reads, [parts[0]])
    2 => :call("check", :may_fail, [parts[0]])
    3..=5 => :call("log", :writes, parts)
    6 => if @rng.chance(0.5) { :prefix("-", parts[0]) } else { :negation(parts[0]) }
    7 => :both(parts[0], parts[1])
    8 => :either(parts[0], parts[1])
    9 => conditional(parts[0], parts[1], parts[2])
    10 => :form("$1 - $2", :pure, [parts[0], parts[1]])
    11 => :form("cells[$1]", :reads, [below_four(parts[0])])
    12..=13 => match @impure[@rng.below(@impure.size)] {
      :remainder => :infix(parts[0], "%", below_four(parts[1]))
      :membership => :infix(parts[0], "in", :literal("cells"))
      :dereference => :prefix("*", :infix(:literal("cells"), "+", below_four(parts[0])))
    }

    // This receiver suits any target, so it isn't g, which `log` changes.
    14 => @method(@pick(names.filter(name => name != "g")), "mix", :pure, [parts[0]])

    // In C, a number would lose its value in a variable that was wrongly given the narrow type.
    15 => :typed("_Bool", :infix(parts[0], "<", parts[1]))
    16 => :typed("_Bool", :conditional(parts[0], :negation(parts[1]), :negation(parts[2])))
    else => :infix(parts[0], @pick(symbols), parts[1])
  }
}

// If the receiver can't be one, it's passed as the first argument, which means the same.
fn Trees.method(self, receiver: Str, name: Str, effect: Effect, arguments: [Expr]) -> Expr {
  if @has_changing_receivers or not may_change(receiver, arguments) {
    :call("{receiver}.{name}", effect, arguments)
  } else {
    :call(name, effect, [Expr.variable(receiver)] + arguments)
  }
}

// allow(may-not-terminate): it recurses on parts of the trees.
fn may_change(name: Str, trees: [Expr]) -> Bool {
  trees.any(tree => match tree {
    :assign(assigned, _) if assigned == name => true
    :call("bump", _, [:prefix("&", :variable(bumped))]) => bumped == name
    :statement("b = $1", _) if name == "b" => true
    else => may_change(name, parts_of(tree))
  })
}

fn parts_of(tree: Expr) -> List<Expr> {
  match tree {
    :literal(_) | :variable(_) | :break_loop | :continue_loop | :return_nothing => []
    :call(_, _, parts) | :form(_, _, parts) | :statement(_, parts) | :block(parts) => parts
    :prefix(_, part) | :negation(part) | :typed(_, part) => [part]
    :assign(_, part) | :declare(_, part) | :declare_shared(_, part) => [part]
    :return_value(part) | :throw_value(part) => [part]
    :infix(left, _, right) | :both(left, right) | :either(left, right) => [left, right]
    :when(first, second) | :while_loop(first, second) | :do_while(first, second) => [first, second]
    :conditional(condition, then, otherwise) => [condition, then, otherwise]
    :attempt(body, handlers, cleanup) =>
      [body, cleanup else :block([])] + handlers.map(handler => handler.body)
  }
}

// In C, a conditional needs a type of its own if its branches' types differ.
fn conditional(condition: Expr, then: Expr, otherwise: Expr) -> Expr {
  choice = Expr.conditional(condition, then, otherwise)
  if is_narrow(then) == is_narrow(otherwise) { choice } else { :typed("long", choice) }
}

fn is_narrow(expr: Expr) -> Bool {
  match expr {
    :typed(type_name, _) => type_name == "_Bool"
    :block([.., last]) => is_narrow(last)
    :conditional(_, then, _) => is_narrow(then)
    else => false
  }
}

fn below_four(number: Expr) -> Expr { :infix(number, "&", :literal("3")) }

// The value comes first, as it does in Python.
pub fn store(value: Expr, index: Expr) -> Expr { :statement("cells[$2] = $1", [value, index]) }

// allow(may-not-terminate): the depth counts down.
fn Trees.mixed(edit self, depth: Int, jumps: Jumps) -> Expr {
  if depth <= 0 or @rng.chance(0.2) { return @plain(@rng.below(2)) }
  if @rng.chance(0.15) { return @declaration(depth - 1, jumps) }
  if @has_errors and @rng.chance(0.25) { return @attempt(depth - 1, jumps) }
  parts = List.filled_by(3, _ => @mixed(depth - 1, jumps))
  if @rng.chance(0.02) { return :block([:statement("b = $1", [parts[0]]), parts[1]]) }
  match @rng.below(24) {
    0..=1 => :assign(@pick(names), parts[0])
    2..=3 => :block([:assign(@pick(names), parts[0]), parts[1]])
    4 => store(parts[0], below_four(parts[1]))
    5 => :block([store(parts[0], below_four(parts[1])), parts[2]])
    6 => :when(parts[0], parts[1])
    7 => :block([:when(parts[0], @jump(parts[1], jumps)), parts[2]])
    8 => @operation([parts[0], @jump(parts[1], jumps), parts[2]])
    9 => :conditional(parts[0], parts[1], :block([parts[2], @jump(@leaf(), jumps)]))
    10..=11 => :block([@while_loop(depth - 1), parts[0]])
    12 => :typed("_Bool", :block([parts[0], :negation(parts[1])]))
    13 => :block([@do_while(depth - 1), parts[0]])
    14 => @operation([parts[0], @do_while(depth - 1), parts[1]])
    else => @operation(parts)
  }
}

// Returns a block that starts with a declaration.
fn Trees.declaration(edit self, depth: Int, jumps: Jumps) -> Expr {
  (name, is_shared) = (@pick(names), @rng.chance(0.5))
  source = Expr.typed("long", @mixed(depth, jumps))
  outer_names = copy @shared_names
  @shared_names.retain(each => each != name)
  if is_shared { @shared_names.push(name) }
  rest = List.filled_by(2, _ => @mixed(depth, jumps))
  @shared_names = outer_names

  first: Expr = if is_shared { :declare_shared(name, source) } else { :declare(name, source) }
  :block([first] + rest)
}

// Returns a try whose parts are likely to use one variable, which the code around it may use too.
fn Trees.attempt(edit self, depth: Int, jumps: Jumps) -> Expr {
  // That variable or an error may hide a shared declaration, whose address the parts mustn't take.
  shared_names = replace(edit @shared_names, [])
  used = @pick(names)
  body = @attempt_part(used, depth, jumps)
  var handlers = List.filled_by(@rng.below(3), _ => @handler(@pick(kinds), used, depth, jumps))
  if @rng.chance(0.5) { handlers.push(@handler(none, used, depth, jumps)) }
  has_cleanup = handlers.is_empty() or @rng.chance(0.4)
  cleanup: Expr? = if has_cleanup { @attempt_part(used, depth, jumps) } else { none }
  tried = Expr.attempt(body, handlers, cleanup)
  @shared_names = shared_names
  match @rng.below(8) {
    0 => :assign(used, tried)
    1 => :block([:declare(used, @leaf()), tried, :variable(used)])
    2 => :block([:declare(used, tried), :variable(used)])
    3 => @operation([:variable(used), tried, @leaf()])
    else => tried
  }
}

fn Trees.handler(edit self, kind: Text?, used: Str, depth: Int, jumps: Jumps) -> Handler {
  if @rng.chance(0.4) {
    return Handler { kind, body: @attempt_part(used, depth, jumps) }
  }

  name = @pick(names)
  Handler { kind, name, body: @attempt_part(used, depth, jumps) }
}

fn Trees.attempt_part(edit self, used: Str, depth: Int, jumps: Jumps) -> Expr {
  part = @mixed(@rng.between(0, depth), jumps)
  match @rng.below(8) {
    0 => @jump(part, jumps)
    1 => :either(@leaf(), @jump(part, jumps))
    2..=3 => :call("mix", :pure, [:call("check", :may_fail, [part]), :assign(used, @leaf())])
    4..=5 => :call("log", :writes, [:variable(used), part, @leaf()])
    else => part
  }
}

fn Trees.jump(edit self, returned: Expr, jumps: Jumps) -> Expr {
  if @has_errors and @rng.chance(0.5) { return :throw_value(returned) }
  if jumps == :also_continue and @rng.chance(0.5) { return :continue_loop }
  if jumps != :only_return and @rng.chance(0.7) { return :break_loop }
  if @rng.chance(0.2) { :return_nothing } else { :return_value(returned) }
}

// Every pass calls "tick" before it can reach a "continue".
fn Trees.while_loop(edit self, depth: Int) -> Expr {
  tick = Expr.call("tick", :writes, [])
  body = @mixed(depth, :also_continue)
  if @rng.chance(0.5) {
    return :while_loop(:both(tick, @mixed(depth, :also_continue)), body)
  }

  :while_loop(@mixed(depth, :also_break), :block([:either(tick, :break_loop), body]))
}

// The same goes for a do-while, whose layout depends on which of its parts have one.
fn Trees.do_while(edit self, depth: Int) -> Expr {
  tick = Expr.call("tick", :writes, [])
  body = @loop_part(depth)
  if @rng.chance(0.5) { return :do_while(body, :both(tick, @loop_part(depth))) }
  :do_while(:block([:either(tick, :break_loop), body]), @mixed(depth, :also_break))
}

fn Trees.loop_part(edit self, depth: Int) -> Expr {
  part = @mixed(depth, :also_continue)
  match @rng.below(8) {
    0..=1 => :block([:when(@plain(1), :continue_loop), part])
    2 => :block([part, @jump(@leaf(), :also_continue)])
    else => part
  }
}
