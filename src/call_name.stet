// The parts of a call's name, and when each is saved or refused.
//
//     name                prefix   variable   path     rest
//     self.items.append            self       .items   .append
//     await dbs[i].write  await    dbs                 [i].write
//
// The variable and its path are the call's first operand, so they're evaluated before the
// arguments, and can be saved. The prefix and the rest are printed around that operand, so they're
// evaluated after the arguments' statements.

import ./problem { Problem }
import ./target { Target }
import ./text/dialect { Dialect }
import ./text/mentions { variables_in }
import ./text/skeleton { Skeleton }
import ./text/spans { without_comments }
import ./text/words { arrows_as_dots, first_word, is_name, is_word_byte }
import ./variable { Identity, Variable }

const before_members = ascii_set("[?! \t\r\n")
const member_marks = ascii_set(".?:#@")
const spaces = ascii_set(" \t\r\n")

pub data CallName {
  text: Str,

  // This is none if the name doesn't start with a variable, as `(a or b).get` doesn't. Then nothing
  // in it is ever saved.
  parts: Parts?,

  // The variables in brackets or after an operator, such as the `i` above. They're always outside
  // ones, and the call is refused if its arguments assign to one. That's so even in a path, which
  // could be saved, so that every target refuses the same names.
  later_variables: List<Text>,
}

pub data Parts { prefix: Str, variable: Str, path: Str = "", rest: Str, role: Role }

// What the first operand is to its call.
pub type Role =
  // All that's before the final method, on a target that saves receivers, if there's no prefix.
  // It's saved like any operand. No other role has a path.
  | receiver

  // The `dev` in `dev.write`, on any other target. A temporary would be a copy, so it's never
  // saved, and the call is refused if its arguments assign to it.
  | object

  // The `dev` in `dev->write`, on those targets too. It's saved only ahead of an assignment to it.
  | pointer

  // Any other variable from which the function is found, as in `f` or `handlers[0]`. It's saved
  // like any operand.
  | function

// What other calls are taken to be able to change.
pub type Exposure =
  | nothing
  | variable  // So the first operand is saved ahead of one that has side effects.
  | object    // So the first operand stays, and it's the whole call that keeps its order with them.

pub fn CallName.new(text: Str, target: Target) -> CallName {
  prefix = prefix_of(text, target.dialect())
  CallName {
    text,
    parts: parts_of(prefix, text[prefix.size..], target),
    later_variables: later_variables_in(text[prefix.size..], target.dialect()),
  }
}

// A named local is one that the tree's own text names, and so may assign to.
pub fn Parts.exposure(self, variable: Variable, is_named_local: Bool) -> Exposure {
  // No call is expected to replace a global that isn't a receiver, or every function would be
  // saved.
  is_exposed = if variable.origin == :outside and @role != :receiver {
    is_named_local and @prefix.is_empty()
  } else {
    variable.is_shared
  }

  if not is_exposed { return :nothing }
  match @role {
    :receiver | :function => :variable
    :object | :pointer => :object
  }
}

// Whether the call is refused if its receiver has to be saved. If a is null, `a?.b.run()` skips the
// call, but `t1.run()` would throw.
pub fn Parts.splits_optional_chain(self, dialect: Dialect) -> Bool {
  Skeleton(@path, dialect).text.contains("?.")
    and not Skeleton(@rest, dialect).text.trim_start().starts_with("?.")
}

// Refuses the call if its arguments assign to something that can't be saved. `first` is the
// variable that the name starts with.
pub fn CallName.check_assignments(self, first: Variable?, is_assigned: fn(Identity) -> Bool) {
  for name in @later_variables {
    if is_assigned(Identity { name, origin: :outside }) {
      fail Problem.function_changes(@text, name)
    }
  }

  if @parts?.role == :object and first is some(object) and is_assigned(object.identity()) {
    fail Problem.receiver_changes(@text, object.name)
  }
}

// Returns each `await` and `new` that a name starts with, and the spaces after them.
fn prefix_of(name: Str, dialect: Dialect) -> Str {
  if first_word(name) is not ("await" | "new") { return "" }
  code = without_comments(name, dialect)
  var size = 0
  while code[size..].find_in(spaces) is some(end) and code[size..size + end] is "await" | "new" {
    size = code.bytes.skip(size + end, spaces)
  }

  name[..size]
}

// Here and below, `unprefixed` is all of a name that comes after its prefix.
fn parts_of(prefix: Str, unprefixed: Str, target: Target) -> Parts? {
  variable = try leading_variable(unprefixed)
  rest = unprefixed[variable.size..]
  if not target.saves_receivers {
    return Parts { prefix, variable, rest, role: role_before(rest, target.dialect()) }
  }

  if prefix.is_empty() and receiver_size(unprefixed, variable, target.dialect()) is some(size) {
    path = unprefixed[variable.size..size]
    return Parts { prefix, variable, path, rest: unprefixed[size..], role: :receiver }
  }

  Parts { prefix, variable, rest, role: :function }
}

// `not a`, `b"".join` and `std::max` have none.
fn leading_variable(unprefixed: Str) -> Str? {
  word = first_word(unprefixed)
  rest = unprefixed[word.size..]
  is_other_word = rest.get(0) is some(' ' | '"' | '\'') or rest.starts_with("::")
  if is_name(word) and not is_other_word { word } else { none }
}

// This is for a target that doesn't save receivers. ".run", "[0]:run" and "->run" each lead to a
// member of the variable.
fn role_before(rest: Str, dialect: Dialect) -> Role {
  skeleton = Skeleton(rest, dialect)
  chain = arrows_as_dots(skeleton.text)
  if chain.get(chain.bytes.skip(0, before_members)) is not some('.' | ':') { return :function }
  if skeleton.text.trim_start().starts_with("->") { :pointer } else { :object }
}

// Returns the size of what comes before the final ".method" or "?.method". There's no receiver if
// an operator would apply to the call, as in `a+b.f` or `not(a).f`.
fn receiver_size(unprefixed: Str, variable: Str, dialect: Dialect) -> Size? {
  code = without_comments(unprefixed, dialect)
  (before, some(method)) = code.trim_suffix("?.").cut_last('.') else return none
  if not is_name(member_name(method)) { return none }
  receiver = before.trim_suffix("?").trim_end()
  chain = receiver.replace("?.", ".").split('.').map(link => copy member_name(link)).join(".")

  // These may be keywords, but they're objects and not operators.
  is_own_object = variable is "self" | "super" | "this"
  unknown = if is_own_object { chain.trim_prefix(variable) } else { chain[..] }
  has_no_operator = Skeleton(chain, dialect).is_self_contained()
    and not Skeleton(unknown, dialect).applies_keyword(dialect.keywords)
  if has_no_operator { receiver.size } else { none }
}

// Takes off the spaces around a member, and the mark of a private one in JavaScript.
fn member_name(text: Str) -> Str { text.trim().trim_prefix("#") }

// Returns the variables that come after the first word and that word's members.
fn later_variables_in(unprefixed: Str, dialect: Dialect) -> List<Text> {
  code = arrows_as_dots(without_comments(unprefixed, dialect))
  end = code.bytes.find_where(byte => not is_word_byte(byte) and not member_marks.has(byte))
    else return []
  variables_in(code[end..], dialect)
}
