// Takes a call's name apart.

import ./dialect { Dialect }
import ./mentions { variables_in }
import ./skeleton { Skeleton }
import ./spans { without_comments }
import ./words { arrows_as_dots, first_word, is_name, is_word_byte }

const before_members = ascii_set("[?! \t\r\n")
const member_marks = ascii_set(".?:#@")
const spaces = ascii_set(" \t\r\n")

// Returns each `await` and `new` that a call's name starts with, and the spaces after them.
pub fn prefix_of(function: Str, dialect: Dialect) -> Str {
  if first_word(function) is not ("await" | "new") { return "" }
  code = without_comments(function, dialect)
  var size = 0
  while code[size..].find_in(spaces) is some(end) and code[size..size + end] is "await" | "new" {
    size = code.bytes.skip(size + end, spaces)
  }

  function[..size]
}

// Returns the variables in a call's name that come after its prefix, its first word and that word's
// members.
pub fn later_variables_in(function: Str, dialect: Dialect) -> List<Text> {
  code = arrows_as_dots(without_comments(function[prefix_of(function, dialect).size..], dialect))
  end = code.bytes.find_where(byte => not is_word_byte(byte) and not member_marks.has(byte))
    else return []
  variables_in(code[end..], dialect)
}

// Returns the variable that the text starts with. `not a`, `b"".join` and `std::max` have none.
pub fn leading_variable(text: Str) -> Str? {
  end = first_word(text).size
  is_other_word = text.get(end) is some(' ' | '"' | '\'') or text[end..].starts_with("::")
  if is_name(text[..end]) and not is_other_word { text[..end] } else { none }
}

// Returns what comes before the final ".method" or "?.method", in a call's name that starts with a
// variable. There's none if an operator would apply to the call, as in `a+b.f` or `not(a).f`.
pub fn receiver_in(function: Str, dialect: Dialect) -> Str? {
  first = try leading_variable(function)
  code = without_comments(function, dialect)
  (before, some(method)) = code.trim_suffix("?.").cut_last('.') else return none
  if not is_name(member_name(method)) { return none }
  receiver = before.trim_suffix("?").trim_end()
  chain = receiver.replace("?.", ".").split('.').map(link => copy member_name(link)).join(".")

  // These may be keywords, but they're objects and not operators.
  unknown = if first is "self" | "super" | "this" { chain.trim_prefix(first) } else { chain[..] }
  if Skeleton(chain, dialect).is_self_contained()
      and not Skeleton(unknown, dialect).applies_keyword(dialect.keywords) {
    function[..receiver.size]
  } else {
    none
  }
}

// Whether this, after a variable, leads to a member of it, as ".run", "[0]:run" and "->run" do.
pub fn leads_to_member(rest: Str, dialect: Dialect) -> Bool {
  outer = arrows_as_dots(Skeleton(rest, dialect).text)
  outer.get(outer.bytes.skip(0, before_members)) is some('.' | ':')
}

// Takes off the spaces around a member, and the mark of a private one in JavaScript.
fn member_name(text: Str) -> Str { text.trim().trim_prefix("#") }
