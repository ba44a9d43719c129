// The little that the package has to know about the target's own text, such as a literal.

import ./dialect { Dialect }
import ./spans { is_all_code, spans, without_comments }

const openers = ascii_set(`"([{`)
const quotes_and_brackets = ascii_set("\"'`()[]\{}")
const before_members = ascii_set("[?! \t\r\n")
const member_marks = ascii_set(".?:#@")
const spaces = ascii_set(" \t\r\n")
const signs = ascii_set("+-")

// Every byte of a character outside ASCII counts as a letter.
pub fn is_word_byte(byte: u8) -> Bool {
  byte.is_letter() or byte.is_digit() or byte is '_' | '$' or byte >= 0x80
}

pub fn is_name(text: Str) -> Bool {
  text.get(0) is some(first) and not first.is_digit() and text.bytes.all(is_word_byte)
}

// Returns the word that the text starts with, which may be empty.
fn first_word(text: Str) -> Str {
  text[..text.bytes.find_where(byte => not is_word_byte(byte)) else text.size]
}

// Returns the word that the text ends with, which may be empty.
pub fn last_word(text: Str) -> Str {
  if text.bytes.find_last_where(byte => not is_word_byte(byte)) is some(at) {
    text[at + 1..]
  } else {
    text
  }
}

// Whether the text is a number and nothing more, such as 0xFF, -.5 or 1e-3.
pub fn is_number(text: Str) -> Bool {
  text.trim_chars(signs).split_in(signs).all(part => {
    part.trim_prefix(".").get(0) is some('0'..='9')
      and part.count(".") <= 1
      and part.bytes.all(byte => is_word_byte(byte) or byte == '.')
  })
}

// Returns each `await` and `new` that a call's name starts with, and the spaces after them.
pub fn prefix_of(function: Str, dialect: Dialect) -> Str {
  if first_word(function) is not ("await" | "new") { return "" }
  code = without_comments(function, dialect)
  var size = 0
  while code[size..].find_in(spaces) is some(end) and code[size..size + end] is "await" | "new" {
    size = code.bytes.skip(size + end, spaces)
  }

  function[..size]
}

// Returns the variables in a call's name that come after its prefix, its first word and that word's
// members.
pub fn later_variables_in(function: Str, dialect: Dialect) -> List<Text> {
  code = without_comments(function[prefix_of(function, dialect).size..], dialect).replace("->", ".")
  end = code.bytes.find_where(byte => not is_word_byte(byte) and not member_marks.has(byte))
    else return []
  variables_in(code[end..], dialect)
}

// Returns the variable that the text starts with. `not a`, `b"".join` and `std::max` have none.
pub fn leading_variable(text: Str) -> Str? {
  end = first_word(text).size
  is_other_word = text.get(end) is some(' ' | '"' | '\'') or text[end..].starts_with("::")
  if is_name(text[..end]) and not is_other_word { text[..end] } else { none }
}

// Returns what comes before the final ".method" or "?.method", in a call's name that starts with a
// variable. There's none if an operator would apply to the call, as in `a+b.f` or `not(a).f`.
pub fn receiver_in(function: Str, dialect: Dialect) -> Str? {
  first = try leading_variable(function)
  code = without_comments(function, dialect)
  (before, some(method)) = code.trim_suffix("?.").cut_last('.') else return none
  if not is_name(member_name(method)) { return none }
  receiver = before.trim_suffix("?").trim_end()
  chain = receiver.replace("?.", ".").split('.').map(link => copy member_name(link)).join(".")

  // These may be keywords, but they're objects and not operators.
  unknown = if first is "self" | "super" | "this" { chain.trim_prefix(first) } else { chain[..] }
  if is_self_contained(chain, dialect) and not applies_keyword(unknown, dialect) {
    function[..receiver.size]
  } else {
    none
  }
}

// Whether this, after a variable, leads to a member of it, as ".run", "[0]:run" and "->run" do.
pub fn leads_to_member(rest: Str, dialect: Dialect) -> Bool {
  outline = outermost(rest, dialect).replace("->", ".")
  outline.get(outline.bytes.skip(0, before_members)) is some('.' | ':')
}

// Takes off the spaces around a member, and the mark of a private one in JavaScript.
fn member_name(text: Str) -> Str { text.trim().trim_prefix("#") }

pub fn all_words_in(text: Str) -> List<Text> { words_after(text, _ => true) }

// Returns the words that could be variables or functions, leaving out fields and plain strings.
// Those in a comment are kept, since a needless rename is harmless.
pub fn names_in(text: Str, dialect: Dialect) -> List<Text> {
  code = spans(text, dialect)
    .map(span => if span.kind == :string { code_in(span.text) } else { copy span.text })
  words_after(code.join(""), before => before.ends_with("..") or not before.ends_with("."))
}

// The same without comments, and it takes "->" to lead to a field, as it does in C.
pub fn variables_in(text: Str, dialect: Dialect) -> List<Text> {
  names_in(without_comments(text, dialect).replace("->", "."), dialect)
}

// Any word in a string that may interpolate counts as code. "$x" means x in Kotlin, and $x in PHP.
fn code_in(string: Str) -> Text {
  may_interpolate = string.has('{') or string.has('$') or string.contains(`\(`)
  if may_interpolate { string.replace("$", " ") + string.replace("$", " $") } else { " " }
}

// Returns each word for which `is_wanted` accepts the text that comes before it.
fn words_after(text: Str, is_wanted: fn(Str) -> Bool) -> List<Text> {
  var words = List<Text>(), start = 0
  for end in 0..=text.size {
    if end < text.size and is_word_byte(text[end]) { continue }
    if start < end and is_wanted(text[..start]) { words.push(text[start..end]) }
    start = end + 1
  }

  words
}

// Whether the text can be an operand of anything without parentheses, like `a.b(c + d)` or `"a b"`.
// If in doubt this says no, which only costs a pair of parentheses.
pub fn is_self_contained(text: Str, dialect: Dialect) -> Bool {
  outline = outermost(text, dialect).replace("->", ".")
  is_cast = outline.starts_with("(") and outline.size > 1
  not is_cast
    and outline.bytes.all(byte => is_word_byte(byte) or byte is '.' | '"' | '(' | '[' | '{')
}

// Whether self-contained text has a keyword where a function would be, as `not(a)` does. That's an
// operator, which may reach past its brackets.
pub fn applies_keyword(text: Str, dialect: Dialect) -> Bool {
  outline = outermost(text, dialect)
  parts = outline.split_in(openers)
  parts[..parts.size - 1].any(part => dialect.keywords.any(keyword => keyword == part))
}

// Whether self-contained text makes a call outside its brackets, as `a().b` does and `(a())`
// doesn't.
pub fn has_call(text: Str, dialect: Dialect) -> Bool {
  outermost(text, dialect).find_last('(') is some(at) and at > 0
}

// Whether JavaScript would take the expression for a block or a declaration, if it started a line.
pub fn starts_like_a_statement(text: Str, dialect: Dialect) -> Bool {
  code = without_comments(text, dialect)
  start = code.trim_start()
  word = first_word(
    if first_word(start) == "async" { start.trim_prefix("async").trim_start() } else { start }
  )
  start.starts_with(`{`) or (word is "function" | "class" and dialect.keywords.has(word))
}

// Leaves only the opening character of each string and each pair of brackets.
pub fn outermost(text: Str, dialect: Dialect) -> Text {
  var outline = "", depth = 0
  for char in bare_code(text, dialect).chars {
    if depth <= 0 { outline.push_char(char) }
    if char is '(' | '[' | '{' { depth += 1 }
    if char is ')' | ']' | '}' { depth -= 1 }
  }

  outline
}

// Leaves out each quote and bracket that opens nothing. A string becomes a single double quote, and
// a comment a space.
pub fn bare_code(text: Str, dialect: Dialect) -> Text {
  if is_all_code(text, dialect) { return text }
  spans(text, dialect)
    .map(span => match span.kind {
      :string => "\""
      :comment => " "
      :regular_expression if span.text.find_in(quotes_and_brackets) is not none => "/"
      else => span.text
    })
    .join("")
}
