// The little that the package has to know about the target's own text, such as a literal.

const openers = ascii_set(`"([{`)
const quotes = ascii_set("\"'`")
const before_members = ascii_set("[?! \t\r\n")
const signs = ascii_set("+-")

// Every byte of a character outside ASCII counts as a letter.
pub fn is_word_byte(byte: u8) -> Bool {
  byte.is_letter() or byte.is_digit() or byte is '_' | '$' or byte >= 0x80
}

pub fn is_name(text: Str) -> Bool {
  text.get(0) is some(first) and not first.is_digit() and text.bytes.all(is_word_byte)
}

// Whether the text is a number and nothing more, such as 0xFF, -.5 or 1e-3.
pub fn is_number(text: Str) -> Bool {
  text.trim_chars(signs).split_in(signs).all(part => {
    part.trim_prefix(".").get(0) is some('0'..='9')
      and part.count(".") <= 1
      and part.bytes.all(byte => is_word_byte(byte) or byte == '.')
  })
}

// Whether the text starts with a name and a single "=".
pub fn is_keyword_argument(text: Str) -> Bool {
  (name, some(value)) = text.cut('=') else return false
  is_name(name.trim()) and not value.starts_with("=")
}

// Returns the variable that the text starts with. `new Row`, `b"".join` and `std::max` have none.
pub fn leading_variable(text: Str) -> Str? {
  end = text.bytes.find_where(byte => not is_word_byte(byte)) else text.size
  is_other_word = text.get(end) is some(' ' | '"' | '\'') or text[end..].starts_with("::")
  if is_name(text[..end]) and not is_other_word { text[..end] } else { none }
}

// Returns what comes before the final ".method" or "?.method", in a call's name that starts with a
// variable. There's none if an operator would apply to the call, as in `a+b.f` or `not(a).f`.
pub fn receiver_in(function: Str, keywords: [Text]) -> Str? {
  first = try leading_variable(function)
  (before, some(method)) = function.trim_suffix("?.").cut_last('.') else return none
  if not is_name(member_name(method)) { return none }
  receiver = before.trim_suffix("?").trim_end()
  chain = receiver.replace("?.", ".").split('.').map(link => copy member_name(link)).join(".")

  // These may be keywords, but they're objects and not operators.
  unknown = if first is "self" | "super" | "this" { chain.trim_prefix(first) } else { chain[..] }
  if is_self_contained(chain) and not applies_keyword(unknown, keywords) { receiver } else { none }
}

// Whether this, after a variable, leads to a member of it, as ".run", "[0]:run" and "->run" do.
pub fn leads_to_member(rest: Str) -> Bool {
  outline = outermost(rest).replace("->", ".")
  outline.get(outline.bytes.skip(0, before_members)) is some('.' | ':')
}

// Takes off the spaces around a member, and the mark of a private one in JavaScript.
fn member_name(text: Str) -> Str { text.trim().trim_prefix("#") }

pub fn all_words_in(text: Str) -> List<Text> { words_after(text, _ => true) }

// Returns the words that could be variables or functions, leaving out fields and plain strings.
pub fn names_in(text: Str) -> List<Text> {
  code = spans(text).map(span => if span.is_string { code_in(span.text) } else { copy span.text })
  words_after(code.join(""), before => before.ends_with("..") or not before.ends_with("."))
}

// The same, but it takes "->" to lead to a field, as it does in C.
pub fn variables_in(text: Str) -> List<Text> { names_in(text.replace("->", ".")) }

// Any word in a string that may interpolate counts as code. "$x" means x in Kotlin, and $x in PHP.
fn code_in(string: Str) -> Text {
  may_interpolate = string.has('{') or string.has('$') or string.contains(`\(`)
  if may_interpolate { string.replace("$", " ") + string.replace("$", " $") } else { " " }
}

// Returns each word for which `is_wanted` accepts the text that comes before it.
fn words_after(text: Str, is_wanted: fn(Str) -> Bool) -> List<Text> {
  var words = List<Text>(), start = 0
  for end in 0..=text.size {
    if end < text.size and is_word_byte(text[end]) { continue }
    if start < end and is_wanted(text[..start]) { words.push(text[start..end]) }
    start = end + 1
  }

  words
}

// Whether the text can be an operand of anything without parentheses, like `a.b(c + d)` or `"a b"`.
// If in doubt this says no, which only costs a pair of parentheses.
pub fn is_self_contained(text: Str) -> Bool {
  outline = outermost(text).replace("->", ".")
  is_cast = outline.starts_with("(") and outline.size > 1
  not is_cast
    and outline.bytes.all(byte => is_word_byte(byte) or byte is '.' | '"' | '(' | '[' | '{')
}

// Whether self-contained text has a keyword where a function would be, as `not(a)` does. That's an
// operator, which may reach past its brackets.
pub fn applies_keyword(text: Str, keywords: [Text]) -> Bool {
  outline = outermost(text)
  parts = outline.split_in(openers)
  parts[..parts.size - 1].any(part => keywords.any(keyword => keyword == part))
}

// Leaves only the opening character of each string and each pair of brackets.
pub fn outermost(text: Str) -> Text {
  var outline = "", depth = 0
  for char in without_strings(text).chars {
    if depth <= 0 { outline.push_char(char) }
    if char is '(' | '[' | '{' { depth += 1 }
    if char is ')' | ']' | '}' { depth -= 1 }
  }

  outline
}

// Splits the text wherever a line starts that can be indented. One in a string can't be, and
// brackets may be a string too, as in Lua. An empty line needn't be.
pub fn code_lines(text: Str) -> List<Text> {
  var lines = List<Text>(), line_start = 0, span_start = 0, depth = 0
  for span in spans(text) {
    if not span.is_string {
      for at in span_start..span_start + span.text.size {
        if text[at] is '(' | '[' | '{' { depth += 1 }
        if text[at] is ')' | ']' | '}' { depth -= 1 }
        if text[at] == '\n' and depth <= 0 and text.get(at + 1) is some(next) and next != '\n' {
          lines.push(text[line_start..at])
          line_start = at + 1
        }
      }
    }

    span_start += span.text.size
  }

  lines.push(text[line_start..])
  lines
}

// Replaces each quoted string with a single double quote.
fn without_strings(text: Str) -> Text {
  spans(text).map(span => if span.is_string { "\"" } else { span.text }).join("")
}

// A string with its quotes, or the code between two strings.
data Span { text: Str, is_string: Bool }

fn spans(text: Str) -> List<Span> {
  var found = List<Span>(), rest = text
  while rest.find_in(quotes) is some(start) {
    decreases rest.size

    // A quote that's never closed didn't start a string.
    size = string_size(rest[start..]) else return [Span { text, is_string: false }]
    found.push(Span { text: rest[..start], is_string: false })
    found.push(Span { text: rest[start..start + size], is_string: true })
    rest = rest[start + size..]
  }

  found.push(Span { text: rest, is_string: false })
  found
}

// Returns the size of the string that the text starts with, which may have triple quotes.
fn string_size(text: Str) -> Int? {
  claim if result is some(size) { 0 < size <= text.size }

  quote = if text.starts_with(text[..1].repeat(3)) { text[..3] } else { text[..1] }
  var at = quote.size
  while at <= text.size - quote.size {
    if text.bytes[at..].starts_with(quote) { return at + quote.size }
    at += if text[at] == '\\' { 2 } else { 1 }
  }

  none
}
