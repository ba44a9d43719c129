// Tells the code in the target's own text from its strings, comments and regular expressions.

import ../comment { Comment }
import ./brackets { Brackets }
import ./dialect { Dialect }
import ./words { is_word_byte, last_word }

const quotes = ascii_set("\"'`")
const quotes_and_brackets = ascii_set("\"'`()[]\{}")
const quotes_and_slash = ascii_set("\"'`/")

// An operand follows each of these, so a slash after one doesn't divide.
const words_before_operands: List<Text> = [
  "await", "case", "delete", "do", "else", "in", "instanceof", "return", "throw", "typeof", "void",
  "yield",
]

pub type Kind = code | string | comment | regular_expression | line_break

// A piece of the text, with the marks that start and end it.
pub data Span { text: Str, kind: Kind }

pub fn spans(text: Str, dialect: Dialect) -> List<Span> {
  if is_all_code(text, dialect) { return [Span { text, kind: :code }] }

  // If a quote is never closed, none of them can be trusted to start a string.
  scan(text, dialect, has_strings: true)
    else scan(text, dialect, has_strings: false)
    else panic("only a string has to be closed")
}

// The same, with a `line_break` wherever a line starts that can be indented. One in a string can't
// be, and brackets may be a string too, as in Lua. An empty line needn't be.
pub fn spans_by_line(text: Str, dialect: Dialect) -> List<Span> {
  if not text.has('\n') { return spans(text, dialect) }
  var found = List<Span>(), start = 0, brackets = Brackets()
  for span in spans(text, dialect) {
    end = start + span.text.size
    if span.kind is :code | :comment {
      span_start = start
      for at in span_start..end {
        if span.kind == :code { brackets.pass(text[at]) }
        if text[at] == '\n'
            and brackets.is_at_top_level()
            and text.get(at + 1) is some(next)
            and next != '\n' {
          found.push(Span { text: text[start..at], kind: span.kind })
          found.push(Span { text: "\n", kind: :line_break })
          start = at + 1
        }
      }
    }

    found.push(Span { text: text[start..end], kind: span.kind })
    start = end
  }

  found
}

// Puts a space for each byte of a comment, so that the rest stays where it was.
pub fn without_comments(text: Str, dialect: Dialect) -> Text {
  if not may_have_comment(text, dialect) { return text }
  var code = ""
  for span in spans(text, dialect) {
    if span.kind == :comment { code.add(" ".repeat(span.text.size)) } else { code.add(span.text) }
  }

  code
}

// Leaves out each quote and bracket that opens nothing. A string becomes a single double quote, and
// a comment a space.
pub fn bare_code(text: Str, dialect: Dialect) -> Text {
  if is_all_code(text, dialect) { return text }
  spans(text, dialect)
    .map(span => match span.kind {
      :string => "\""
      :comment => " "
      :regular_expression if span.text.find_in(quotes_and_brackets) is not none => "/"
      else => span.text
    })
    .join("")
}

// Whether more text on the same line would be part of a comment.
pub fn ends_in_comment(text: Str, dialect: Dialect) -> Bool {
  may_have_comment(text, dialect)
    and spans("{text} ", dialect) is [.., Span { kind: :comment, .. }, Span { text: "", .. }]
}

// A quick test that most text passes, such as a name or a number. If in doubt it says no.
fn is_all_code(text: Str, dialect: Dialect) -> Bool {
  text.find_in(quotes_and_slash) is none and not may_have_comment(text, dialect)
}

fn may_have_comment(text: Str, dialect: Dialect) -> Bool {
  dialect.comments.any(comment => text.bytes.has(comment.start[0]))
}

fn scan(text: Str, dialect: Dialect, has_strings: Bool) -> List<Span>? {
  var scanner = Scanner { text, dialect, has_strings }, found = List<Span>(), code_start = 0
  while scanner.at < text.size {
    start = scanner.at
    kind = try scanner.step()

    // A template's holes are part of it.
    while not scanner.braces.is_empty() { _ = try scanner.step() }

    if kind != :code {
      found.push(Span { text: text[code_start..start], kind: :code })
      found.push(Span { text: text[start..scanner.at], kind })
      code_start = scanner.at
    }
  }

  found.push(Span { text: text[code_start..], kind: :code })
  found
}

type Brace = template_hole | plain

type Scanner {
  text: Str,
  dialect: read Dialect,
  has_strings: Bool,
  at: Size = 0,

  // Where the last thing that wasn't a space or a comment ended.
  token_end: Size = 0,

  // The end of the last line on which a regular expression wasn't closed. Looking for another
  // there would take quadratic time.
  unclosed_until: Size = 0,

  // The braces that are open inside a template.
  braces: List<Brace> = [],
}

// Moves past a byte of code, or all of anything else. Returns none if a string isn't closed.
fn Scanner.step(edit self) -> Kind? {
  rest = @text.bytes[@at..]
  byte = try rest.first()
  if comment_size(rest, @dialect.comments) is some(size) { return @pass(size, :comment) }

  is_template = byte == '`' or (byte == '}' and @braces.last() is some(:template_hole))
  if @has_strings and @dialect.has_templates and is_template {
    size = try template_part_size(rest)
    if byte == '}' { _ = @braces.pop() }
    if rest[size - 1] == '{' { @braces.push(:template_hole) }
    return @pass(size, :string)
  }

  if @has_strings and quotes.has(byte) { return @pass(try string_size(rest), :string) }
  if byte == '/'
      and @dialect.has_regular_expressions
      and @at >= @unclosed_until
      and expects_operand(@text[..@token_end]) {
    if regular_expression_size(rest) is some(size) { return @pass(size, :regular_expression) }
    @unclosed_until = @at + rest.find_or_end('\n')
  }

  if byte == '{' and not @braces.is_empty() { @braces.push(:plain) }
  if byte == '}' { _ = @braces.pop() }
  @pass(1, :code)
}

fn Scanner.pass(edit self, size: Size, kind: Kind) -> Kind {
  is_space = kind == :comment or @text[@at].is_space()
  @at += size
  if not is_space { @token_end = @at }
  kind
}

// Returns the size of the comment that the text starts with, leaving out a line break that ends it.
fn comment_size(text: [u8], comments: [Comment]) -> Size? {
  if not comments.any(each => text.first() == each.start[0]) { return none }
  comment =
    try comments.max_by(each => if text.starts_with(each.start) { each.start.size } else { 0 })
  inside = try text.strip_prefix(comment.start)
  end = comment.end else return comment.start.size + inside.find_or_end('\n')
  if inside.find_bytes(end) is some(at) { comment.start.size + at + end.size } else { text.size }
}

// The same for a string, which may have triple quotes.
fn string_size(text: [u8]) -> Size? {
  claim if result is some(size) { 0 < size <= text.size }

  quote = if text.starts_with([text[0]; 3]) { text[..3] } else { text[..1] }
  var at = quote.size
  while at <= text.size - quote.size {
    if text[at..].starts_with(quote) { return at + quote.size }
    at += if text[at] == '\\' { 2 } else { 1 }
  }

  none
}

// The same for a part of a template, up to the start of its next hole or else to its end.
fn template_part_size(text: [u8]) -> Size? {
  var at = 1
  while at < text.size {
    if text[at] == '`' { return at + 1 }
    if text[at..].starts_with(`${`) { return at + 2 }
    at += if text[at] == '\\' { 2 } else { 1 }
  }

  none
}

// The same for a regular expression, which ends on its line, and not inside a class such as [/].
fn regular_expression_size(text: [u8]) -> Size? {
  var at = 1, is_in_class = false
  while at < text.size and text[at] != '\n' {
    if text[at] == '/' and not is_in_class { return at + 1 }
    if text[at] is '[' | ']' { is_in_class = text[at] == '[' }
    at += if text[at] == '\\' { 2 } else { 1 }
  }

  none
}

// Whether a slash after this code would have nothing to divide.
fn expects_operand(code: Str) -> Bool {
  last = code.bytes.last() else return true
  if is_word_byte(last) {
    word = last_word(code)
    return words_before_operands.has(word) and not code.trim_suffix(word).ends_with(".")
  }

  not (quotes.has(last) or last is ')' | ']' | '}' | '.' or code.last_bytes(2) is "++" | "--")
}
