// The little that the package has to know about the target's own text, such as a literal.

// Every byte of a character outside ASCII counts as a letter.
pub fn is_word_byte(byte: u8) -> Bool {
  byte.is_letter() or byte.is_digit() or byte is '_' | '$' or byte >= 0x80
}

pub fn is_name(text: Str) -> Bool {
  text.get(0) is some(first) and not first.is_digit() and text.bytes.all(is_word_byte)
}

// Returns the word that the text starts with, which may be empty.
pub fn first_word(text: Str) -> Str {
  text[..text.bytes.find_where(byte => not is_word_byte(byte)) else text.size]
}

pub fn all_words_in(text: Str) -> List<Text> { words_after(text, _ => true) }

// Returns the words that could be variables or functions, leaving out fields and strings.
pub fn names_in(text: Str) -> List<Text> {
  words_after(without_strings(text), before => before.ends_with("..") or not before.ends_with("."))
}

// Returns each word for which `is_wanted` accepts the text that comes before it.
fn words_after(text: Str, is_wanted: fn(Str) -> Bool) -> List<Text> {
  var words = List<Text>(), start = 0
  for end in 0..=text.size {
    if end < text.size and is_word_byte(text[end]) { continue }
    if start < end and is_wanted(text[..start]) { words.push(text[start..end]) }
    start = end + 1
  }

  words
}

// Whether the text can be an operand of anything without parentheses, like `a.b(c + d)` or `"a b"`.
// If in doubt this says no, which only costs a pair of parentheses.
pub fn is_self_contained(text: Str) -> Bool {
  outline = outermost(text).replace("->", ".")
  is_cast = outline.starts_with("(") and outline.size > 1
  not is_cast
    and outline.bytes.all(byte => is_word_byte(byte) or byte is '.' | '"' | '(' | '[' | '{')
}

// Leaves only the opening character of each string and each pair of brackets.
pub fn outermost(text: Str) -> Text {
  var outline = "", depth = 0
  for char in without_strings(text).chars {
    if depth <= 0 { outline.push_char(char) }
    if char is '(' | '[' | '{' { depth += 1 }
    if char is ')' | ']' | '}' { depth -= 1 }
  }

  outline
}

// Replaces each quoted string with a single double quote.
fn without_strings(text: Str) -> Text {
  var outline = "", quote: Char? = none, is_escaped = false
  for char in text.chars {
    if is_escaped {
      is_escaped = false
    } else if quote is some(closer) {
      is_escaped = char == '\\'
      if char == closer { quote = none }
    } else if char is '"' | '\'' | '`' {
      quote = char
      outline.push('"')
    } else {
      outline.push_char(char)
    }
  }

  // A quote that's never closed didn't start a string.
  if quote is none { outline } else { text }
}
