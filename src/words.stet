// The little that the package has to know about the target's own text, such as a literal.

// Every byte of a character outside ASCII counts as a letter.
pub fn is_word_byte(byte: u8) -> Bool {
  byte.is_letter() or byte.is_digit() or byte is '_' | '$' or byte >= 0x80
}

// Whether the text can be an operand of anything without parentheses, like `a.b(c + d)` or `"a b"`.
// If in doubt this says no, which only costs a pair of parentheses.
pub fn is_self_contained(text: Str) -> Bool {
  outline = without_strings(text).replace("->", ".")
  var depth = 0
  for at, byte in outline.bytes {
    match byte {
      '(' | '[' | '{' => depth += 1
      ')' | ']' | '}' => depth -= 1
      else => if depth <= 0 and not (is_word_byte(byte) or byte is '.' | '"') { return false }
    }

    is_cast = outline[0] == '(' and depth == 0 and at + 1 < outline.size
    if is_cast { return false }
  }

  depth == 0
}

// Replaces each quoted string with a single double quote.
fn without_strings(text: Str) -> Text {
  var outline = "", quote: Char? = none, is_escaped = false
  for char in text.chars {
    if is_escaped {
      is_escaped = false
    } else if quote is some(closer) {
      is_escaped = char == '\\'
      if char == closer { quote = none }
    } else if char is '"' | '\'' | '`' {
      quote = char
      outline.push('"')
    } else {
      outline.push_char(char)
    }
  }

  // A quote that's never closed didn't start a string.
  if quote is none { outline } else { text }
}
