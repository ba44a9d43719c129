// What's left of a piece of text without the insides of its strings, comments and brackets.

import ./brackets { Brackets }
import ./dialect { Dialect }
import ./spans { bare_code }
import ./words { arrows_as_dots, is_word_byte }

const openers = ascii_set(`"([{`)

// It keeps the opening character of each string and each pair of brackets, so that of
// `f(a, b)[0] + "c"` is `f([ + "`.
pub type Skeleton { pub readonly text: Text }

pub fn Skeleton.new(source: Str, dialect: Dialect) -> Skeleton {
  var text = "", brackets = Brackets()
  for char in bare_code(source, dialect).chars {
    if brackets.is_at_top_level() { text.push_char(char) }
    if u8.of(Int(char)) is some(byte) { brackets.pass(byte) }
  }

  Skeleton { text }
}

// Whether the text can be an operand of anything without parentheses, like `a.b(c + d)` or `"a b"`.
// If in doubt this says no, which only costs a pair of parentheses.
pub fn Skeleton.is_self_contained(self) -> Bool {
  is_cast = @text.starts_with("(") and @text.size > 1
  chain = arrows_as_dots(@text)
  not is_cast and chain.bytes.all(byte => is_word_byte(byte) or byte == '.' or openers.has(byte))
}

// Whether self-contained text has a keyword where a function would be, as `not(a)` does. That's an
// operator, which may reach past its brackets.
pub fn Skeleton.applies_keyword(self, keywords: [Text]) -> Bool {
  parts = @text.split_in(openers)
  parts[..parts.size - 1].any(part => keywords.any(keyword => keyword == part))
}
