// Plain words and numbers, which are read in the same way for every language.

const signs = ascii_set("+-")

// Every byte of a character outside ASCII counts as a letter.
pub fn is_word_byte(byte: u8) -> Bool {
  byte.is_letter() or byte.is_digit() or byte is '_' | '$' or byte >= 0x80
}

pub fn is_name(text: Str) -> Bool {
  text.get(0) is some(first) and not first.is_digit() and text.bytes.all(is_word_byte)
}

// Returns the word that the text starts with, which may be empty.
pub fn first_word(text: Str) -> Str {
  text[..text.bytes.find_where(byte => not is_word_byte(byte)) else text.size]
}

// Returns the word that the text ends with, which may be empty.
pub fn last_word(text: Str) -> Str {
  if text.bytes.find_last_where(byte => not is_word_byte(byte)) is some(at) {
    text[at + 1..]
  } else {
    text
  }
}

// Whether the text is a number and nothing more, such as 0xFF, -.5 or 1e-3.
pub fn is_number(text: Str) -> Bool {
  text.trim_chars(signs).split_in(signs).all(part => {
    part.trim_prefix(".").get(0) is some('0'..='9')
      and part.count(".") <= 1
      and part.bytes.all(byte => is_word_byte(byte) or byte == '.')
  })
}

// C's "->" leads to a member just as "." does. With a dot in its place, it isn't taken for two
// operators, nor the member for a variable.
pub fn arrows_as_dots(text: Str) -> Text { text.replace("->", ".") }

pub fn all_words_in(text: Str) -> List<Text> { words_after(text, _ => true) }

// Returns each word for which `is_wanted` accepts the text that comes before it.
pub fn words_after(text: Str, is_wanted: fn(Str) -> Bool) -> List<Text> {
  var words = List<Text>(), start = 0
  for end in 0..=text.size {
    if end < text.size and is_word_byte(text[end]) { continue }
    if start < end and is_wanted(text[..start]) { words.push(text[start..end]) }
    start = end + 1
  }

  words
}
