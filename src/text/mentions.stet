// Finds the names that a piece of text may refer to.

import ./dialect { Dialect }
import ./spans { spans, without_comments }
import ./words { arrows_as_dots, words_after }

// Returns the words that could be variables or functions, leaving out fields and plain strings.
// Those in a comment are kept, since a needless rename is harmless.
pub fn names_in(text: Str, dialect: Dialect) -> List<Text> {
  code = spans(text, dialect)
    .map(span => if span.kind == :string { code_in(span.text) } else { copy span.text })
  words_after(code.join(""), before => before.ends_with("..") or not before.ends_with("."))
}

// Returns those that running the text could read or change, so none in a comment or after an arrow.
pub fn variables_in(text: Str, dialect: Dialect) -> List<Text> {
  names_in(arrows_as_dots(without_comments(text, dialect)), dialect)
}

// Any word in a string that may interpolate counts as code. "$x" means x in Kotlin, and $x in PHP.
fn code_in(string: Str) -> Text {
  may_interpolate = string.has('{') or string.has('$') or string.contains(`\(`)
  if may_interpolate { string.replace("$", " ") + string.replace("$", " $") } else { " " }
}
