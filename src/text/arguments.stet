// Tells a form that's only an argument from one that's a value.

import ./dialect { Dialect }
import ./spans { without_comments }
import ./words { is_name }

// These are forms such as "*$1", "key=$1" and "**$1".
pub type ArgumentKind = spread | keyword | keyword_spread

pub fn argument_kind(pattern: Str, dialect: Dialect) -> ArgumentKind? {
  code = without_comments(pattern, dialect)
  if dialect.spread_prefix is some(prefix)
      and code.trim_start().strip_prefix(prefix) is some(rest) {
    return if rest.starts_with(prefix) { :keyword_spread } else { :spread }
  }

  if dialect.has_keyword_arguments and is_keyword_argument(code) { :keyword } else { none }
}

// Whether the text starts with a name and a single "=".
fn is_keyword_argument(text: Str) -> Bool {
  (name, some(value)) = text.cut('=') else return false
  is_name(name.trim()) and not value.starts_with("=")
}
