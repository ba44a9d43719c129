// The two places where JavaScript needs parentheses that its precedence table doesn't call for.

import ./dialect { Dialect }
import ./skeleton { Skeleton }
import ./spans { without_comments }
import ./words { first_word }

// Whether `new` would take the arguments of a call in this operand for its own, as it would in
// `a().b` and wouldn't in `(a())`.
pub fn loses_call_to_new(operand: Str, dialect: Dialect) -> Bool {
  dialect.keywords.has("new")
    and Skeleton(operand, dialect).text.find_last('(') is some(at)
    and at > 0
}

// Whether JavaScript would take the expression for a block or a declaration, if it started a line.
pub fn starts_like_a_statement(text: Str, dialect: Dialect) -> Bool {
  code = without_comments(text, dialect)
  start = code.trim_start()
  word = first_word(
    if first_word(start) == "async" { start.trim_prefix("async").trim_start() } else { start }
  )
  start.starts_with(`{`) or (word is "function" | "class" and dialect.keywords.has(word))
}
