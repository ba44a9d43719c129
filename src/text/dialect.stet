import ../comment { Comment }

// All that this folder knows about a language. Each field is the target's of the same name.
pub data Dialect {
  comments: [Comment],
  has_regular_expressions: Bool,
  has_templates: Bool,
  keywords: [Text],
  spread_prefix: Str?,
  has_keyword_arguments: Bool,
}
