// The reasons why a tree or a target is refused.

// What a tree may use, and a target may not have.
pub table Feature | description: Str {
  throwing        | "a throw"
  handlers        | "a handler"
  kinds           | "a handler's kind"
  cleanup         | "a cleanup"
}

pub type Problem =
  | unknown_hole(Text, Text)        // The pattern, and the hole's name.
  | hole_not_used_once(Text, Text)  // The pattern, and the hole's name.
  | unknown_operator(Text)
  | test_does_too_much(Text)  // The symbol of "and", "or" or "not".
  | not_a_name(Text)
  | declared_outside_block(Text)
  | function_changes(Text, Text)  // A call's name, and a variable in it.
  | receiver_changes(Text, Text)  // The same.
  | missing_type(Text)            // The declaration, with a question mark for its type.
  | only_an_argument(Text)        // A form's pattern.
  | splits_optional_chain(Text)   // A call's name.
  | spread_after_keyword
  | target_lacks(Feature)
  | bare_try
  | blank_kind
  | catch_all_not_last

Problem is Shown {
  fn text(self) -> Text {
    match self {
      :unknown_hole(pattern, hole) => "`{pattern}` can't use ${hole}. For a dollar sign, write $$"
      :hole_not_used_once(pattern, hole) => "`{pattern}` has to use ${hole} exactly once"
      :unknown_operator(symbol) => "the target doesn't list the operator `{symbol}`"
      :test_does_too_much(symbol) => "the operator `{symbol}` can only be `:pure` or `:reads`"
      :not_a_name(text) => "`{text}` can't be a variable's name"
      :declared_outside_block(name) => "the declaration of `{name}` has to be an item of a block"
      :function_changes(function, name) =>
        "the arguments of `{function}` assign to `{name}`. Use a form, and pass that as an operand"
      :receiver_changes(function, name) =>
        "the arguments of `{function}` assign to `{name}`, and the method mustn't run on a copy. "
          + "Assign to it before or after the call"
      :missing_type(line) => "`{line}` needs a type. Make its value `typed`, or set `default_type` "
        + "if no branch of it has another type"
      :only_an_argument(pattern) => "`{pattern}` is only an argument, and can't stand by itself. "
        + "Move it into the pattern of the whole call"
      :splits_optional_chain(function) =>
        "saving the receiver of `{function}` would end its optional chain. "
          + "Write `?.` before the method too"
      :spread_after_keyword => "a spread would run before the keyword argument ahead of it, and "
        + "one could disturb the other. Declare their values first, or put the spread first"
      :target_lacks(feature) => "the target has no way to write {feature.description}"
      :bare_try => "a try needs a handler or a cleanup"
      :blank_kind => "a handler's kind can't be blank. To catch any error, leave it out"
      :catch_all_not_last => "a handler with no kind catches any error, so it has to be the last"
    }
  }
}
