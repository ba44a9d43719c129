// The text that a target's own description prints, whose names no declaration may hide.

import ./target { Target }

// Returns the pieces of the target's description that could refer to a function, a type or a value.
pub fn own_texts(target: Target) -> List<Text> {
  patterns: List<Text?> = [
    target.conditional,
    target.define,
    target.declare,
    target.assign,
    target.perform,
    target.return_value,
    target.if_start,
    target.else_if,
    target.while_start,
  ]

  plain_texts: List<Text?> = [
    target.unit,
    target.return_nothing,
    target.break_loop,
    target.continue_loop,
    target.else_start,
    target.if_end,
    target.endless_loop_start,
    target.loop_end,
    target.empty_body,
    target.default_type,
    target.boolean_type,
  ]

  as_printed(patterns, plain_texts)
}

// The same for throws and tries. They're kept apart, so that they rename nothing in a tree that has
// neither.
pub fn throw_and_try_texts(target: Target) -> List<Text> {
  as_printed(
    [
      target.throw_value,
      target.handler_start?.named,
      target.kind_start?.named,
      target.kind_start?.unnamed,
    ],
    [target.try_start, target.try_end, target.handler_start?.unnamed, target.cleanup_start],
  )
}

// The same for what only a do-while prints.
pub fn do_while_texts(target: Target) -> List<Text> {
  as_printed(
    [target.do_while?.end],
    [target.do_while?.start, target.true_value, target.false_value],
  )
}

fn as_printed(patterns: [Text?], plain_texts: [Text?]) -> List<Text> {
  patterns.filter_map(text => (try text).replace("$$", "$")) + plain_texts.filter_map(text => text)
}
