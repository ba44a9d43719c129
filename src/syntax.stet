// A target whose patterns have been read and checked.

import ./pattern { Pattern, parse }
import ./problem { Problem }
import ./target { Target }

pub data Syntax {
  target: Target,
  conditional: Pattern?,
  define: Pattern,
  declare: Pattern?,
  assign: Pattern,
  perform: Pattern,
  return_value: Pattern,
  throw_value: Pattern?,
  if_start: Pattern,
  else_if: Pattern?,
  while_start: Pattern,
  do_while_end: Pattern?,
  named_handler: Pattern?,
  named_kind: Pattern?,
  unnamed_kind: Pattern?,
}

pub fn Syntax.new(target: Target) -> Syntax {
  // The emitted code may test a value twice, or leave out a test whose answer isn't used.
  for operator in [target.and_operator, target.or_operator, target.not_operator] {
    if operator.effect.is_at_least(:may_fail) { fail Problem.test_does_too_much(operator.symbol) }
  }

  Syntax {
    target,
    conditional: target.conditional.map(text => parse(text, target, [
      "condition", "then", "otherwise",
    ])),
    define: parse(target.define, target, ["value"], ["name", "type"]),
    declare: target.declare.map(text => parse(text, target, [], ["name", "type"])),
    assign: parse(target.assign, target, ["value"], ["name"]),
    perform: parse(target.perform, target, ["value"]),
    return_value: parse(target.return_value, target, ["value"]),
    throw_value: target.throw_value.map(text => parse(text, target, ["value"])),
    if_start: parse(target.if_start, target, ["condition"]),
    else_if: target.else_if.map(text => parse(text, target, ["condition"])),
    while_start: parse(target.while_start, target, ["condition"]),
    do_while_end: target.do_while.map(lines => parse(lines.end, target, ["condition"])),
    named_handler: target.handler_start.map(start => parse(start.named, target, [], ["name"])),
    named_kind: target.kind_start.map(start => parse(start.named, target, ["kind"], ["name"])),
    unnamed_kind: target.kind_start.map(start => parse(start.unnamed, target, ["kind"])),
  }
}
