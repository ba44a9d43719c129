// What follows from a target's fields. Callers can use the methods that are `pub`.

part of target

pub fn Operator.infix_effect(self, has_number: Bool) -> Effect {
  least: Effect = match @reads_objects {
    :no => :pure
    :unless_with_number => if has_number { :pure } else { :reads }
    :yes => :reads
  }

  if @effect.is_at_least(least) { @effect } else { least }
}

// What it takes to find out whether a value is true.
pub fn Target.truth_effect(self) -> Effect {
  if @and_operator.effect == :pure
      and @or_operator.effect == :pure
      and @not_operator.effect == :pure {
    :pure
  } else {
    :reads
  }
}

pub fn Target.has(self, feature: Feature) -> Bool {
  match feature {
    :throwing => @throw_value is not none
    :handlers => @handler_start is not none
    :kinds => @kind_start is not none
    :cleanup => @cleanup_start is not none
  }
}

pub fn Target.is_only_an_argument(self, pattern: Str) -> Bool {
  argument_kind(pattern, @dialect()) is not none
}

internal fn Target.dialect(self) -> Dialect {
  Dialect {
    comments: @comments,
    has_regular_expressions: @has_regular_expressions,
    has_templates: @has_templates,
    keywords: @keywords,
    spread_prefix: @spread_prefix,
    has_keyword_arguments: @has_keyword_arguments,
  }
}
