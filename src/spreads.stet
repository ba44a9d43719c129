// Python evaluates a call's spreads before its keyword arguments, wherever they're written. Neither
// can be saved in a temporary, so a tree is refused if that order could show.

import ./code { Notation, Operation, Value }
import ./order { Footprint, clashes }
import ./problem { Problem }
import ./target { Target }
import ./text/arguments { ArgumentKind }

pub fn check_spreads(notation: Notation, operands: [Value], target: Target) {
  if not operands.any(operand => kind_of(operand) is some(:keyword)) { return }
  if not operands.any(operand => kind_of(operand) is some(:spread)) { return }

  // A pattern may have several calls in it, each with its own brackets.
  calls = match notation {
    :form(pattern) | :argument(pattern, _) | :statement(pattern) =>
      pattern.enclosing_brackets(operands.size, target)
    else => List.filled(operands.size, 0)
  }

  var keyword_arguments = Map<Int, Footprint>()
  for at, operand in operands {
    edit earlier = keyword_arguments.get_or_insert(calls[at], Footprint {})
    match kind_of(operand) {
      some(:keyword) => earlier.add_value(operand, target.truth_effect())
      some(:spread) => {
        var spread = Footprint {}
        spread.add_value(operand, target.truth_effect())
        if clashes(earlier, spread) { fail Problem.spread_after_keyword }
      }
      some(:keyword_spread) | none => {}
    }
  }
}

fn kind_of(value: Value) -> ArgumentKind? {
  :apply(Operation { notation: :argument(_, argument), .. }, _) = value else return none
  argument.value.kind
}
