// Prints a value, with only the parentheses that the target's precedence table calls for.

import ./code { Notation, Value }
import ./names { Names }
import ./syntax { Syntax }
import ./target { Operator }
import ./words

// A rank says how tightly printed text holds together. An operator's rank is its precedence, and
// these lie on either side of all of those.
const loosest = -1
const number_rank = 256  // A number can't be followed by a dot.
const tightest = 257

data Printed { text: Text, rank: Int }

// Returns the text, in parentheses if its rank is below the one that its place needs.
fn Printed.at_rank(take self, needed: Int) -> Text {
  if @rank >= needed { @text } else { "({@text})" }
}

pub fn print_value(value: Value, syntax: Syntax, edit names: Names) -> Text {
  print(value, syntax, edit names).text
}

fn print(value: Value, syntax: Syntax, edit names: Names) -> Printed {
  match value {
    :literal(text) => Printed { text, rank: literal_rank(text, syntax) }
    :variable(variable) => Printed { text: names.name_of(variable), rank: tightest }
    :apply(operation, operands) =>
      print_operation(operation.notation, operands.map(each => print(each, syntax, edit names)))
    :negation(operand) =>
      print_prefix(syntax.target.not_operator, print(operand, syntax, edit names))
    :logic(connective, left, right) => {
      operator = match connective {
        :both => syntax.target.and_operator
        :either => syntax.target.or_operator
      }

      print_infix(operator, print(left, syntax, edit names), print(right, syntax, edit names))
    }
    :conditional(condition, then, otherwise) => {
      pattern = syntax.conditional else panic("a conditional is lifted if the target has none")

      // Languages disagree on how conditionals nest, so an inner one always gets parentheses.
      text = pattern.fill([
        print(condition, syntax, edit names).at_rank(loosest + 1),
        print(then, syntax, edit names).at_rank(loosest + 1),
        print(otherwise, syntax, edit names).at_rank(loosest + 1),
      ])

      Printed { text, rank: loosest }
    }
  }
}

fn print_operation(notation: Notation, take operands: List<Printed>) -> Printed {
  match notation {
    :call(rest_of_name) => {
      function = operands.remove(0).text + rest_of_name
      arguments = operands.map(operand => operand.text).join(", ")
      Printed { text: "{function}({arguments})", rank: tightest }
    }
    :prefix(operator) => print_prefix(operator, operands.remove(0))
    :infix(operator) => print_infix(operator, operands.remove(0), operands.remove(0))
  }
}

// An operand of the same precedence gets parentheses, or -(-x) would be read as a decrement.
fn print_prefix(operator: Operator, take operand: Printed) -> Printed {
  rank = Int(operator.precedence)
  space = if operator.symbol.bytes.any(words.is_word_byte) { " " } else { "" }
  Printed { text: "{operator.symbol}{space}{operand.at_rank(rank + 1)}", rank }
}

fn print_infix(operator: Operator, take left: Printed, take right: Printed) -> Printed {
  rank = Int(operator.precedence)
  var text = left.at_rank(if operator.grouping == :left { rank } else { rank + 1 })
  text.add(" {operator.symbol} ")
  text.add(right.at_rank(if operator.grouping == :right { rank } else { rank + 1 }))
  Printed { text, rank }
}

fn literal_rank(text: Str, syntax: Syntax) -> Int {
  if words.is_self_contained(text) {
    return if text.get(0) is some('0'..='9') { number_rank } else { tightest }
  }

  // A negative number is read as a prefix operator and its operand.
  magnitude = text.strip_prefix("-") else return loosest
  minus = syntax.target.prefix_operators.first_where(each => each.symbol == "-") else return loosest
  if words.is_self_contained(magnitude) { Int(minus.precedence) } else { loosest }
}
