// Prints a value, with only the parentheses that the target's precedence table calls for.

import ./code { Address, Notation, Operation, Value }
import ./names { Names }
import ./pattern { Pattern }
import ./spreads { check_spreads }
import ./syntax { Syntax }
import ./target { Operator, Target }
import ./text/javascript_grammar { loses_call_to_new, starts_like_a_statement }
import ./text/skeleton { Skeleton }
import ./text/spans { ends_in_comment }
import ./text/words

// A rank says how tightly printed text holds together. An operator's rank is its precedence, and
// these lie on either side of all of those.
const comma_rank = -2  // It would be read as two arguments.
const loosest = -1
const no_suffix_rank = 256  // A number can't be followed by a dot, nor a brace start a statement.
const tightest = 257
const in_parentheses = 258  // A place that needs this gets them around anything.

data Printed {
  text: Text,
  rank: Int,

  // Whether it's only an argument, such as a spread, which no language takes in parentheses.
  is_argument: Bool = false,

  // Whether a comment would swallow the rest of its line.
  ends_in_comment: Bool = false,
}

// Returns the text, in parentheses if its rank is below the one that its place needs.
fn Printed.at_rank(take self, needed: Int) -> Text {
  text = if @ends_in_comment { "{@text}\n" } else { take @text }
  if @rank >= needed { text } else { "({text})" }
}

// This is for a value that ends its statement, where a comment can stay open.
pub fn print_value(value: Value, syntax: Syntax, edit names: Names) -> Text {
  printed = print(value, syntax, edit names)
  if printed.rank >= loosest { take printed.text } else { printed.at_rank(loosest) }
}

// Python only allows the line break after a comment inside parentheses.
pub fn print_condition(value: Value, syntax: Syntax, edit names: Names) -> Text {
  printed = print(value, syntax, edit names)
  needed = if printed.ends_in_comment { in_parentheses } else { loosest }
  printed.at_rank(needed)
}

pub fn print_performed(value: Value, syntax: Syntax, edit names: Names, indentation: Str) -> Text {
  if value is :apply(Operation { notation, .. }, operands) and notation is :statement(pattern) {
    check_spreads(notation, operands, syntax.target)
    return fill_form(
      pattern,
      operands.map(each => print(each, syntax, edit names)),
      syntax.target,
      indentation,
    )
  }

  printed = print(value, syntax, edit names)
  if starts_like_a_statement(printed.text, syntax.target.dialect()) {
    printed.at_rank(in_parentheses)
  } else {
    take printed.text
  }
}

fn print(value: Value, syntax: Syntax, edit names: Names) -> Printed {
  claim if value.is_all_outside() { identical(names, old names) }

  match value {
    :literal(text) => print_literal(text, syntax)
    :boolean(is_true) => print_literal(
      if is_true { syntax.target.true_value } else { syntax.target.false_value },
      syntax,
    )
    :variable(variable) => Printed { text: names.name_of(variable), rank: tightest }
    :apply(Operation { notation: :address(address), .. }, _) => {
      Address { operator, variable } = address.value
      print_prefix(operator, Printed { text: names.name_of(variable), rank: tightest })
    }
    :apply(operation, operands) => {
      check_spreads(operation.notation, operands, syntax.target)
      print_operation(
        operation.notation,
        operands.map(each => print(each, syntax, edit names)),
        syntax,
      )
    }
    :negation(operand) =>
      print_prefix(syntax.target.not_operator, print(operand, syntax, edit names))
    :logic(connective, left, right) => {
      operator = match connective {
        :both => syntax.target.and_operator
        :either => syntax.target.or_operator
      }

      print_infix(operator, print(left, syntax, edit names), print(right, syntax, edit names))
    }
    :conditional(condition, then, otherwise) => {
      pattern = syntax.conditional else panic("a conditional is lifted if the target has none")

      // Languages disagree on how conditionals nest, so an inner one always gets parentheses.
      text = pattern.fill([
        print(condition, syntax, edit names).at_rank(loosest + 1),
        print(then, syntax, edit names).at_rank(loosest + 1),
        print(otherwise, syntax, edit names).at_rank(loosest + 1),
      ])

      Printed { text, rank: loosest }
    }
  }
}

fn print_operation(notation: Notation, take operands: List<Printed>, syntax: Syntax) -> Printed {
  match notation {
    :call(prefix, rest_of_name) => {
      var function = operands.remove(0).text + rest_of_name
      if prefix is some(text) { function.insert(0, text.value) }
      arguments = operands.map(operand => (copy operand).at_rank(loosest)).join(", ")

      // The name may have an operator in it, as in "await f", but a colon only leads to a member.
      rank = text_rank(function.replace(":", ".") + "()", syntax)
      Printed { text: "{function}({arguments})", rank }
    }
    :prefix(operator) => print_prefix(operator, operands.remove(0))
    :infix(operator) => print_infix(operator, operands.remove(0), operands.remove(0))
    :form(pattern) | :argument(pattern, _) | :partial_chain(pattern, _) => Printed {
      text: fill_form(pattern, operands, syntax.target),
      rank: text_rank(pattern.outline(), syntax),
      is_argument: notation is :argument(_, _),
      ends_in_comment: ends_in_comment(pattern.outline(), syntax.target.dialect()),
    }
    :address(_) => panic("`print` names an address's variable")
    :statement(_) => panic("a statement is never left inside an expression")
  }
}

fn fill_form(pattern: Pattern, operands: [Printed], target: Target, indentation: Str = "") -> Text {
  var fillings: List<Text> = List.filled(operands.size, "")
  for at, piece in pattern.pieces {
    :hole(position) = piece else continue
    operand = operands[position]
    needed = if operand.is_argument or pattern.is_delimited(at) {
      loosest
    } else if pattern.follows_word(at, "new")
        and loses_call_to_new(operand.text, target.dialect()) {
      in_parentheses
    } else {
      tightest
    }

    fillings[position] = (copy operand).at_rank(needed)
  }

  pattern.fill(fillings, indentation)
}

// An operand of the same precedence gets parentheses, or -(-x) would be read as a decrement.
fn print_prefix(operator: Operator, take operand: Printed) -> Printed {
  rank = Int(operator.precedence)
  space = if operator.symbol.bytes.any(words.is_word_byte) { " " } else { "" }
  Printed { text: "{operator.symbol}{space}{operand.at_rank(rank + 1)}", rank }
}

fn print_infix(operator: Operator, take left: Printed, take right: Printed) -> Printed {
  rank = Int(operator.precedence)
  var text = left.at_rank(if operator.grouping == :left { rank } else { rank + 1 })
  text.add(" {operator.symbol} ")
  text.add(right.at_rank(if operator.grouping == :right { rank } else { rank + 1 }))
  Printed { text, rank }
}

fn print_literal(text: Str, syntax: Syntax) -> Printed {
  Printed {
    text,
    rank: literal_rank(text, syntax),
    ends_in_comment: ends_in_comment(text, syntax.target.dialect()),
  }
}

// A negative number is read as a prefix operator and its operand.
fn literal_rank(text: Str, syntax: Syntax) -> Int {
  minus = syntax.target.prefix_operators.first_where(each => each.symbol == "-")
  is_negative = text.strip_prefix("-") is some(magnitude) and text_rank(magnitude, syntax) > loosest
  if is_negative and minus is some(operator) {
    Int(operator.precedence)
  } else {
    text_rank(text, syntax)
  }
}

// Ranks a piece of the target's own text.
fn text_rank(text: Str, syntax: Syntax) -> Int {
  skeleton = Skeleton(text, syntax.target.dialect())
  if skeleton.is_self_contained() and not skeleton.applies_keyword(syntax.target.keywords) {
    if text.get(0) is some('0'..='9' | '{') { no_suffix_rank } else { tightest }
  } else {
    if skeleton.text.has(',') { comma_rank } else { loosest }
  }
}
