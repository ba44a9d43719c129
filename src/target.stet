// The user's description of a target language.

import ./effect { Effect }

// Which side of an infix operator may hold another of the same precedence without parentheses.
pub type Grouping = left | right | neither

// An operator that always evaluates all of its operands.
pub data Operator {
  symbol: Text,

  // An operator with a higher precedence binds more tightly.
  precedence: u8,
  grouping: Grouping = :left,
  effect: Effect = :pure,
}

// Each pattern's default shows the holes that it can have. The defaults suit a language with
// braces.
pub data Target {
  infix_operators: List<Operator>,
  prefix_operators: List<Operator>,
  and_operator: Operator = Operator { symbol: "&&", precedence: 2 },
  or_operator: Operator = Operator { symbol: "||", precedence: 1 },
  not_operator: Operator = Operator { symbol: "!", precedence: 20 },

  // This is none if the target has no conditional expression.
  conditional: Text? = "$condition ? $then : $otherwise",
}

// Makes a row of a precedence table from symbols with spaces between them, such as "+ -".
pub fn operators(
  symbols: Str,
  precedence: u8,
  grouping: Grouping = :left,
  effect: Effect = :pure,
) -> List<Operator> {
  symbols.words().map(symbol => Operator { symbol, precedence, grouping, effect })
}
