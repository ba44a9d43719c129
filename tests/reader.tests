// A small target, and a reader that turns its code back into a tree for the model to run.
//
// The reader has block scope, and doesn't accept a statement inside an expression.

import hoist { DoWhile, Expr, Handler, HandlerStart, Operator, Target }
import scan { Scanner }
import hoist/targets { operators }
import ./support/model { variable_or_field }
import ./support/random_trees { kinds, store }

const word_letters = ascii_set_where(c => c is 'a'..='z' | '0'..='9' | '_' | '.')
const symbols: List<Text> = ["&&", "||", "+", "-", "&", "^", "<", "==", "%", "in"]

// All of its infix operators are level, so any that are nested have parentheses.
pub const small_target: Target = Target {
  infix_operators: operators("+ - & ^ < ==", 1, :neither)
    + operators("%", 1, :neither, :may_fail)
    + operators("in", 1, :neither, :reads),
  prefix_operators: operators("- &", 20) + operators("*", 20, effect: :reads),
  and_operator: Operator { symbol: "&&", precedence: 1, grouping: :neither },
  or_operator: Operator { symbol: "||", precedence: 1, grouping: :neither },
  unit: "0",
  true_value: "1",
  false_value: "0",
  assign: "@$name = $value;",
  declare: "let $name = 99;",
  endless_loop_start: `while (1) {`,
  do_while: DoWhile { start: `do {`, end: `} again if ($condition)` },
  throw_value: "throw $value;",
  handler_start: HandlerStart { named: `} catch as $name {`, unnamed: `} catch {` },
  kind_start: HandlerStart { named: `} catch $kind as $name {`, unnamed: `} catch $kind {` },
  cleanup_start: `} finally {`,
  saves_receivers: true,
}

pub fn read_code(text: Str) -> Expr {
  var input = scan.new(text + `}`)
  tree = read_block(edit input)
  input.expect_end()
  tree
}

fn read_block(edit input: Scanner) -> Expr {
  var items = List<Expr>()
  while not input.eat_token(`}`) { items.push(read_statement(edit input)) }
  :block(items)
}

fn read_body(edit input: Scanner) -> Expr { read_after(edit input, `{`, read_block) }

fn read_after(edit input: Scanner, token: Str, reader: fn(edit Scanner) -> Expr) -> Expr {
  if not input.eat_token(token) { panic("expected {token}") }
  reader(edit input)
}

fn read_statement(edit input: Scanner) -> Expr {
  if input.eat_token("if ") {
    (condition, then) = (read_operand(edit input), read_body(edit input))
    if not input.eat_token("else ") { return :when(condition, then) }
    otherwise = if input.eat_token(`{`) {
      read_block(edit input)
    } else {
      read_statement(edit input)
    }

    return :conditional(condition, then, otherwise)
  }

  if input.eat_token("while ") {
    return :while_loop(read_operand(edit input), read_body(edit input))
  }

  if input.eat_token("do ") {
    return :do_while(read_body(edit input), read_after(edit input, "again if", read_operand))
  }

  if input.eat_token("try ") { return read_attempt(edit input) }
  if input.eat_token("break;") { return :break_loop }
  if input.eat_token("continue;") { return :continue_loop }
  if input.eat_token("return;") { return :return_nothing }

  statement: Expr = if input.eat_token("return ") {
    :return_value(read_value(edit input))
  } else if input.eat_token("throw ") {
    :throw_value(read_value(edit input))
  } else if input.eat_token("let ") {
    :declare(read_word(edit input), read_after(edit input, "=", read_value))
  } else if input.eat_token("@") {
    :assign(read_word(edit input), read_after(edit input, "=", read_value))
  } else {
    match read_value(edit input) {
      :form(_, _, [index]) if input.eat_token("=") => store(read_value(edit input), index)
      :variable(name) if input.eat_token("=") => :assign(name, read_value(edit input))
      value => value
    }
  }

  if not input.eat_token(";") { panic("expected a semicolon") }
  statement
}

fn read_attempt(edit input: Scanner) -> Expr {
  body = read_body(edit input)
  var handlers = List<Handler>()
  while input.eat_token("catch ") {
    kind: Text? = kinds.first_where(each => input.eat_token(each))
    name: Text? = if input.eat_token("as ") { read_word(edit input) } else { none }
    handlers.push(Handler { kind, name, body: read_body(edit input) })
  }

  :attempt(body, handlers, if input.eat_token("finally ") { read_body(edit input) } else { none })
}

fn read_value(edit input: Scanner) -> Expr {
  left = read_operand(edit input)
  value: Expr = match symbols.first_where(symbol => input.eat_token(symbol)) {
    some("&&") => :both(left, read_operand(edit input))
    some("||") => :either(left, read_operand(edit input))
    some(symbol) => :infix(left, symbol, read_operand(edit input))
    none => left
  }

  if not input.eat_token("?") { return value }
  :conditional(value, read_value(edit input), read_after(edit input, ":", read_value))
}

fn read_operand(edit input: Scanner) -> Expr {
  if input.eat_token("!") { return :negation(read_operand(edit input)) }
  for symbol in ["-", "*", "&"] {
    if input.eat_token(symbol) { return :prefix(symbol, read_operand(edit input)) }
  }

  if input.eat_token("cells[") {
    return :form("cells[$1]", :reads, read_list(edit input, "]"))
  }

  if input.eat_token("cells") { return :literal("cells") }
  if input.eat_token("(") { return read_list(edit input)[0] }

  word = read_word(edit input)
  if input.eat_token("(") { return :call(word, :writes, read_list(edit input)) }
  if word.to_int() is none { variable_or_field(word) } else { :literal(word) }
}

fn read_list(edit input: Scanner, closer: Str = ")") -> List<Expr> {
  var items = List<Expr>()
  while not input.eat_token(closer) {
    items.push(read_value(edit input))
    _ = input.eat_token(",")
  }

  items
}

fn read_word(edit input: Scanner) -> Text {
  word = input.eat_word(word_letters)
  if word.is_empty() { panic("expected a word") }
  word
}
