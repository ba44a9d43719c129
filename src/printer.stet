// Prints statements as indented lines.

import ./code { Clause, Operation, Statement, Value, adds_no_variables }
import ./names { Names }
import ./pattern { Pattern }
import ./print_value { print_condition, print_performed, print_value }
import ./problem { Problem }
import ./syntax { Syntax }
import ./text/spans { spans_by_line }
import ./type_names { assignable }
import ./variable { Variable }

const lacked = "a tree is refused if it uses a feature that its target lacks"
const lacked_do_while = "a target with no do-while gets the ordinary loop"

pub type Printer {
  syntax: read Syntax,
  pub readonly names: Names,
  pub readonly text: Text = "",
  depth: Size,
}

pub fn Printer.new(syntax: Syntax, take names: Names, depth: Size) -> Printer {
  Printer { syntax, names, depth }
}

pub fn Printer.value(edit self, value: Value) -> Text { print_value(value, @syntax, edit @names) }

pub fn Printer.statements(edit self, statements: [Statement]) {
  claim if statements.is_empty() { @text == old @text }
  claim if adds_no_variables(statements) { identical(@names, old @names) }

  for statement in statements { @statement(statement) }
}

fn Printer.statement(edit self, statement: Statement) {
  claim if adds_no_variables([statement]) { identical(@names, old @names) }

  check_can_stand_alone(statement)
  syntax = @syntax
  target = syntax.target
  match statement {
    :declare(variable, initial) => @declaration(variable, initial)
    :assign(variable, value) => @fill(syntax.assign, [@value(value), @names.name_of(variable)])
    :perform(value) =>
      @fill(syntax.perform, [print_performed(value, syntax, edit @names, @indentation())])
    :branch(condition, then, otherwise) => {
      @line_testing(syntax.if_start, condition)
      @body(then)
      @otherwise(otherwise)
      if target.if_end is some(end) { @line(end) }
    }
    :repeat(condition, body) => {
      match condition {
        some(value) => @line_testing(syntax.while_start, value)
        none => @line(target.endless_loop_start)
      }

      @body(body)
      if target.loop_end is some(end) { @line(end) }
    }
    :do_while(body, :condition(value)) => {
      @line(target.do_while?.start else panic(lacked_do_while))
      @body(body)
      @line_testing(syntax.do_while_end else panic(lacked_do_while), value)
    }
    :do_while(body, :statements(test)) => {
      // This needs no `empty_body`, since the test is only left out after a jump.
      @line(target.endless_loop_start)
      @depth += 1
      @statements(body)
      @statements(test)
      @depth -= 1
      if target.loop_end is some(end) { @line(end) }
    }
    :return_with(some(value)) => @line_with(syntax.return_value, value)
    :return_with(none) => @line(target.return_nothing)
    :throw_value(value) => @line_with(syntax.throw_value else panic(lacked), value)
    :attempt(body, handlers, cleanup) => {
      @line(target.try_start)
      @body(body)
      for handler in handlers {
        @clause(handler.clause)
        @body(handler.body)
      }

      if cleanup is some(last) {
        @line(target.cleanup_start else panic(lacked))
        @body(last)
      }

      if target.try_end is some(end) { @line(end) }
    }
    :break_loop => @line(target.break_loop)
    :continue_loop => @line(target.continue_loop)
  }
}

// What only makes sense inside its call can't be put in a variable, or be a statement by itself.
fn check_can_stand_alone(statement: Statement) {
  (:declare(_, some(value)) | :assign(_, value) | :perform(value)) = statement else return
  :apply(Operation { notation, .. }, _) = value else return
  match notation {
    :argument(_, argument) => fail Problem.only_an_argument(argument.value.source)
    :partial_chain(_, name) => fail Problem.splits_optional_chain(name.value)
    else => {}
  }
}

fn Printer.otherwise(edit self, statements: [Statement]) {
  claim if adds_no_variables(statements) { identical(@names, old @names) }

  syntax = @syntax
  if statements is [:branch(condition, then, rest)] and syntax.else_if is some(else_if) {
    @line_testing(else_if, condition)
    @body(then)
    @otherwise(rest)
  } else if not statements.is_empty() {
    @line(syntax.target.else_start)
    @body(statements)
  }
}

fn Printer.clause(edit self, clause: Clause) {
  syntax = @syntax
  match (clause.kind, clause.error.map(error => @names.name_of(error))) {
    (some(kind), some(name)) => @fill(syntax.named_kind else panic(lacked), [kind, name])
    (some(kind), none) => @fill(syntax.unnamed_kind else panic(lacked), [kind])
    (none, some(name)) => @fill(syntax.named_handler else panic(lacked), [name])
    (none, none) => @line(syntax.target.handler_start?.unnamed else panic(lacked))
  }
}

fn Printer.body(edit self, statements: [Statement]) {
  claim if adds_no_variables(statements) { identical(@names, old @names) }

  start = @text.size
  @depth += 1
  @statements(statements)
  if @text.size == start and @syntax.target.empty_body is some(filler) { @line(filler) }
  @depth -= 1
}

fn Printer.declaration(edit self, variable: Variable, initial: Value?) {
  syntax = @syntax
  var fillings: List<Text> = [@names.name_of(variable)]
  if initial is some(value) { fillings.insert(0, @value(value)) }
  pattern = if initial is not none { syntax.define } else { syntax.declare else return }

  type_name = if initial is none {
    assignable(variable.type_name, syntax.target)
  } else {
    variable.type_name
  }

  is_type_missing = type_name is none and pattern.pieces.has(:hole(fillings.size))
  fillings.push(type_name else "?")
  if is_type_missing { fail Problem.missing_type(pattern.fill(fillings)) }
  @fill(pattern, fillings)
}

fn Printer.line_with(edit self, pattern: Pattern, value: Value) { @fill(pattern, [@value(value)]) }

fn Printer.line_testing(edit self, pattern: Pattern, condition: Value) {
  @fill(pattern, [print_condition(condition, @syntax, edit @names)])
}

fn Printer.fill(edit self, pattern: Pattern, fillings: [Text]) {
  indentation = @indentation()
  @text.add("{indentation}{pattern.fill(fillings, indentation)}\n")
}

// Prints one of the target's texts that has no holes.
fn Printer.line(edit self, text: Str) {
  indentation = @indentation()
  @text.add(indentation)
  for span in spans_by_line(text, @syntax.target.dialect()) {
    @text.add(span.text)
    if span.kind == :line_break { @text.add(indentation) }
  }

  @text.add("\n")
}

fn Printer.indentation(self) -> Text { @syntax.target.indent.repeat(@depth) }
