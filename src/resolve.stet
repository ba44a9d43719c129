// Checks the user's tree, and works out what each of its names and operators means.

import ./call_name { CallName, Parts }
import ./code { Address, Argument, Clause, Handler, Notation, Operation }
import ./effect { Effect }
import ./expr as given { Expr, has_no_statements }
import ./names { Names }
import ./options { Options }
import ./pattern { Pattern, parse }
import ./problem { Feature, Problem }
import ./scope { Scope }
import ./target { Operator, Target }
import ./target_texts { do_while_texts, own_texts, throw_and_try_texts }
import ./term {
  Shape, Start, Term, are_items, are_operands, is_handler, is_part, is_plain, is_plain_shape,
  is_well_formed,
}
import ./text/arguments { argument_kind }
import ./text/dialect { Dialect }
import ./text/mentions { names_in, variables_in }
import ./text/spans { without_comments }
import ./text/words
import ./variable { Catcher, Identity, Variable }

pub data Resolved { term: Term, names: Names }

pub fn resolve(tree: Expr, target: Target, options: Options) -> Resolved {
  claim if succeeds {
    result.names.given.is_empty() and result.term.start.scope.declared.is_empty()
  }

  claim if succeeds and has_no_statements(tree, target.conditional is not none) {
    is_plain(result.term, target.conditional is not none)
  }

  check_name(options.temporary_prefix)
  var resolver = Resolver(target, options, named_locals: Set())
  var term = resolver.term(tree)

  // Only now is it known which locals the text names, and their earlier uses have to know too.
  if not resolver.named_locals.is_empty() {
    resolver = Resolver(target, options, copy resolver.named_locals)
    term = resolver.term(tree)
  }

  for text in own_texts(target) { resolver.note_outside_text(text) }
  if resolver.has_throw_or_try {
    for text in throw_and_try_texts(target) { resolver.note_outside_text(text) }
  }

  if resolver.has_do_while {
    for text in do_while_texts(target) { resolver.note_outside_text(text) }
  }

  Resolved { term, names: Names(take resolver.outside_names, take resolver.mentioned_names) }
}

type Resolver {
  target: read Target,
  dialect: Dialect,
  locals: Set<Text>,

  // The locals that the tree's own text names, as in the form "rows[i]". It can read or change them
  // as a call can a global, so they count as shared.
  named_locals: Set<Text>,
  outside_names: Set<Text>,
  mentioned_names: Set<Text> = Set(),
  has_throw_or_try: Bool = false,
  has_do_while: Bool = false,

  // The variables that are in scope under each name, with the innermost last.
  in_scope: Map<Text, List<Variable>> = Map(),
  last_id: Int = 0,
  catcher: Catcher = none,

  // The last id that had been given out when each variable was last assigned to.
  assigned_at: Map<Identity, Int> = Map(),
  scope: ProofOnly<Scope> = proof_only(Scope {}),
}
  claim @scope.is_declared_by(@last_id) and @scope.catcher == @catcher
  claim every _, variables in @in_scope {
    every variable in variables { @scope.has(variable.identity()) }
  }

fn Resolver.new(target: Target, options: Options, take named_locals: Set<Text>) -> Resolver {
  Resolver {
    target,
    dialect: target.dialect(),
    locals: Set.of(options.locals),
    named_locals,
    outside_names: Set.of(options.locals + options.reserved + target.keywords),
  }
}

spec fn Resolver.here(self) -> Start { Start { scope: @scope, last_id: @last_id } }

spec fn named(in_scope: Map<Text, List<Variable>>, name: Text) -> [Variable] {
  in_scope.get(name) else []
}

// Whether every declaration since then has gone out of scope again.
spec fn Resolver.is_level_with(self, earlier: Resolver) -> Bool {
  @scope == earlier.scope
    and @last_id >= earlier.last_id
    and every name: Text { named(@in_scope, name) == named(earlier.in_scope, name) }
}

// Whether the shape is all that has been resolved since then, and is ready for the next id.
spec fn Resolver.has_made(self, shape: Shape, earlier: Resolver) -> Bool {
  @is_level_with(earlier)
    and is_well_formed(shape, earlier.here(), @last_id + 1)
    and shape is not :declare(_, _)
}

fn Resolver.new_id(edit self) -> Int {
  @last_id += 1
  @last_id
}

// allow(may-not-terminate): every cycle of calls moves to a part of the tree, or an empty block.
fn Resolver.term(edit self, expr: Expr, type_name: Text? = none) -> Term {
  claim if succeeds {
    @is_level_with(old self) and is_part(result, (old self).here(), @last_id + 1)
  }

  claim every has_conditional: Bool {
    if succeeds and has_no_statements(expr, has_conditional) { is_plain(result, has_conditional) }
  }

  if expr is :typed(given_type, inner) {
    @note_outside_text(given_type)

    // The inner expression may be `typed` too, but a variable that holds this one has this type.
    return @term(inner, given_type).with_type(given_type)
  }

  spec start = @here()
  shape = @shape(expr, type_name)
  Term(@new_id(), shape, proof_only(start), @catcher, @target, type_name)
}

fn Resolver.terms(edit self, exprs: [Expr]) -> List<Term> {
  claim if succeeds {
    @is_level_with(old self) and are_operands(result, (old self).here(), @last_id + 1)
  }

  claim every has_conditional: Bool {
    if succeeds and every expr in exprs { has_no_statements(expr, has_conditional) } {
      every term in result { is_plain(term, has_conditional) }
    }
  }

  exprs.map(expr => @term(expr))
}

// The type is passed on to the parts that supply the value.
fn Resolver.shape(edit self, expr: Expr, type_name: Text?) -> Shape {
  claim if succeeds { @has_made(result, old self) }
  claim every has_conditional: Bool {
    if succeeds and has_no_statements(expr, has_conditional) {
      is_plain_shape(result, has_conditional)
    }
  }

  spec here = @here()
  match expr {
    :literal(text) => {
      @note_outside_text(text)
      :literal(text)
    }
    :variable(name) => :variable(@variable(name))
    :call(function, effect, arguments) => @call(function, effect, arguments)
    :prefix(symbol, operand) => @prefix(symbol, operand)
    :infix(left, symbol, right) => {
      operator = find_operator(@target.infix_operators, symbol)
      (first, second) = (@term(left), @term(right))
      effect = operator.infix_effect(has_number: is_number(first) or is_number(second))
      :apply(Operation { notation: :infix(operator), effect }, [first, second])
    }
    :negation(operand) => :negation(@term(operand))
    :form(source, effect, operands) =>
      @form(@form_notation(source, operands.size), effect, operands)
    :statement(source, operands) => {
      notation = Notation.statement(@pattern(source, operands.size))
      @without_value(@form(notation, :writes, operands), proof_only(here))
    }
    :both(left, right) => :logic(:both, @term(left), @term(right))
    :either(left, right) => :logic(:either, @term(left), @term(right))
    :conditional(condition, then, otherwise) =>
      :conditional(@term(condition), @term(then, type_name), @term(otherwise, type_name))
    :when(condition, body) => @without_value(
      :conditional(@term(condition), @term(body), @term(:block([]))),
      proof_only(here),
    )
    :block(items) => @block(items, type_name)

    // Nothing could use this variable, so a later use of its name would find the wrong one.
    :declare(name, _) | :declare_shared(name, _) => fail Problem.declared_outside_block(name)
    :assign(name, source) => {
      (variable, value) = (@variable(name), @term(source))
      @assigned_at[variable.identity()] = value.id
      :assign(variable, value)
    }
    :while_loop(condition, body) => :while_loop(@term(condition), @term(body))
    :do_while(body, condition) => {
      @has_do_while = true
      :do_while(@term(body), @term(condition))
    }
    :break_loop => :break_loop
    :continue_loop => :continue_loop
    :return_value(source) => :return_value(@term(source))
    :return_nothing => :return_nothing
    :throw_value(source) => {
      @note_throw_or_try(:throwing)
      :throw_value(@term(source))
    }
    :attempt(body, handlers, cleanup) => @attempt(body, handlers, cleanup, type_name)
    :typed(_, _) => panic("`term` takes the types off")
  }
}

fn Resolver.call(edit self, function: Str, effect: Effect, arguments: [Expr]) -> Shape {
  claim if succeeds { @has_made(result, old self) }
  claim every has_conditional: Bool {
    if succeeds and every argument in arguments { has_no_statements(argument, has_conditional) } {
      is_plain_shape(result, has_conditional)
    }
  }

  spec here = @here()
  name = CallName(function, @target)
  Callee { operation, start, variable } = @callee(name, effect)
  name_id = @new_id()
  operands = [Term(name_id, start, proof_only(here), @catcher, @target)] + @terms(arguments)
  name.check_assignments(variable, each => @is_assigned_since(name_id, each))
  :apply(operation, operands)
}

// What a call's name stands for: the call itself, its first operand, and the variable in that.
data Callee { operation: Operation, start: Shape, variable: Variable? }

fn Resolver.callee(edit self, name: CallName, effect: Effect) -> Callee {
  claim if succeeds { @has_made(result.start, old self) }
  claim every has_conditional: Bool {
    if succeeds { is_plain_shape(result.start, has_conditional) }
  }

  claim if succeeds { result.operation.notation is :call(_, _) }

  parts = name.parts else {
    @note_code(name.text)
    operation = Operation { notation: :call(none, ""), effect }
    return Callee { operation, start: :literal(name.text), variable: none }
  }

  Parts { prefix, rest, .. } = parts
  @note_code(name.text[prefix.size + parts.variable.size..])
  variable = @variable(parts.variable)
  if not prefix.is_empty() {
    @note_code(if variable.origin == :outside { name.text } else { prefix })
  }

  exposure = parts.exposure(variable, is_named_local: @named_locals.has(variable.name))
  operand = Variable { ..variable, is_shared: exposure == :variable }
  notation = Notation.call(if prefix.is_empty() { none } else { Box.of(copy prefix) }, rest)
  Callee {
    operation: Operation { notation, effect, reads_shared: exposure == :object },
    start: if parts.role == :receiver { @receiver(operand, parts) } else { :variable(operand) },
    variable,
  }
}

fn Resolver.receiver(edit self, variable: Variable, parts: Parts) -> Shape {
  proved require @scope.has(variable.identity())
  claim @has_made(result, old self)
  claim every has_conditional: Bool { is_plain_shape(result, has_conditional) }

  is_keyword = variable.origin == :outside and @target.keywords.has(variable.name)
  start: Shape = if is_keyword { :literal(variable.name) } else { :variable(variable) }
  if parts.path.is_empty() { return start }

  pattern = Pattern { pieces: [:hole(0), :text(parts.path)] }
  notation: Notation = if parts.splits_optional_chain(@dialect) {
    :partial_chain(pattern, Box.of(parts.variable + parts.path + parts.rest))
  } else {
    :form(pattern)
  }

  spec here = @here()
  :apply(Operation { notation, effect: :reads }, [
    Term(@new_id(), start, proof_only(here), @catcher, @target),
  ])
}

fn Resolver.prefix(edit self, symbol: Str, operand: Expr) -> Shape {
  claim if succeeds { @has_made(result, old self) }
  claim every has_conditional: Bool {
    if succeeds and has_no_statements(operand, has_conditional) {
      is_plain_shape(result, has_conditional)
    }
  }

  operator = find_operator(@target.prefix_operators, symbol)
  if @target.address_operator == symbol and @lone_variable(operand) is some(variable) {
    notation = Notation.address(Box.of(Address { operator, variable }))
    return :apply(Operation { notation, effect: operator.effect }, [])
  }

  :apply(Operation { notation: :prefix(operator), effect: operator.effect }, [@term(operand)])
}

fn Resolver.pattern(edit self, source: Str, operand_count: Size) -> Pattern {
  pattern = parse(source, @target, List.filled_by(operand_count, at => "{at + 1}"))
  @note_code(pattern.outline())
  pattern
}

fn Resolver.form_notation(edit self, source: Str, operand_count: Size) -> Notation {
  pattern = @pattern(source, operand_count)
  kind = argument_kind(source, @dialect) else return :form(pattern)
  :argument(pattern, Box.of(Argument { kind, source }))
}

fn Resolver.form(edit self, take notation: Notation, effect: Effect, operands: [Expr]) -> Shape {
  proved require notation is not :address(_)
  claim if succeeds { @has_made(result, old self) }
  claim every has_conditional: Bool {
    if succeeds and every operand in operands { has_no_statements(operand, has_conditional) } {
      is_plain_shape(result, has_conditional)
    }
  }

  :apply(Operation { notation, effect }, @terms(operands))
}

fn Resolver.without_value(edit self, take shape: Shape, start: ProofOnly<Start>) -> Shape {
  proved require is_well_formed(shape, start, @last_id + 1), start.scope == @scope

  :block([Term(@new_id(), shape, start, @catcher, @target), @term(:block([]))])
}

fn Resolver.block(edit self, items: [Expr], type_name: Text?) -> Shape {
  claim if succeeds { @has_made(result, old self) }

  var terms = List<Term>()
  for at, item in items {
    invariant are_items(terms, (old self).here(), @last_id + 1), @last_id >= old @last_id
    invariant @scope == if terms.last() is some(last) { last.scope_after() } else { old @scope }
    invariant has_added(@in_scope, old @in_scope, terms)

    terms.push(match item {
      :declare(name, source) => @declaration(name, source, is_shared: false)
      :declare_shared(name, source) => @declaration(name, source, is_shared: true)
      else => @term(item, if at == items.size - 1 { type_name } else { none })
    })
  }

  for at, term in terms {
    invariant has_added(@in_scope, old @in_scope, terms[at..])

    if term.shape is :declare(variable, _) { _ = @in_scope.get_or_insert(variable.name, []).pop() }
  }

  @scope = proof_only(old @scope)
  :block(terms)
}

// Whether each name has the variables that it had, and one more for each term that declares it.
spec fn has_added(
  now: Map<Text, List<Variable>>,
  before: Map<Text, List<Variable>>,
  terms: [Term],
) -> Bool {
  every name: Text {
    added = terms.count(term => term.shape is :declare(variable, _) and variable.name == name)
    named(before, name).is_prefix_of(named(now, name))
      and named(now, name).size == named(before, name).size + added
  }
}

fn Resolver.declaration(edit self, name: Str, source: Expr, is_shared: Bool) -> Term {
  check_name(name)

  // The variable isn't in scope in its own initial value.
  spec start = @here()
  initial = @term(source)
  variable = @new_variable(name, initial.type_name, is_shared)
  Term(@last_id, :declare(variable, initial), proof_only(start), @catcher, @target)
}

// Gives the variable the next id, and brings it into scope.
fn Resolver.new_variable(edit self, name: Str, type_name: Text?, is_shared: Bool) -> Variable {
  variable = Variable { name, origin: :declared(@new_id()), type_name, is_shared }
  @mentioned_names.add(name)
  @in_scope.get_or_insert(name, []).push(variable)
  @scope = proof_only(@scope.adding(variable.identity()))
  variable
}

fn Resolver.attempt(
  edit self,
  body: Expr,
  handlers: [given.Handler],
  cleanup: Expr?,
  type_name: Text?,
) -> Shape {
  claim if succeeds { @has_made(result, old self) }

  if handlers.is_empty() and cleanup is none { fail Problem.bare_try }
  if handlers.find_where(handler => handler.kind is none) is some(at) and at < handlers.size - 1 {
    fail Problem.catch_all_not_last
  }

  if cleanup is not none { @note_throw_or_try(:cleanup) }
  outer = @catcher
  @set_catcher(@last_id)
  tried = @term(body, type_name)

  // A throw from a handler goes outward, but the cleanup runs first.
  if cleanup is none { @set_catcher(outer) }
  handled = @handlers(handlers, type_name)
  @set_catcher(outer)
  :attempt(tried, handled, cleanup.map(last => @term(last)))
}

fn Resolver.set_catcher(edit self, catcher: Catcher) {
  proved require if catcher is some(id) { id <= @last_id } else { true }

  @catcher = catcher
  @scope = proof_only(Scope { ..@scope, catcher })
}

fn Resolver.handlers(
  edit self,
  handlers: [given.Handler],
  type_name: Text?,
) -> List<Handler<Term>> {
  claim if succeeds {
    @is_level_with(old self)
      and every handler in result { is_handler(handler, (old self).here(), @last_id + 1) }
  }

  handlers.map(handler => @handler(handler, type_name))
}

fn Resolver.handler(edit self, handler: given.Handler, type_name: Text?) -> Handler<Term> {
  claim if succeeds {
    @is_level_with(old self) and is_handler(result, (old self).here(), @last_id + 1)
  }

  @note_throw_or_try(:handlers)
  if handler.kind is some(kind) {
    @note_throw_or_try(:kinds)
    if without_comments(kind, @dialect).is_blank() { fail Problem.blank_kind }
    @note_outside_text(kind)
  }

  name = handler.name else return Handler {
    clause: Clause { kind: handler.kind, error: none },
    body: @term(handler.body, type_name),
  }

  check_name(name)
  error = @new_variable(name, @target.default_type, is_shared: false)
  body = @term(handler.body, type_name)
  _ = @in_scope.get_or_insert(name, []).pop()
  @scope = proof_only(old @scope)
  Handler { clause: Clause { kind: handler.kind, error }, body }
}

fn Resolver.is_assigned_since(self, id: Int, variable: Identity) -> Bool {
  @assigned_at.get(variable) is some(later) and later > id
}

fn Resolver.variable(edit self, name: Str) -> Variable {
  if @in_scope.get(name) is some([.., innermost]) { return innermost }
  check_name(name)
  @outside_names.add(name)
  Variable { name, origin: :outside, is_shared: not @locals.has(name) or @named_locals.has(name) }
}

// Returns the variable that the expression is, if it's no more than that and its types.
fn Resolver.lone_variable(edit self, expr: Expr) -> Variable? {
  claim @is_level_with(old self)
  claim if succeeds and result is some(variable) { @scope.has(variable.identity()) }

  match expr {
    :variable(name) => @variable(name)
    :typed(type_name, inner) => {
      @note_outside_text(type_name)
      @lone_variable(inner)
    }
    else => none
  }
}

// Every feature is a throw, or a part of a try.
fn Resolver.note_throw_or_try(edit self, feature: Feature) {
  if not @target.has(feature) { fail Problem.target_lacks(feature) }
  @has_throw_or_try = true
}

// Keeps the emitted code from hiding anything that a piece of the target's own text refers to. The
// names that are made up avoid even a field or a word in a plain string, since that costs nothing.
fn Resolver.note_outside_text(edit self, text: Str) {
  @outside_names.extend(names_in(text, @dialect))
  @mentioned_names.extend(words.all_words_in(text))
}

// The same, for text that runs, and so may read or change what it names.
fn Resolver.note_code(edit self, text: Str) {
  @note_outside_text(text)
  @named_locals.extend(variables_in(text, @dialect).filter(name => @locals.has(name)))
}

// An operator that isn't in the table can't be guessed at, since it might short-circuit or assign.
fn find_operator(operators: [Operator], symbol: Str) -> Operator {
  operators.first_where(each => each.symbol == symbol) else fail Problem.unknown_operator(symbol)
}

fn is_number(term: Term) -> Bool { term.shape is :literal(text) and words.is_number(text) }

// A variable such as "point.x" would hide that it depends on "point".
fn check_name(name: Str) {
  if not words.is_name(name) { fail Problem.not_a_name(name) }
}
