// Descriptions of some common languages, to use as they are or to start from.
//
// Their infix and prefix operators are marked as they behave on numbers, strings and booleans, and
// Python's also as they do on its lists, sets and dictionaries.

pub module

import ./hoist { Comment, DoWhile, Effect, Grouping, HandlerStart, Operator, ReadsObjects, Target }

// Makes a row of a precedence table from symbols with spaces between them, such as "+ -".
pub fn operators(
  symbols: Str,
  precedence: u8,
  grouping: Grouping = :left,
  effect: Effect = :pure,
  reads_objects: ReadsObjects = :no,
) -> List<Operator> {
  symbols.words().map(symbol => Operator { symbol, precedence, grouping, effect, reads_objects })
}

fn word_list(text: Str) -> List<Text> { text.words().map(word => copy word) }

const c_comments: List<Comment> = [Comment { start: "//" }, Comment { start: "/*", end: "*/" }]

pub const javascript: Target = Target {
  infix_operators: [
    operators("|", 3),
    operators("^", 4),
    operators("&", 5),
    operators("== != === !==", 6, :neither),
    operators("< <= > >=", 7, :neither),
    operators("<< >> >>>", 8),
    operators("+ -", 9),
    operators("* / %", 10),

    // This is level with the prefix operators, since -a ** b is a syntax error.
    operators("**", 20, :right),
  ].flat_map(row => row),
  prefix_operators: operators("+ - ~ typeof", 20),
  spread_prefix: "...",
  unit: "undefined",
  do_while: DoWhile { start: `do {`, end: `} while ($condition);` },
  throw_value: "throw $value;",
  handler_start: HandlerStart { named: `} catch ($name) {`, unnamed: `} catch {` },
  cleanup_start: `} finally {`,
  indent: "  ",
  saves_receivers: true,
  comments: c_comments,
  has_regular_expressions: true,
  has_templates: true,
  keywords: word_list("""
    Infinity NaN arguments await break case catch class const continue debugger default delete do
    else enum eval export extends false finally for function if implements import in instanceof
    interface let new null package private protected public return static super switch this throw
    true try typeof undefined var void while with yield
    """),
}

pub const python: Target = Target {
  infix_operators: [
    // Comparisons would chain without parentheses.
    operators("== != < <= > >=", 4, :neither, reads_objects: :unless_with_number),
    operators("is", 4, :neither),
    operators("in", 4, :neither, :reads),
    operators("|", 5, reads_objects: :unless_with_number),
    operators("^", 6, reads_objects: :unless_with_number),
    operators("&", 7, reads_objects: :unless_with_number),
    operators("<< >>", 8, :left, :may_fail),
    operators("+ -", 9, reads_objects: :unless_with_number),
    operators("*", 10, reads_objects: :yes),  // xs * 2 reads a list.
    operators("/ // %", 10, :left, :may_fail),
    operators("**", 20, :right, :may_fail),
  ].flat_map(row => row),
  prefix_operators: operators("+ - ~", 20),
  spread_prefix: "*",
  has_keyword_arguments: true,

  // A list is true only while it has items.
  or_operator: Operator { symbol: "or", precedence: 1, effect: :reads },
  and_operator: Operator { symbol: "and", precedence: 2, effect: :reads },
  not_operator: Operator { symbol: "not", precedence: 3, effect: :reads },
  conditional: "$then if $condition else $otherwise",
  unit: "None",
  true_value: "True",
  false_value: "False",
  define: "$name = $value",
  declare: none,
  assign: "$name = $value",
  perform: "$value",
  return_value: "return $value",
  return_nothing: "return",
  break_loop: "break",
  continue_loop: "continue",
  if_start: "if $condition:",
  else_if: "elif $condition:",
  else_start: "else:",
  if_end: none,
  while_start: "while $condition:",
  endless_loop_start: "while True:",
  loop_end: none,
  throw_value: "raise $value",
  try_start: "try:",
  try_end: none,
  handler_start: HandlerStart { named: "except Exception as $name:", unnamed: "except Exception:" },
  kind_start: HandlerStart { named: "except $kind as $name:", unnamed: "except $kind:" },
  cleanup_start: "finally:",
  empty_body: "pass",
  saves_receivers: true,
  comments: [Comment { start: "#" }],
  keywords: word_list("""
    False None True and as assert async await break class continue def del elif else except finally
    for from global if import in is lambda nonlocal not or pass raise return try while with yield
    __debug__
    """),
}

// Whatever may need a variable has to be `typed`, unless you set `default_type`.
pub const c: Target = Target {
  infix_operators: [
    operators("|", 3),
    operators("^", 4),
    operators("&", 5),
    operators("== !=", 6, :neither),
    operators("< <= > >=", 7, :neither),
    operators("<< >>", 8),
    operators("+ -", 9),
    operators("*", 10),
    operators("/ %", 10, :left, :may_fail),
  ].flat_map(row => row),
  prefix_operators: operators("+ - ~ &", 20) + operators("*", 20, :left, :may_fail),
  address_operator: "&",
  unit: "0",
  true_value: "1",
  false_value: "0",
  define: "$type $name = $value;",
  declare: "$type $name;",
  endless_loop_start: `for (;;) {`,
  do_while: DoWhile { start: `do {`, end: `} while ($condition);` },
  boolean_type: "_Bool",
  read_only_qualifier: "const",
  evaluates_in_order: false,
  comments: c_comments,
  keywords: word_list("""
    NULL alignas alignof asm auto bool break case char const constexpr continue default do double
    else enum errno extern false float for goto if inline int long nullptr register restrict return
    short signed sizeof static static_assert struct switch thread_local true typedef typeof union
    unsigned void volatile while typeof_unqual linux unix _Alignas _Alignof _Atomic _BitInt _Bool
    _Complex _Decimal128 _Decimal32 _Decimal64 _Generic _Imaginary _Noreturn _Pragma _Static_assert
    _Thread_local __func__
    """),
}
