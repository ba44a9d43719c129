# Notes

## What must always hold
1. Side effects happen in the order that I wrote them, and the same number of times. Whichever call throws, they and the variables that can still be seen are just as my tree has them.
2. Work inside an untaken branch, a short-circuited operand or the code after a jump never runs.
3. Within the limits that README.md gives, the emitted code computes what my tree does, even if a later operand changes what an earlier one read, or else the tree is refused.
4. A loop's condition, with all of its setup, runs and comes out true before every pass, and a `continue_loop` in the body or the condition starts it again. The exception is a do-while's first pass, which starts before any of the condition runs.
5. An expression with no embedded statements gains no temporaries, and an operand is saved only if what runs ahead of it could disturb it. The exception is a target that leaves the order of operands open, as C does with `evaluates_in_order: false`. There the order of side effects wins, so a temporary goes wherever two operands could disturb each other, as in `f(a(), b())`.
6. A name that the package introduces never collides with one of mine, or with another that it introduced.
7. A method never runs on a copy of my object. In Python and JavaScript, it runs on the object that its receiver was before the arguments ran.
8. A handler catches just what its try's body throws. No work that can throw moves into a try or out of one.
9. Once a try is entered, its cleanup runs exactly once on the way out, after the body and any handler.
10. A do-while's body is printed only once.
11. What a comment says never changes what the code does.

## Other rules
Neither SPEC.md nor README.md gives these.

### Branches and jumps
- A conditional is an embedded statement only if the target has no conditional expression, or if something inside it is a statement.
- If one branch of a conditional always jumps and its value is needed, that branch becomes a guard and the other follows it.
- A `break_loop` or a `continue_loop` outside every loop of the tree is emitted as it is, for a loop in the surrounding code.
- Code after a jump is left out, and so is an unused value that's only `pure` or `reads`. A declaration that's never used is kept.
- A call that may fail or has side effects is never put off past a loop, since the loop might not end. Nor is it put off past a throw, even one that's caught.

### Do-whiles
- A do-while that's made from the ordinary loop gets a flag only if a `continue` of its own is printed. One in an inner loop, or in code that's left out, doesn't count.
- If a do-while's body always jumps, and never by `continue`, its test is left out of the ordinary loop. Like any loop, it doesn't count as a jump, so what follows it is kept.

### Throws and tries
- A variable outlives a throw if it's in scope at the nearest try whose handlers or cleanup that throw reaches, whether or not they use it. A throw from a handler reaches its own try only if that has a cleanup.
- Like a return, a throw goes straight into each branch of a conditional that's lifted. It never goes into a try.
- A declaration gets a try's value straight from each part even if there's a cleanup, since the cleanup can't see it.
- A handler's error is like a `declare`: no call can read or change it.
- A handler with a kind needs a target that has both handlers and kinds. What a target lacks is refused even in code that's left out.

### A call's name
- A name's variable is its first word after any number of `await` and `new`, on every target, as in `await new Row`.
- A call is refused, on every target, if its arguments `assign` to an outside variable that's in brackets or after any other operator in its name, as in `handlers[i].run` or `yield db.write`.
- On a target that saves receivers, a method may also be written `?.run`, `.run?.` or `.#run`. A name in which an operator applies to the whole call, such as `a+b.run` or `await(a).run`, has no receiver. `a?.b.run` is refused if its receiver has to be saved, since `t1.run` would throw where `a` is null, but `a?.b?.run` is accepted.
- On any other target, a call is a method if its variable is followed by `.`, `:` or `->`, with only indexes, `?` and `!` between. The variable in `fn`, `handlers[0]` or `get().run` holds a function, and is saved like any operand.

### Operands
- A local that's named in a form's or a statement's pattern, or after the first word of a call's name, is treated as a global throughout the tree. A word in a comment names no local.
- A variable's address is never saved. A larger operand that has it inside, such as `*&x` or `load(&x)`, is saved ahead of an assignment to that variable.
- A number that keeps one of Python's operators pure is one `literal`, which may have a sign or be `typed`. A `prefix` minus or a block around it makes it an ordinary operand.
- A form that's only an argument is refused in my own `declare` or `assign`, as it is in a temporary. Spaces at the start of its pattern or before its `=` make no difference, and a hole may stand for its name. A `statement` never counts as one.

### Names
- A name is made of letters, digits, `_`, `$` and characters outside ASCII, and doesn't start with a digit. Names are compared byte by byte, although Python takes some lookalikes outside ASCII for one name, such as the micro sign and the Greek mu.
- Every declaration in one piece of code has its own name, even in blocks that don't overlap. The first to be printed keeps the name, and the others get `_2`, `_3` and so on.
- A declaration is also renamed if its name is a word in a comment, in a string that may interpolate (one with `{`, `$` or `\(` in it) or in the target's lines. The lines for a throw or a try, such as Python's `except Exception:`, only count in a tree that has a throw or a try. Those for a do-while, with `true_value` and `false_value`, only count in a tree that has a do-while.
- Temporaries are numbered from 1 in the order that they're printed, and skip any word that's in the tree's text.

### Types
- `typed` goes on a declaration's value. Around the declaration itself it's refused, as that's then not an item of a block. If one `typed` is directly around another, a variable that holds the value gets the outer type.
- A branch that isn't `typed` counts as having the default type, and one that's a conditional of mixed types has none. So `double` beside an untyped branch is refused, however deeply it's nested. On a target with a `default_type` and no `boolean_type`, the same goes for the operands of "and" and "or".
- A handler's error has the default type, whatever the handler's kind is. A do-while's flag has the target's `boolean_type`, or else the default type, however the loop is `typed`.

### Printing
- A comparison is negated with "not", and never turned around, since that would be wrong for a NaN.
- On a target whose `keywords` have `new`, an operand right after that word in a pattern gets parentheses if it has a call outside its own brackets.
- An expression that's a statement by itself gets parentheses around all of it if it starts with a brace, or with `function`, `async function` or `class` on a target that has that keyword.
- Each line of a `statement` or of a target's pattern is indented, unless it starts inside quotes or brackets. A literal's lines never are, so that's the place for a heredoc.
- A `$` in a pattern's comment starts a hole, unless it's doubled.
