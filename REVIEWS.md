# Reviews

## 2027-01-08, at 591d477
Braces stand for a block, calls are `:writes`, and a slash between pieces of code separates lines. The Python and C below were run. There was no JavaScript engine to use, so what its output does is read from the language's grammar.

### What I tried
- A caller of my own, with its own model and random trees, which have loops, do-whiles, jumps in any position and names that collide. 30,000 with throws and tries ran in Python, and 10,000 without them in C. All agreed with the model.
- Trees 100,000 wide in nine shapes, and up to 19,000 deep in fifteen. None panicked, and the times fit README.md. The slowest was a sum of 19,000 terms that each have a statement, which I stopped after 15 s.
- About 50 trees by hand, with ordinary text in call names, forms and statements. All of the bugs came from these.

### Bugs, worst first
**1. An `assign` in the arguments changes which object or function is called, if the name starts with `await` or `new`.**
- Input: in Python, a call named `await db.write` with the argument `{ db = other; x }`, where that's an `assign`. It makes no difference whether `db` is in `locals`.
- Right: it writes to the old `db`, or the tree is refused (NOTES.md, rules 3 and 7). README.md only forbids a call or a `statement` to replace it. With the same argument, `db.write` is saved and `await (db).write` is refused.
- Got: `db = other` / `await db.write(x)`, which writes to the new one. The same happens to `await handler` and `await dbs[i].write`, and in JavaScript to `new Row` and `new ui.Row`, when their first variable is assigned to.

**2. A quote mark in a comment or a regular expression is taken to start a string.** Each of these gives wrong code with no warning.
- Input: in Python, `when(retry, S)`, where S is a `statement` of the two lines `reconnect()  # don't wait` and `resend()  # it's safe`.
  - Right: both lines are indented, as they are without the apostrophes. Nothing in an untaken branch runs (rule 2).
  - Got: `resend()` isn't indented, and runs when `retry` is false.
- Input: in JavaScript, `F * 2`, where F is the form `$1.split(/"/).length + $2.split(/"/).length`.
  - Right: F is in parentheses, as it is with `/x/`.
  - Got: `a.split(/"/).length + b.split(/"/).length * 2`.
- Input: in JavaScript, `{ declare apos = "mine"; return F }`, where F is the form `$1.replace(/'/g, apos).split(/'/)`.
  - Right: the declaration is renamed, since a name in a pattern means something outside the tree.
  - Got: `let apos = "mine";`, which hides the outside one. In C, `/* don't */ total += n /* it's outside */` loses its `n` in the same way.
- Input: in Python, `when(a, S)`, where S has the lines `# don't touch`, `x = '''a` and `b'''`.
  - Right: `x` is `'a\nb'`, since a line that starts inside quotes isn't indented.
  - Got: `x` is `'a\n    b'`.

**3. In JavaScript, `new` takes over a call that's its operand.**
- Input: the form `new $1.Row($2)` on `loadUi()` and `x`. Making the receiver an operand is README.md's own advice for `new ui.Row`.
- Right: `new (loadUi()).Row(x)`.
- Got: `new loadUi().Row(x)`, which constructs `loadUi` and then calls `Row` as a method. Likewise `new $1($2)` gives `new pick()(x)`, though it's right whenever `pick()` happens to be saved.

**4. In Python, a spread runs before a keyword argument that's ahead of it.**
- Input: a call of `f` with the forms `key=$1` on `a()` and `*$1` on `b()`, in that order, which Python allows.
- Right: `a` runs and then `b`, or the tree is refused (rule 1).
- Got: `f(key=a(), *b())`, which runs `b` first. And `f(*xs, key=xs.pop())`, with the spread as `:reads`, spreads `xs` after the pop in Python 3.11.

**5. In Python, a set or a dictionary in an f-string's hole turns into text.**
- Input: the form `f"{$1}"` on the form `{$1: $2}`, on `k()` and `v`.
- Right: `k` runs once and the dictionary is formatted, as by `f"{({k(): v})}"`.
- Got: `f"{{k(): v}}"`, which is the fixed text `{k(): v}`, so `k` never runs.

**6. In Python, a keyword argument with a comma in it is a syntax error.**
- Input: a call of `fetch` with `url` and the form `on_done=lambda err, res: print(res)`.
- Right: it's printed as it is, as README.md says, and as it is if the lambda has one parameter.
- Got: `fetch(url, (on_done=lambda err, res: print(res)))`.

**7. In Python, a `yield` doesn't get the parentheses that it needs.**
- Input: the form `yield $1` on `x`, as an argument of `print` or in a `return_value`.
- Right: `print((yield x))` and `return (yield x)`, since a form is any expression.
- Got: `print(yield x)` and `return yield x`, which are syntax errors.

### For the owner to decide
These follow from limits that README.md gives, or that it's silent on, but each could hurt a user.
- **Should a declaration be refused if a call's name mentions it after the first word?** `{ declare db = connect(); await db.write(x) }` gives `db_2 = connect()` / `await db.write(x)`, which uses an outside `db`. Without the `await` it uses the declared one. In the same way, `rows[i].write` misses a declared `i`.
- **Should Python's `+` and the like be taken to throw inside a try?** `try { a + b } catch TypeError { … }` gives `try:` / `pass`, so the handler never runs. The supplied table makes that choice, and not the user's own marks.
- **Should a `typed` conditional convert its branches, as C's `?:` does?** With `y` a `long`, `y = if c { note(); -1 } else 1u`, with the conditional typed `unsigned`, assigns -1, where `y = c ? -1 : 1u` gives 4294967295.
- **Should README.md warn of C's compound literals?** `show(if c F else { note(); p })`, typed `int *`, where F is the form `(int[]){$1, $2}` on 1 and 2, puts the array inside the `if`, and uses it after its life has ended. With `cc -O2`, `show` saw 0 and 0.
