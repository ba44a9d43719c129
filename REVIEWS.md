# Reviews
Still open: bugs 5, 6, 7, 10 and 12, the names that end in `$` in 11, and the two Python cases in 15. The rest have been fixed, and the first question for the owner is settled.

## 2027-01-08, at 591d477
Braces stand for a block, calls are `:writes`, and a slash between pieces of code separates lines. The Python and C below were run. There was no JavaScript engine to use, so what its output does is read from the language's grammar.

### What I tried
- A caller of my own, with its own model and random trees, which have loops, do-whiles, jumps in any position and names that collide. 30,000 with throws and tries ran in Python, and 10,000 without them in C. All agreed with the model.
- Trees 100,000 wide in nine shapes, and up to 19,000 deep in fifteen. None panicked, and the times fit README.md. The slowest was a sum of 19,000 terms that each have a statement, which I stopped after 15 s.
- About 50 trees by hand, with ordinary text in call names, forms and statements. All of the bugs came from these.

### Bugs, worst first
**1. An `assign` in the arguments changes which object or function is called, if the name starts with `await` or `new`.**
- Input: in Python, a call named `await db.write` with the argument `{ db = other; x }`, where that's an `assign`. It makes no difference whether `db` is in `locals`.
- Right: it writes to the old `db`, or the tree is refused (NOTES.md, rules 3 and 7). README.md only forbids a call or a `statement` to replace it. With the same argument, `db.write` is saved and `await (db).write` is refused.
- Got: `db = other` / `await db.write(x)`, which writes to the new one. The same happens to `await handler` and `await dbs[i].write`, and in JavaScript to `new Row` and `new ui.Row`, when their first variable is assigned to.

**2. A quote mark in a comment or a regular expression is taken to start a string.** Each of these gives wrong code with no warning.
- Input: in Python, `when(retry, S)`, where S is a `statement` of the two lines `reconnect()  # don't wait` and `resend()  # it's safe`.
  - Right: both lines are indented, as they are without the apostrophes. Nothing in an untaken branch runs (rule 2).
  - Got: `resend()` isn't indented, and runs when `retry` is false.
- Input: in JavaScript, `F * 2`, where F is the form `$1.split(/"/).length + $2.split(/"/).length`.
  - Right: F is in parentheses, as it is with `/x/`.
  - Got: `a.split(/"/).length + b.split(/"/).length * 2`.
- Input: in JavaScript, `{ declare apos = "mine"; return F }`, where F is the form `$1.replace(/'/g, apos).split(/'/)`.
  - Right: the declaration is renamed, since a name in a pattern means something outside the tree.
  - Got: `let apos = "mine";`, which hides the outside one. In C, `/* don't */ total += n /* it's outside */` loses its `n` in the same way.
- Input: in Python, `when(a, S)`, where S has the lines `# don't touch`, `x = '''a` and `b'''`.
  - Right: `x` is `'a\nb'`, since a line that starts inside quotes isn't indented.
  - Got: `x` is `'a\n    b'`.

**3. In JavaScript, `new` takes over a call that's its operand.**
- Input: the form `new $1.Row($2)` on `loadUi()` and `x`. Making the receiver an operand is README.md's own advice for `new ui.Row`.
- Right: `new (loadUi()).Row(x)`.
- Got: `new loadUi().Row(x)`, which constructs `loadUi` and then calls `Row` as a method. Likewise `new $1($2)` gives `new pick()(x)`, though it's right whenever `pick()` happens to be saved.

**4. In Python, a spread runs before a keyword argument that's ahead of it.**
- Input: a call of `f` with the forms `key=$1` on `a()` and `*$1` on `b()`, in that order, which Python allows.
- Right: `a` runs and then `b`, or the tree is refused (rule 1).
- Got: `f(key=a(), *b())`, which runs `b` first. And `f(*xs, key=xs.pop())`, with the spread as `:reads`, spreads `xs` after the pop in Python 3.11.

**5. In Python, a set or a dictionary in an f-string's hole turns into text.**
- Input: the form `f"{$1}"` on the form `{$1: $2}`, on `k()` and `v`.
- Right: `k` runs once and the dictionary is formatted, as by `f"{({k(): v})}"`.
- Got: `f"{{k(): v}}"`, which is the fixed text `{k(): v}`, so `k` never runs.

**6. In Python, a keyword argument with a comma in it is a syntax error.**
- Input: a call of `fetch` with `url` and the form `on_done=lambda err, res: print(res)`.
- Right: it's printed as it is, as README.md says, and as it is if the lambda has one parameter.
- Got: `fetch(url, (on_done=lambda err, res: print(res)))`.

**7. In Python, a `yield` doesn't get the parentheses that it needs.**
- Input: the form `yield $1` on `x`, as an argument of `print` or in a `return_value`.
- Right: `print((yield x))` and `return (yield x)`, since a form is any expression.
- Got: `print(yield x)` and `return yield x`, which are syntax errors.

### For the owner to decide
These follow from limits that README.md gives, or that it's silent on, but each could hurt a user.
- **Should a declaration be refused if a call's name mentions it after the first word?** `{ declare db = connect(); await db.write(x) }` gives `db_2 = connect()` / `await db.write(x)`, which uses an outside `db`. Without the `await` it uses the declared one. In the same way, `rows[i].write` misses a declared `i`.
- **Should Python's `+` and the like be taken to throw inside a try?** `try { a + b } catch TypeError { … }` gives `try:` / `pass`, so the handler never runs. The supplied table makes that choice, and not the user's own marks.
- **Should a `typed` conditional convert its branches, as C's `?:` does?** With `y` a `long`, `y = if c { note(); -1 } else 1u`, with the conditional typed `unsigned`, assigns -1, where `y = c ? -1 : 1u` gives 4294967295.
- **Should README.md warn of C's compound literals?** `show(if c F else { note(); p })`, typed `int *`, where F is the form `(int[]){$1, $2}` on 1 and 2, puts the array inside the `if`, and uses it after its life has ended. With `cc -O2`, `show` saw 0 and 0.

## 2027-01-08, at e56ca5a
The notation is as above, and the numbers carry on from there. The code hasn't changed since that review. The Python, C, C++, Go, Perl and SQL below were given to their own compilers or interpreters. The JavaScript wasn't, as there's still no engine.

### What I tried
- About 80 trees by hand, on targets of my own, the demo's Go, C's types, `declare_shared` and `locals` beside methods, and brackets and `$` in the target's text. All of the bugs came from these.
- 300,000 random scraps of odd text, each as a literal, a call's name, a form, a statement and a type, on the three supplied targets. None panicked. I didn't check what they printed.
- Large text and options: an 8 MB literal, a statement of 500,000 lines, forms with 100,000 holes, a name with 100,000 links, and 100,000 `reserved` or `locals`. Also ten shapes that are 20,000 deep. Each took under half a second.
- Whether Python will compile a long chain of conditionals. See the questions at the end.

### Bugs, worst first
**8. On a target that doesn't save receivers, a method can run on a copy, so what it writes is lost.**
- Input: on the Go target in demo/main.stet, `{ declare_shared buf = bytes.Buffer{}; buf.WriteString(next()); return buf.String() }`, where `next` gives `"hi"`. A call changes `buf`, so `declare_shared` is what README.md asks for.
  - Right: `buf.WriteString(next())`, and the result is `"hi"`. README.md says that such targets "don't save receivers, since a copy of a struct would be wrong".
  - Got: `t1 := buf` / `t1.WriteString(next())`, which compiles and returns `""`. With `targets.c` used for C++, a `std::vector` is still empty after `xs.push_back(next())`.
- Input: the same call on an outside `buf` that's in `locals` and that a form names, as in the form `buf.String()`.
  - Right: it's treated as a global (NOTES.md), and a global isn't copied.
  - Got: the same copy, and `""`.
- Input: in C, the statement `dev->count++` and then `dev->write(next())`, with `dev` in `locals`.
  - Right: both as they are, as they're printed without `locals`.
  - Got: with `long` as the default type, `long t1 = dev;` / `t1->write(next());`, which doesn't compile. With no default it's refused, and the advice is to make it `typed`, which a call's name can't be.

**9. A bracket in a comment or a regular expression is taken to open one.** This is like bug 2, but needs no quote mark.
- Input: in Python, `when(retry, S)`, where S has the lines `reconnect()  # slow :(` and `resend()`.
  - Right: both lines are indented, and nothing in an untaken branch runs (rule 2).
  - Got: `resend()` isn't indented, and runs when `retry` is false.
- Input: in JavaScript, `return F * 2`, where F is the form `$1.split(/\(/).length - 1` on `s`.
  - Right: F is in parentheses, as it is with `/x/`.
  - Got: `return s.split(/\(/).length - 1 * 2;`.

**10. On a target of my own, a form loses its parentheses if its operator is `=`, `.` or `..`.** A form is any expression, and each of these compiles to something else.
- Input: where `=` compares, as in SQL or Pascal, the form `$1 = $2` on `a` and `b OR c`.
  - Right: `a = (b OR c)`, as with `$1 <> $2`. That's 0 in SQLite if only `c` is 1.
  - Got: `a = b OR c`, which is 1.
- Input: for Perl, `F * 2`, where F is the form `$1.$2`, which joins `$a` and `$b`.
  - Right: `($a.$b) * 2`, as with `$1 . $2`. That's 32 if they're 1 and 6.
  - Got: `$a.$b * 2`, which is 112. Likewise, the form `$1..$2` under a prefix `#`, as for Lua, gives `#a..b`.
- Names after such a dot are missed too. `{ declare $b = 9; return F }`, where F is the form `$$a.$$b`, gives `my $b = 9;`, which hides the outside `$b`.

**11. In JavaScript, some names in a template string aren't seen.**
- Input: `{ declare user$ = mine(); return L }`, where L is the literal `` `hi ${user$.name}` ``. A name that ends in `$` is usual for a stream.
  - Right: the declaration is renamed, as `user` is. NOTES.md allows `$` in a name, and says that a word in such a string forces a rename.
  - Got: `let user$ = mine();`, which hides the outside one.
- Input: `f(F, { n$ = 1; x })`, where F is the `:reads` form `` `n=$${n$$}` `` and `n$` is in `locals`.
  - Right: F is saved before the assignment, as it is if the name is `n` (rule 3).
  - Got: `n$ = 1;` / `` f(`n=${n$}`, x); ``, which shows the new value.
- Input: `{ declare name = mine(); return L }`, where L is `` `${ok ? `yes` : name + `!`}` ``, with one template inside another.
  - Right: the declaration is renamed.
  - Got: `let name = mine();`. And if an inner template in a `statement` has a line break, its next line is indented, which changes the string.

**12. A receiver isn't saved if its declared variable is named after a keyword.**
- Input: in Python, `{ declare from = rows(); from[0].append({ S; x }) }`, where S is the statement `$1[0] = []` on `from`.
- Right: `x` goes in the old list (rule 7), as it does if the variable is called `rows`.
- Got: `from_2[0] = []` / `from_2[0].append(x)`, which puts it in the new one.

**13. In C, a `const` type gives code that doesn't compile.**
- Input: `declare n = if c { note(); 1 } else 3`, with the conditional typed `const int`.
- Right: code that compiles, or the tree is refused.
- Got: `const int n;` and then `n = 1;` in a branch. It also happens to a temporary that I never gave a type: `h(if c { note(); a } else b)`, where `a` and `b` are declared as `const int`, gives `const int t1;`.

**14. In Python, a spread or a keyword argument in a form's hole can get parentheses, which is a syntax error.** README.md says that it's printed as it is.
- Input: `return F`, where F is the form `$1, $2` on the spread `*xs` and `s`.
  - Right: `return (*xs, s)`.
  - Got: `return ((*xs), s)`.
- Input: a form with the lines `f(`, `$1,  # first`, `$2` and `)`, on the keyword arguments `a=xs` and `b=xs`.
  - Right: both as they are.
  - Got: the second is `(b=xs)`.

**15. Some more forms don't get the parentheses that their place needs.** These are like bug 7.
- Input: in JavaScript, the form `function () { run() }.call($1)` as a statement by itself. Or in Python, the form `x for x in $1` as the first of two arguments, or `m := match($1)` where it's saved.
- Right: each is in parentheses.
- Got: `function () { run() }.call(a);`, `sum(x for x in s, 0)` and `t1 = m := match(s)`, which are all syntax errors.

### For the owner to decide
- **Should a long chain of conditionals stay within Python's limits?** With 202 arms, `a if c else (b if d else (…))` has too many nested parentheses to compile, though 256 compile without them. If each condition has a statement, 100 arms in a function have too many levels of indentation. A translated `switch` could be that long, and README.md only says that 20,000 levels fit.
- **Should a keyword argument's name count as naming a local?** With `timeout` and `x` in `locals`, `fetch(timeout=timeout, data={ note(); x })` is refused, though it's accepted as `wait=timeout`. That follows from NOTES.md, but passing a variable under its own name is very common.
- **Should a `:pure` call be saved if a later operand assigns to an index in its name?** `f(ops[i](x), { i = 1; y })` gives `i = 1` / `f(ops[i](x), y)`, which calls the wrong function. It's saved if the assignment is to `ops`, and refused if that's in the call's own arguments. Marking it `:reads` is arguably the user's job.
- **Should the outer `typed` win across a block?** In C, with a lifted conditional K, `typed(double, typed(int, K)) / 2` holds K in a `double`, as NOTES.md says, and gives 0.5. With `{ note(); … }` between the two types, it's an `int` and gives 0.
- **Should a `statement` that's only a comment count as an empty body?** In Python, `when(a, S)`, where S is `# nothing to do`, gets no `pass`, and doesn't compile.
