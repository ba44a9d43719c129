# Notes

## Open questions about the spec
- **What if the target leaves the order of operands open, as C does?** `f(a(), b())` has no embedded statements, so it should gain no temporaries, but without one C may call `b` first. The order of side effects wins: a target with `evaluates_in_order: false` gets a temporary wherever two operands could disturb each other. Setting it to true gives the other reading.
- **Is a conditional an embedded statement?** Only if the target has no conditional expression, or if something inside it is a statement.

## What must always hold
1. Side effects happen in the order that I wrote them, and the same number of times.
2. Work inside an untaken branch, a short-circuited operand or the code after a jump never runs.
3. The emitted code computes the values that my tree does, even if a later operand changes what an earlier one read.
4. A loop's condition, with all of its setup, runs before every pass, including one that `continue` starts.
5. An expression with no embedded statements gains no temporaries, and an operand is saved only if what runs ahead of it could disturb it.
6. A name that the package introduces never collides with one of mine, or with another that it introduced.
