// The terms and lemmas for the claims of the Lowerer's methods.

part of lower

// Whether the statements that were added declare nothing older than the terms, and fill no such
// temporary.
spec fn adds_own_variables(terms: [Term], before: [Statement], after: [Statement]) -> Bool {
  every id: Int {
    if terms.all(term => id <= term.start.last_id) and are_newer_than(before, id) {
      are_newer_than(after, id)
    }
  }
}
