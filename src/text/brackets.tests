// Returns the pair that's open after the code, and whether that's at the top level.
fn position_after(code: Str) -> (Int, Bool) {
  var brackets = Brackets()
  for byte in code.bytes { brackets.pass(byte) }
  (brackets.innermost, brackets.is_at_top_level())
}

test position_after {
  "f(a)"     => (0, true)
  "f(a[0], " => (1, false)
  "f(a).g("  => (2, false)
  "a))"      => (0, true)
  `} else {` => (1, true)
}
