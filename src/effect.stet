// What a call or an operator may do, apart from computing its result. Each case allows all that the
// earlier ones do.
pub type Effect =
  | pure      // Its result depends only on its operands, as with abs(x).
  | reads     // It also depends on something that can change, as with len(items).
  | may_fail  // It may also throw, trap or never return, as with items[i].
  | writes    // It has side effects, as with print(x).

pub fn Effect.is_at_least(self, other: Effect) -> Bool { Int(self) >= Int(other) }
