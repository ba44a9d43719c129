// Follows the brackets in some code, a byte at a time. It doesn't tell one kind from another, and
// mustn't be given a string or a comment.

pub type Brackets {
  // The pairs are numbered from 1 as they open. This is the innermost that's still open, or else 0.
  pub readonly innermost: Int = 0,
  outer: List<Int> = [],
  opened: Int = 0,
  closed: Int = 0,
}

pub fn Brackets.new() -> Brackets { Brackets {} }

pub fn Brackets.pass(edit self, byte: u8) {
  match byte {
    '(' | '[' | '{' => {
      if @innermost != 0 { @outer.push(@innermost) }
      @opened += 1
      @innermost = @opened
    }
    ')' | ']' | '}' => {
      @closed += 1
      @innermost = @outer.pop() else 0
    }
    else => {}
  }
}

// Whether the code is back at the level where it started, or further out. It is after `} else {`.
pub fn Brackets.is_at_top_level(self) -> Bool { @closed >= @opened }
