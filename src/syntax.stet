// A target whose patterns have been read and checked.

import ./pattern { Pattern, parse }
import ./target { Target }

pub data Syntax { target: Target, conditional: Pattern? }

pub fn Syntax.new(target: Target) -> Syntax {
  Syntax {
    target,
    conditional: target.conditional.map(text => parse(text, ["condition", "then", "otherwise"])),
  }
}
