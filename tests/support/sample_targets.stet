// Targets that several tests and scripts start from.

import hoist { Target }
import hoist/targets { c }

pub const c_with_long: Target = Target { ..c, default_type: "long" }

// This has no operators, and every other field's default.
pub const bare_target: Target = Target { infix_operators: [], prefix_operators: [] }
