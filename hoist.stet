// Emits structured source code from expressions that contain statements.

pub module

import ./src/effect
import ./src/problem
import ./src/target as description

pub type Effect = effect.Effect
pub type Grouping = description.Grouping
pub type Operator = description.Operator
pub type Problem = problem.Problem
pub type Target = description.Target
