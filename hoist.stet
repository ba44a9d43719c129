// Emits structured source code from expressions that contain statements.

pub module

import ./src/problem

pub type Problem = problem.Problem
