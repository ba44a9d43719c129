// The user's tree, once its variables and operators have been looked up.

import ./code { Operation }
import ./variable { Variable }

pub type Shape = literal(Text) | variable(Variable) | apply(Operation, List<Term>) | negation(Term)

pub data Term { shape: Shape }
