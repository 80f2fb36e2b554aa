// Works out an expert's unstated constraints by asking whether example assignments are acceptable.

pub module

import ./src/constraint
import ./src/example
import ./src/pool

pub type Pool = pool.Pool
pub type PoolError = pool.PoolError
pub type Variable = example.Variable
pub type Example = example.Example
pub type Constraint = constraint.Constraint
pub type Relation = constraint.Relation
pub type Limit = constraint.Limit
pub type Custom = constraint.Custom
