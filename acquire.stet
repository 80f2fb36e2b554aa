// Works out an expert's unstated constraints by asking whether example assignments are acceptable.
//
// Declare variables and candidate constraints in a Pool, and pass it to `learn`. If the answers
// arrive as events, as in a web page, use a Learner instead.

pub module

import ./src/constraint
import ./src/example
import ./src/learner
import ./src/pool
import ./src/report

pub type RefusalCount = learner.RefusalCount

pub type Pool = pool.Pool
pub type PoolError = pool.PoolError
pub type Variable = example.Variable
pub type Example = example.Example
pub type Constraint = constraint.Constraint
pub type Relation = constraint.Relation
pub type Limit = constraint.Limit
pub type Custom = constraint.Custom
pub type Learner = learner.Learner
pub type Answer = learner.Answer
pub type Options = learner.Options
pub type Report = report.Report

// Asks about examples until there's nothing left to learn. An example may leave variables out, and
// `ask` should refuse it only if the values that it shows already break a rule.
pub fn learn<E>(
  candidates: Pool,
  ask: fn(Example) -> Answer fails E,
  options: Options = Options {},
) -> Report fails E {
  var session = Learner.new(candidates, options)
  while session.question is some(question) { session.answer(ask(question)) }
  session.report()
}
