// What's proved of a *complete* pool, which has all of the expert's rules. No caller runs this.
part proofs/proved

import ./constraint { Constraint, breaks_any, whole_breaks_what_part_does }
import ./evidence { Evidence }
import ./example { Example }
import ./knowledge { Knowledge }
import ./learner { Learner }
import ./options { Options }
import ./pool { Pool }
import ./report { Report }

// Whether everything that a report says is true of an expert who has just these rules.
pub spec fn is_true_of(report: Report, rules: [Constraint]) -> Bool {
  opaque

  report.confirmed.all(listed => listed.is_one_of(rules))
    and not report.eliminated.any(listed => listed.is_one_of(rules))
    and report.alternatives.all(group => group.any(member => member.is_one_of(rules)))
    and report.gaps.is_empty()
}

// Whether two sets of constraints refuse the same examples, full or partial.
pub spec fn judge_alike(model: [Constraint], rules: [Constraint], pool: Pool) -> Bool {
  opaque

  every example: Example {
    if pool.allows(example) { breaks_any(example, model) == breaks_any(example, rules) }
  }
}

// Whether these rules are all listed, include the known ones, and account for each earlier answer.
pub spec fn is_true_start(
  given: Knowledge,
  pool: Pool,
  listed: [Constraint],
  rules: [Constraint],
) -> Bool {
  rules.all(rule => rule.is_one_of(listed))
    and (every candidate in listed {
      if given.has_rule(candidate) { candidate.is_one_of(rules) }
    })
    and every example: Example {
      not given.says(pool, example, if breaks_any(example, rules) { :accept } else { :refuse })
    }
}

// Whether these rules are all candidates, include the known ones, and account for each answer.
pub spec fn explain_answers(rules: [Constraint], learner: Learner) -> Bool {
  rules.all(rule => rule.is_one_of(learner.state.evidence.candidates))
    and covers_known(rules, learner.state.evidence)
    and not learner.state.evidence.accepted.any(example => breaks_any(example, rules))
    and learner.refusals().all(example => breaks_any(example, rules))
}

// An expert whose rules are all in the pool is never misreported, whenever they stop answering.
// This loop stands for a caller who steps a Learner. `learn` has claims of its own.
pub fn step_through_complete_pool(
  pool: Pool,
  rules: [Constraint],
  options: Options,
  patience: Size,
) -> Report {
  proved require every rule in rules { rule.is_one_of(pool.candidates) }

  claim every listed in result.confirmed { listed.is_one_of(rules) }
  claim every listed in result.eliminated { not listed.is_one_of(rules) }
  claim every group in result.alternatives { group.any(member => member.is_one_of(rules)) }
  claim result.gaps.is_empty()

  var learner = Learner.new(pool, options)
  for _ in 0..patience {
    invariant identical(learner.state.evidence.candidates, pool.candidates)

    // The learner only keeps answers that the expert gave.
    invariant explain_answers(rules, learner)

    question = learner.question else break
    learner.answer(if rules.any(rule => rule.is_broken_by(question)) { :refuse } else { :accept })
  }

  proof report_is_true(learner, rules)
  learner.report()
}

spec fn covers_known(rules: [Constraint], evidence: Evidence) -> Bool {
  every id in evidence.known { evidence.candidates[id].is_one_of(rules) }
}
