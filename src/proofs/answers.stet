// Why a report accounts for every answer and known rule, and why no question repeats a refusal.
part of promises

pub proof fn acceptances_eliminate(learner: Learner, declared: Pool, rules: [Constraint]) {
  require learner.state.pool.only_adds(declared, rules)

  claim if learner.report() returns report {
    every candidate in declared.candidates {
      candidate.is_one_of(report.eliminated)
        == learner.acceptances().any(example => candidate.forbids(example))
    }
  }
}

pub proof fn refusals_last(was: Learner, now: Learner, asked: Example, answer: Answer) {
  require every refused: Example {
    if was.keeps(refused) {
      now.keeps(refused) or (answer == :refuse and refused.contains(asked))
    }
  }

  require answer == :accept or now.keeps(asked)

  claim every refused: Example {
    if was.keeps_part_of(refused) { now.keeps_part_of(refused) }
  }

  claim answer == :accept or now.keeps_part_of(asked)
}

// Whatever explains a part of a refusal would explain the whole.
pub proof fn unexplained_refusal_has_a_gap(learner: Learner, refused: Example) {
  require learner.refusals().any(part => refused.contains(part))

  claim if learner.report() returns report and is_unexplained(refused, learner.state.pool, report) {
    report.gaps.any(gap => refused.contains(gap))
  }

  if learner.report() returns report and is_unexplained(refused, learner.state.pool, report) {
    prove learner.state.evidence.cannot_explain(refused)
    prove every part in learner.refusals() {
      if refused.contains(part) { learner.state.evidence.cannot_explain(part) }
    }
  }
}

// The known rules are confirmed, so a refusal that breaks one is explained.
pub proof fn known_rules_are_reported(learner: Learner, given: Knowledge, declared: Pool) {
  require learner.knows_just(given) and learner.state.pool.only_adds(declared, given.rules)

  claim if learner.report() returns report {
    every rule in given.rules { report.confirmed.any(kept => rule.is_like(kept)) }
  }

  claim if learner.report() returns report {
    every gap in report.gaps {
      learner.keeps(gap)
        and is_unexplained(gap, declared, report)
        and not breaks_any(gap, report.confirmed)
    }
  }

  claim if learner.report() returns report {
    every refused: Example {
      if is_unexplained(refused, declared, report) and not breaks_any(refused, given.rules) {
        is_unexplained(refused, learner.state.pool, report)
      }
    }
  }
}

pub proof fn question_is_new(learner: Learner, given: Knowledge) {
  require learner.knows_just(given)

  claim if learner.question is some(question) {
    given.is_obeyed_by(question) and every refused: Example {
      if learner.keeps_part_of(refused) { not question.contains(refused) }
    }
  }
}
