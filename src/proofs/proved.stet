// Why the report is true of an expert whose rules are all in the pool.
part of proved

pub proof fn report_is_true(learner: Learner, rules: [Constraint]) {
  require explain_answers(rules, learner)

  claim if learner.report() returns report { is_true_of(report, rules) }

  // Some rule explains each refusal, so none is a gap, and an only explanation is that rule.
  prove every refused in learner.refusals() {
    not learner.state.evidence.cannot_explain(refused)
  } by {
    a_rule_explains(learner.state.evidence, rules, refused)
  }

  // A known rule is one of the rules too.
  prove every id, status in learner.state.evidence.statuses {
    if status == :confirmed { learner.state.evidence.candidates[id].is_one_of(rules) }
  } by {
    only_a_rule_is_confirmed(learner.state.evidence, rules, id)
  }

  each_cause_has_a_rule(learner.state.evidence, rules)
  if learner.report() returns report {
    prove not report.eliminated.any(listed => listed.is_one_of(rules))
    prove if report.gaps.first() is some(gap) { learner.refusals().has(gap) }
  }
}

pub proof fn final_model_is_exact(learner: Learner, rules: [Constraint]) {
  require explain_answers(rules, learner) and learner.question is none

  claim if learner.report() returns report and report.undecided.is_empty() {
    judge_alike(report.model, rules, learner.state.pool)
  }

  evidence = learner.state.evidence
  prove every cause in evidence.causes { breaks_any(cause.refusal.example, rules) }
  each_cause_has_a_rule(evidence, rules)
  prove all_remain(rules, evidence)
  if learner.report() returns report and report.undecided.is_empty() {
    prove covers_causes(report.model, evidence)
    prove all_remain(report.model, evidence)
    one_cover_implies_another(evidence, learner.state.pool, report.model, rules)
    one_cover_implies_another(evidence, learner.state.pool, rules, report.model)
  }
}

spec fn covers_causes(rules: [Constraint], evidence: Evidence) -> Bool {
  every cause in evidence.causes {
    cause.explanations.any(id => evidence.candidates[id].is_one_of(rules))
  }
}

spec fn all_remain(rules: [Constraint], evidence: Evidence) -> Bool {
  every rule in rules {
    any id, candidate in evidence.candidates {
      identical(candidate, rule) and evidence.statuses[id] != :eliminated
    }
  }
}

// At the end, whatever breaks a remaining candidate breaks every explanation of some cause. So it
// makes no difference which explanation of each cause is taken as the rule.
proof fn one_cover_implies_another(
  evidence: Evidence,
  pool: Pool,
  broken: [Constraint],
  cover: [Constraint],
) {
  require evidence.is_complete(pool)
    and all_remain(broken, evidence)
    and covers_causes(cover, evidence)
    and covers_known(cover, evidence)

  claim every example: Example {
    if pool.allows(example) and breaks_any(example, broken) { breaks_any(example, cover) }
  } by {
    prove evidence.predicts_refusal(example)
    prove every rule in cover {
      every cause in evidence.causes {
        if example.contains(cause.refusal.example) and rule.forbids(cause.refusal.example) {
          rule.forbids(example)
        }
      }
    }
  }
}

proof fn each_cause_has_a_rule(evidence: Evidence, rules: [Constraint]) {
  require every rule in rules { rule.is_one_of(evidence.candidates) }
  require every example in evidence.accepted { not breaks_any(example, rules) }
  require every cause in evidence.causes { breaks_any(cause.refusal.example, rules) }

  claim every cause in evidence.causes {
    cause.explanations.any(id => evidence.candidates[id].is_one_of(rules))
  }
}

// The rule that a refusal breaks is still a candidate, since no accepted example breaks a rule.
proof fn a_rule_explains(evidence: Evidence, rules: [Constraint], refused: Example) {
  require every rule in rules { rule.is_one_of(evidence.candidates) }
  require every example in evidence.accepted { not breaks_any(example, rules) }
  require breaks_any(refused, rules)

  claim not evidence.cannot_explain(refused)
  claim any id, candidate in evidence.candidates {
    candidate.is_one_of(rules)
      and candidate.forbids(refused)
      and evidence.statuses[id] != :eliminated
  }
}

// So if a refusal has only one explanation, that's the rule.
proof fn only_a_rule_is_confirmed(evidence: Evidence, rules: [Constraint], id: Size) {
  require every rule in rules { rule.is_one_of(evidence.candidates) }
  require every example in evidence.accepted { not breaks_any(example, rules) }
  require every cause in evidence.causes { breaks_any(cause.refusal.example, rules) }
  require id < evidence.statuses.size and evidence.statuses[id] == :confirmed
  require covers_known(rules, evidence)

  claim evidence.candidates[id].is_one_of(rules)

  // Look at the refusal that it was confirmed by.
  if evidence.causes.first_where(cause => cause.is_only_explained_by(id)) is some(cause) {
    a_rule_explains(evidence, rules, cause.refusal.example)
  }
}
