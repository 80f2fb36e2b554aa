// This file is only here for its proof, which is about a whole session.
import ./constraint { Constraint, breaks_any }
import ./evidence { Evidence }
import ./example { Example }
import ./learner { Learner, Options }
import ./pool { Pool }
import ./report { Report }

// An expert whose rules are all in the pool is never misreported, whenever they stop answering.
pub fn learn_known_rules(
  pool: Pool,
  rules: [Constraint],
  options: Options,
  patience: Size,
) -> Report {
  proved require every rule in rules { rule.is_one_of(pool.candidates) }

  claim every listed in result.confirmed { listed.is_one_of(rules) }
  claim every listed in result.eliminated { not listed.is_one_of(rules) }
  claim result.gaps.is_empty()

  var learner = Learner.new(pool, options)
  for _ in 0..patience {
    invariant identical(learner.evidence.candidates, pool.candidates)
    invariant every example in learner.evidence.accepted { not breaks_any(example, rules) }
    invariant every example in learner.refusals() { breaks_any(example, rules) }

    question = learner.question else break
    learner.answer(if rules.any(rule => rule.is_broken_by(question)) { :refuse } else { :accept })
  }

  prove every cause in learner.evidence.causes { breaks_any(cause.example, rules) }
  prove every refused in learner.refusals() { not learner.evidence.cannot_explain(refused) } by {
    a_rule_explains(learner.evidence, rules, refused)
  }

  prove every id, status in learner.evidence.statuses {
    if status == :confirmed { learner.evidence.candidates[id].is_one_of(rules) }
  } by {
    only_a_rule_is_confirmed(learner.evidence, rules, id)
  }

  learner.report()
}

// The rule that a refusal breaks is still a candidate, since no accepted example breaks a rule.
proof fn a_rule_explains(evidence: Evidence, rules: [Constraint], refused: Example) {
  require every rule in rules { rule.is_one_of(evidence.candidates) }
  require every example in evidence.accepted { not breaks_any(example, rules) }
  require breaks_any(refused, rules)

  claim not evidence.cannot_explain(refused)
  claim any id, candidate in evidence.candidates {
    candidate.is_one_of(rules)
      and candidate.forbids(refused)
      and evidence.statuses[id] != :eliminated
  }
}

// So if a refusal has only one explanation, that's the rule.
proof fn only_a_rule_is_confirmed(evidence: Evidence, rules: [Constraint], id: Size) {
  require every rule in rules { rule.is_one_of(evidence.candidates) }
  require every example in evidence.accepted { not breaks_any(example, rules) }
  require every cause in evidence.causes { breaks_any(cause.example, rules) }
  require id < evidence.statuses.size and evidence.statuses[id] == :confirmed

  claim evidence.candidates[id].is_one_of(rules)

  // Look at the refusal that it was confirmed by.
  if evidence.causes.first_where(cause => cause.is_only_explained_by(id)) is some(cause) {
    a_rule_explains(evidence, rules, cause.example)
  }
}
