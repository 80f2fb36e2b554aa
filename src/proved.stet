// This file is only here for its proofs, which are about an expert whose rules are all in the pool.
import ./constraint { Constraint, breaks_any, whole_breaks_what_part_does }
import ./evidence { Evidence }
import ./example { Example }
import ./gaps { gap_count, has_spread_gaps, is_anything_closed, is_gap_among }
import ./history { Answer }
import ./knowledge { Knowledge }
import ./learner { Learner }
import ./options { Options }
import ./pool { Pool }
import ./refusal { Cause }
import ./report { Report, gap_examples }
import ./search { is_any_large }

// Whether everything that a report says is true of an expert who has just these rules.
pub spec fn is_true_of(report: Report, rules: [Constraint]) -> Bool {
  opaque

  report.confirmed.all(listed => listed.is_one_of(rules))
    and not report.eliminated.any(listed => listed.is_one_of(rules))
    and report.alternatives.all(group => group.any(member => member.is_one_of(rules)))
    and report.gaps.is_empty()
}

// Whether two sets of constraints refuse the same examples, full or partial.
pub spec fn judge_alike(model: [Constraint], rules: [Constraint], pool: Pool) -> Bool {
  opaque

  every example: Example {
    if pool.allows(example) { breaks_any(example, model) == breaks_any(example, rules) }
  }
}

// Whether enough of a report's gaps show exactly the same variables, or are spread over one
// candidate's, or some candidate has more combinations of values than are always searched.
pub spec fn is_at_a_limit(report: Report, pool: Pool, options: Options) -> Bool {
  opaque

  is_any_large(pool, pool.candidates, options.search_limit)
    or (any candidate in pool.candidates {
      are_spread_over(report.gaps, candidate.scope(), options.gap_limit)
    })
    or any positions: List<Size> {
      report.gaps.count(gap => gap.shows_just(positions)) >= options.gap_limit
    }
}

// Whether enough gaps are among these variables, and two of them show different ones.
spec fn are_spread_over(gaps: [Example], scope: [Size], gap_limit: Int) -> Bool {
  opaque

  gaps.count(gap => is_among(gap, scope)) >= gap_limit and any one: List<Size> {
    has_gap_among(gaps, one, scope)
      and any other: List<Size> { other != one and has_gap_among(gaps, other, scope) }
  }
}

spec fn is_among(gap: Example, scope: [Size]) -> Bool {
  any positions: List<Size> {
    gap.shows_just(positions) and are_several_of(positions, scope)
  }
}

spec fn has_gap_among(gaps: [Example], positions: [Size], scope: [Size]) -> Bool {
  gaps.any(gap => gap.shows_just(positions)) and are_several_of(positions, scope)
}

spec fn are_several_of(positions: [Size], scope: [Size]) -> Bool {
  1 < positions.size < scope.size and positions.all(position => scope.has(position))
}

// Whether only eliminated candidates explain a refusal.
pub spec fn is_unexplained(refused: Example, declared: Pool, found: Report) -> Bool {
  every candidate in declared.candidates {
    if candidate.forbids(refused) { candidate.is_one_of(found.eliminated) }
  }
}

// Whether these rules are all listed, include the known ones, and account for each earlier answer.
pub spec fn is_true_start(
  given: Knowledge,
  pool: Pool,
  listed: [Constraint],
  rules: [Constraint],
) -> Bool {
  rules.all(rule => rule.is_one_of(listed))
    and (every candidate in listed {
      if given.has_rule(candidate) { candidate.is_one_of(rules) }
    })
    and every example: Example {
      not given.says(pool, example, if breaks_any(example, rules) { :accept } else { :refuse })
    }
}

// Whether a question obeys each known rule, and contains no earlier refusal.
pub spec fn is_new_to(given: Knowledge, pool: Pool, question: Example) -> Bool {
  given.is_obeyed_by(question) and every refused: Example {
    if given.says(pool, refused, :refuse) { not question.contains(refused) }
  }
}

// Whether these rules are all candidates, include the known ones, and account for each answer.
pub spec fn explain_answers(rules: [Constraint], learner: Learner) -> Bool {
  rules.all(rule => rule.is_one_of(learner.state.evidence.candidates))
    and covers_known(rules, learner.state.evidence)
    and not learner.state.evidence.accepted.any(example => breaks_any(example, rules))
    and learner.refusals().all(example => breaks_any(example, rules))
}

// An expert whose rules are all in the pool is never misreported, whenever they stop answering.
// This loop stands for a caller who steps a Learner. `learn` has claims of its own.
pub fn learn_known_rules(
  pool: Pool,
  rules: [Constraint],
  options: Options,
  patience: Size,
) -> Report {
  proved require every rule in rules { rule.is_one_of(pool.candidates) }

  claim every listed in result.confirmed { listed.is_one_of(rules) }
  claim every listed in result.eliminated { not listed.is_one_of(rules) }
  claim every group in result.alternatives { group.any(member => member.is_one_of(rules)) }
  claim result.gaps.is_empty()

  var learner = Learner.new(pool, options)
  for _ in 0..patience {
    invariant identical(learner.state.evidence.candidates, pool.candidates)

    // The learner only keeps answers that the expert gave.
    invariant explain_answers(rules, learner)

    question = learner.question else break
    learner.answer(if rules.any(rule => rule.is_broken_by(question)) { :refuse } else { :accept })
  }

  proof report_is_true(learner, rules)
  learner.report()
}

pub proof fn report_is_true(learner: Learner, rules: [Constraint]) {
  require explain_answers(rules, learner)

  claim if learner.report() returns report { is_true_of(report, rules) }

  prove every cause in learner.state.evidence.causes { breaks_any(cause.refusal.example, rules) }

  // Some rule explains each refusal, so none is a gap, and an only explanation is that rule.
  prove every refused in learner.refusals() {
    not learner.state.evidence.cannot_explain(refused)
  } by {
    a_rule_explains(learner.state.evidence, rules, refused)
  }

  // A known rule is one of the rules too.
  prove every id, status in learner.state.evidence.statuses {
    if status == :confirmed { learner.state.evidence.candidates[id].is_one_of(rules) }
  } by {
    only_a_rule_is_confirmed(learner.state.evidence, rules, id)
  }

  each_cause_has_a_rule(learner.state.evidence, rules)
  if learner.report() returns report {
    prove report.confirmed.all(listed => listed.is_one_of(rules))
    prove not report.eliminated.any(listed => listed.is_one_of(rules))
    prove report.alternatives.all(group => group.any(member => member.is_one_of(rules)))
    prove if report.gaps.first() is some(gap) { learner.refusals().has(gap) }
    prove report.gaps.is_empty()
  }
}

pub proof fn question_is_new(learner: Learner, given: Knowledge) {
  require learner.knows_just(given)

  claim if learner.question is some(question) {
    given.is_obeyed_by(question) and every refused: Example {
      if learner.keeps_part_of(refused) { not question.contains(refused) }
    }
  }
}

pub proof fn refusals_last(was: Learner, now: Learner, asked: Example, answer: Answer) {
  require every refused: Example {
    if was.keeps(refused) {
      now.keeps(refused) or (answer == :refuse and refused.contains(asked))
    }
  }

  require answer == :accept or now.keeps(asked)

  claim every refused: Example {
    if was.keeps_part_of(refused) { now.keeps_part_of(refused) }
  }

  claim answer == :accept or now.keeps_part_of(asked)
}

// The known rules are confirmed, so a refusal that breaks one is explained.
pub proof fn known_rules_are_reported(learner: Learner, given: Knowledge, declared: Pool) {
  require learner.knows_just(given) and learner.state.pool.only_adds(declared, given.rules)

  claim if learner.report() returns report {
    every rule in given.rules { report.confirmed.any(kept => rule.is_like(kept)) }
  }

  claim if learner.report() returns report {
    every gap in report.gaps {
      learner.keeps(gap)
        and is_unexplained(gap, declared, report)
        and not breaks_any(gap, report.confirmed)
    }
  }

  claim if learner.report() returns report {
    every refused: Example {
      if is_unexplained(refused, declared, report) and not breaks_any(refused, given.rules) {
        is_unexplained(refused, learner.state.pool, report)
      }
    }
  }
}

pub proof fn acceptances_eliminate(learner: Learner, declared: Pool, rules: [Constraint]) {
  require learner.state.pool.only_adds(declared, rules)

  claim if learner.report() returns report {
    every candidate in declared.candidates {
      candidate.is_one_of(report.eliminated)
        == learner.acceptances().any(example => candidate.forbids(example))
    }
  }
}

// Whatever explains a part of a refusal would explain the whole.
pub proof fn unexplained_refusal_has_a_gap(learner: Learner, refused: Example) {
  require learner.refusals().any(part => refused.contains(part))

  claim if learner.report() returns report and is_unexplained(refused, learner.state.pool, report) {
    report.gaps.any(gap => refused.contains(gap))
  }

  if learner.report() returns report and is_unexplained(refused, learner.state.pool, report) {
    prove learner.state.evidence.cannot_explain(refused)
    prove every part in learner.refusals() {
      if refused.contains(part) { learner.state.evidence.cannot_explain(part) }
    }
  }
}

pub proof fn only_a_limit_leaves_undecided(learner: Learner, pool: Pool, options: Options) {
  require learner.was_made_from(pool, options) and learner.question is none

  claim if learner.report() returns report {
    report.undecided.is_empty() or is_at_a_limit(report, pool, options)
  }

  causes = learner.state.evidence.causes
  if learner.report() returns report {
    prove every cause in causes {
      gap_count(causes, cause.refusal.positions)
        <= report.gaps.count(gap => gap.shows_just(cause.refusal.positions))
    } by {
      each_gap_is_counted(causes, cause.refusal.positions)
      more_gaps_count_more(gap_examples(causes), report.gaps, cause.refusal.positions)
    }

    prove every candidate in pool.candidates {
      if has_spread_gaps(causes, candidate.scope(), options.gap_limit) {
        are_spread_over(report.gaps, candidate.scope(), options.gap_limit)
      }
    } by {
      spread_is_reported(causes, report.gaps, candidate.scope(), options.gap_limit)
    }
  }
}

proof fn spread_is_reported(causes: [Cause], gaps: [Example], scope: [Size], gap_limit: Int) {
  require every cause in causes { cause.refusal.example.shows_just(cause.refusal.positions) }
  require gap_examples(causes).is_prefix_of(gaps) and has_spread_gaps(causes, scope, gap_limit)

  claim are_spread_over(gaps, scope, gap_limit)

  prove gap_examples(causes).count(gap => is_among(gap, scope))
    <= gaps.count(gap => is_among(gap, scope))
  prove every cause in causes {
    if is_gap_among(cause, scope) { has_gap_among(gaps, cause.refusal.positions, scope) }
  }
}

proof fn more_gaps_count_more(first: [Example], all: [Example], positions: [Size]) {
  require first.is_prefix_of(all)

  claim first.count(gap => gap.shows_just(positions)) <= all.count(gap => gap.shows_just(positions))
}

proof fn each_gap_is_counted(causes: [Cause], positions: [Size]) {
  require every cause in causes { cause.refusal.example.shows_just(cause.refusal.positions) }

  claim gap_count(causes, positions) <= gap_examples(causes).count(gap => gap.shows_just(positions))

  if causes.size > 0 { each_gap_is_counted(causes[..causes.size - 1], positions) }
}

pub proof fn final_model_is_exact(learner: Learner, rules: [Constraint]) {
  require explain_answers(rules, learner) and learner.question is none

  claim if learner.report() returns report and report.undecided.is_empty() {
    judge_alike(report.model, rules, learner.state.pool)
  }

  evidence = learner.state.evidence
  prove every cause in evidence.causes { breaks_any(cause.refusal.example, rules) }
  each_cause_has_a_rule(evidence, rules)
  prove all_remain(rules, evidence)
  if learner.report() returns report and report.undecided.is_empty() {
    prove covers_causes(report.model, evidence)
    prove all_remain(report.model, evidence)
    one_cover_implies_another(evidence, learner.state.pool, report.model, rules)
    one_cover_implies_another(evidence, learner.state.pool, rules, report.model)
  }
}

spec fn covers_known(rules: [Constraint], evidence: Evidence) -> Bool {
  every id in evidence.known { evidence.candidates[id].is_one_of(rules) }
}

spec fn covers_causes(rules: [Constraint], evidence: Evidence) -> Bool {
  every cause in evidence.causes {
    cause.explanations.any(id => evidence.candidates[id].is_one_of(rules))
  }
}

spec fn all_remain(rules: [Constraint], evidence: Evidence) -> Bool {
  every rule in rules {
    any id, candidate in evidence.candidates {
      identical(candidate, rule) and evidence.statuses[id] != :eliminated
    }
  }
}

// At the end, whatever breaks a remaining candidate breaks every explanation of some cause. So it
// makes no difference which explanation of each cause is taken as the rule.
proof fn one_cover_implies_another(
  evidence: Evidence,
  pool: Pool,
  broken: [Constraint],
  cover: [Constraint],
) {
  require evidence.is_complete(pool)
    and all_remain(broken, evidence)
    and covers_causes(cover, evidence)
    and covers_known(cover, evidence)

  claim every example: Example {
    if pool.allows(example) and breaks_any(example, broken) { breaks_any(example, cover) }
  } by {
    prove evidence.predicts_refusal(example)
    prove every rule in cover {
      every cause in evidence.causes {
        if example.contains(cause.refusal.example) and rule.forbids(cause.refusal.example) {
          rule.forbids(example)
        }
      }
    } by {
      whole_breaks_what_part_does(rule, example, cause.refusal.example)
    }
  }
}

proof fn each_cause_has_a_rule(evidence: Evidence, rules: [Constraint]) {
  require every rule in rules { rule.is_one_of(evidence.candidates) }
  require every example in evidence.accepted { not breaks_any(example, rules) }
  require every cause in evidence.causes { breaks_any(cause.refusal.example, rules) }

  claim every cause in evidence.causes {
    cause.explanations.any(id => evidence.candidates[id].is_one_of(rules))
  }
}

// The rule that a refusal breaks is still a candidate, since no accepted example breaks a rule.
proof fn a_rule_explains(evidence: Evidence, rules: [Constraint], refused: Example) {
  require every rule in rules { rule.is_one_of(evidence.candidates) }
  require every example in evidence.accepted { not breaks_any(example, rules) }
  require breaks_any(refused, rules)

  claim not evidence.cannot_explain(refused)
  claim any id, candidate in evidence.candidates {
    candidate.is_one_of(rules)
      and candidate.forbids(refused)
      and evidence.statuses[id] != :eliminated
  }
}

// So if a refusal has only one explanation, that's the rule.
proof fn only_a_rule_is_confirmed(evidence: Evidence, rules: [Constraint], id: Size) {
  require every rule in rules { rule.is_one_of(evidence.candidates) }
  require every example in evidence.accepted { not breaks_any(example, rules) }
  require every cause in evidence.causes { breaks_any(cause.refusal.example, rules) }
  require id < evidence.statuses.size and evidence.statuses[id] == :confirmed
  require covers_known(rules, evidence)

  claim evidence.candidates[id].is_one_of(rules)

  // Look at the refusal that it was confirmed by.
  if evidence.causes.first_where(cause => cause.is_only_explained_by(id)) is some(cause) {
    a_rule_explains(evidence, rules, cause.refusal.example)
  }
}
