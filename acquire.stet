// Works out an expert's unstated constraints by asking whether example assignments are acceptable.
//
// Declare variables and candidate constraints in a Pool, and pass it to `learn`. If the answers
// arrive as events, as in a web page, or you have drafts of your own to offer, use a Learner
// instead.

pub module

import ./src/constraint { breaks_any }
import ./src/drafts
import ./src/example
import ./src/history
import ./src/knowledge
import ./src/learner
import ./src/options as settings
import ./src/pool
import ./src/promises {
  acceptances_eliminate, is_at_a_limit, is_new_to, is_unexplained, known_rules_are_reported,
  only_a_limit_leaves_undecided, question_is_new, refusals_last, unexplained_refusal_has_a_gap,
}
import ./src/proved {
  explain_answers, final_model_is_exact, is_true_of, is_true_start, judge_alike, report_is_true,
}
import ./src/report

pub type RefusalCount = settings.RefusalCount
pub type GapCount = settings.GapCount
pub type SearchSize = settings.SearchSize

pub type Pool = pool.Pool
pub type PoolError = pool.PoolError
pub type Variable = example.Variable
pub type Example = example.Example
pub type Constraint = constraint.Constraint
pub type Relation = constraint.Relation
pub type Limit = constraint.Limit
pub type Custom = constraint.Custom
pub type Learner = learner.Learner
pub type Answer = history.Answer
pub type Answered = history.Answered
pub type Knowledge = knowledge.Knowledge
pub type KnowledgeError = knowledge.KnowledgeError
pub type Place = knowledge.Place
pub type DraftError = drafts.DraftError
pub type DroppedDraft = drafts.DroppedDraft
pub type Options = settings.Options
pub type Report = report.Report

// Asks about examples until there's nothing left to learn within the limits in `options`. An
// example may leave variables out, and `ask` should refuse it only if the values that it shows
// already break a rule.
pub fn learn<E>(
  candidates: Pool,
  ask: fn(Example) -> Answer fails E,
  options: Options = Options {},
) -> Report fails E {
  // Each candidate is listed once.
  claim if succeeds {
    is_permutation(
      result.confirmed + result.eliminated + result.indistinguishable + result.undecided,
      candidates.candidates,
    )
  }

  // None is left undecided, unless there were enough gaps or a search was too large.
  claim if succeeds {
    result.undecided.is_empty() or is_at_a_limit(result, candidates, options)
  }

  // A candidate is eliminated exactly when `ask` accepted an example that breaks it.
  claim if succeeds {
    every candidate in candidates.candidates {
      candidate.is_one_of(result.eliminated)
        == any consult(asked, _) returned :accept { candidate.forbids(asked) }
    }
  }

  // A gap is an example that `ask` refused, and that only eliminated candidates explain.
  claim if succeeds {
    every gap in result.gaps {
      was_answered(gap, :refuse) and is_unexplained(gap, candidates, result)
    }
  }

  // Each such refusal is reported, or a part of it is.
  claim if succeeds {
    every consult(asked, _) returned answer {
      if answer == :refuse and is_unexplained(asked, candidates, result) {
        result.gaps.any(gap => asked.contains(gap))
      }
    }
  }

  // If the answers came from rules that are all in the pool, the report is true of those rules. If
  // nothing is undecided, its model refuses just what they do, even among the examples that were
  // never asked about.
  claim every rules: List<Constraint> {
    if succeeds
        and rules.all(rule => rule.is_one_of(candidates.candidates))
        and answers_follow(rules) {
      is_true_of(result, rules)
        and if result.undecided.is_empty() { judge_alike(result.model, rules, candidates) }
    }
  }

  var learner = Learner.new(candidates, options)
  while learner.question is some(question) {
    invariant learner.was_made_from(candidates, options)
    invariant every accepted in learner.acceptances() { was_answered(accepted, :accept) }
    invariant every refused in learner.refusals() { was_answered(refused, :refuse) }
    invariant every consult(asked, _) returned answer {
      if answer == :accept {
        learner.acceptances().has(asked)
      } else {
        learner.refusals().any(part => asked.contains(part))
      }
    }

    learner.answer(consult(question, ask))
  }

  found = learner.report()
  prove every asked: Example {
    if learner.refusals().any(part => asked.contains(part))
        and is_unexplained(asked, candidates, found) {
      found.gaps.any(gap => asked.contains(gap))
    }
  } by {
    unexplained_refusal_has_a_gap(learner, asked)
  }

  proof only_a_limit_leaves_undecided(learner, candidates, options)
  prove every rules: List<Constraint> {
    if rules.all(rule => rule.is_one_of(candidates.candidates)) and answers_follow(rules) {
      is_true_of(found, rules)
        and if found.undecided.is_empty() { judge_alike(found.model, rules, candidates) }
    }
  } by {
    prove explain_answers(rules, learner)
    report_is_true(learner, rules)
    final_model_is_exact(learner, rules)
  }

  found
}

// Does the same, beginning with what's already known.
pub fn learn_from<E>(
  candidates: Pool,
  given: Knowledge,
  ask: fn(Example) -> Answer fails E,
  options: Options = Options {},
) -> Report fails E | KnowledgeError {
  // Each candidate is listed once, and only known rules join them. Each of those is confirmed.
  claim if succeeds {
    any larger: Pool {
      larger.only_adds(candidates, given.rules)
        and is_permutation(all_listed(result), larger.candidates)
    }
  }

  claim if succeeds {
    every rule in given.rules { result.confirmed.any(kept => rule.is_like(kept)) }
  }

  // `ask` is never shown an example that breaks a known rule, or that contains an earlier refusal.
  claim before consult(asked, _) { is_new_to(given, candidates, asked) }

  // The history begins with the earlier answers.
  claim if succeeds { given.answers.is_prefix_of(result.history) }

  // The rest are as for `learn`, with the earlier answers counted among those of `ask`.
  claim if succeeds {
    result.undecided.is_empty() or any larger: Pool {
      larger.only_adds(candidates, given.rules) and is_at_a_limit(result, larger, options)
    }
  }

  claim if succeeds {
    every candidate in candidates.candidates {
      candidate.is_one_of(result.eliminated) == any accepted: Example {
        was_ever_answered(given, candidates, accepted, :accept) and candidate.forbids(accepted)
      }
    }
  }

  claim if succeeds {
    every gap in result.gaps {
      was_ever_answered(given, candidates, gap, :refuse)
        and is_unexplained(gap, candidates, result)
        and not breaks_any(gap, result.confirmed)
    }
  }

  claim if succeeds {
    every refused: Example {
      if was_ever_answered(given, candidates, refused, :refuse)
          and is_unexplained(refused, candidates, result)
          and not breaks_any(refused, given.rules) {
        result.gaps.any(gap => refused.contains(gap))
      }
    }
  }

  claim every rules: List<Constraint> {
    if succeeds
        and is_true_start(given, candidates, all_listed(result), rules)
        and answers_follow(rules) {
      is_true_of(result, rules)
        and if result.undecided.is_empty() { judge_alike(result.model, rules, candidates) }
    }
  }

  var learner = Learner.new_from(candidates, given, options)
  spec larger = learner.whole_pool()
  while learner.question is some(question) {
    invariant learner.was_made_from(larger, options) and learner.knows_just(given)
    invariant given.answers.is_prefix_of(learner.answers())
    invariant every accepted: Example {
      learner.acceptances().has(accepted) == was_ever_answered(given, candidates, accepted, :accept)
    }

    invariant every refused: Example {
      if learner.keeps(refused) { was_ever_answered(given, candidates, refused, :refuse) }
    }

    invariant every refused: Example {
      if was_ever_answered(given, candidates, refused, :refuse) { learner.keeps_part_of(refused) }
    }

    proof question_is_new(learner, given)
    spec before = learner
    spec latest = question
    answer = consult(question, ask)
    learner.answer(answer)
    proof refusals_last(before, learner, latest, answer)
  }

  found = learner.report()
  proof acceptances_eliminate(learner, candidates, given.rules)
  proof known_rules_are_reported(learner, given, candidates)
  proof only_a_limit_leaves_undecided(learner, larger, options)
  prove every refused: Example {
    if learner.keeps_part_of(refused) and is_unexplained(refused, larger, found) {
      found.gaps.any(gap => refused.contains(gap))
    }
  } by {
    unexplained_refusal_has_a_gap(learner, refused)
  }

  prove every rules: List<Constraint> {
    if is_true_start(given, candidates, all_listed(found), rules) and answers_follow(rules) {
      is_true_of(found, rules)
        and if found.undecided.is_empty() { judge_alike(found.model, rules, candidates) }
    }
  } by {
    prove explain_answers(rules, learner)
    report_is_true(learner, rules)
    final_model_is_exact(learner, rules)
  }

  found
}

spec fn all_listed(found: Report) -> [Constraint] {
  found.confirmed + found.eliminated + found.indistinguishable + found.undecided
}

spec fn was_ever_answered(
  given: Knowledge,
  candidates: Pool,
  question: Example,
  answer: Answer,
) -> Bool {
  given.says(candidates, question, answer) or was_answered(question, answer)
}

// A claim can't name a closure's calls, so `learn` makes them through this.
fn consult<E>(question: Example, ask: fn(Example) -> Answer fails E) -> Answer fails E {
  ask(question)
}

spec fn was_answered(question: Example, answer: Answer) -> Bool {
  any consult(asked, _) returned given { asked == question and given == answer }
}

spec fn answers_follow(rules: [Constraint]) -> Bool {
  every consult(asked, _) returned answer { (answer == :refuse) == breaks_any(asked, rules) }
}
