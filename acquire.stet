// Works out an expert's unstated constraints by asking whether example assignments are acceptable.
//
// Declare variables and candidate constraints in a Pool, and pass it to `learn`. If the answers
// arrive as events, as in a web page, use a Learner instead.

pub module

import ./src/constraint { breaks_any }
import ./src/example
import ./src/history
import ./src/knowledge
import ./src/learner
import ./src/options as settings
import ./src/pool
import ./src/proved {
  explain_answers, final_model_is_exact, is_at_a_limit, is_true_of, is_unexplained, judge_alike,
  only_a_limit_leaves_undecided, report_is_true, unexplained_refusal_has_a_gap,
}
import ./src/report

pub type RefusalCount = settings.RefusalCount
pub type GapCount = settings.GapCount
pub type SearchSize = settings.SearchSize

pub type Pool = pool.Pool
pub type PoolError = pool.PoolError
pub type Variable = example.Variable
pub type Example = example.Example
pub type Constraint = constraint.Constraint
pub type Relation = constraint.Relation
pub type Limit = constraint.Limit
pub type Custom = constraint.Custom
pub type Learner = learner.Learner
pub type Answer = history.Answer
pub type Answered = history.Answered
pub type Knowledge = knowledge.Knowledge
pub type KnowledgeError = knowledge.KnowledgeError
pub type Place = knowledge.Place
pub type Options = settings.Options
pub type Report = report.Report

// Asks about examples until there's nothing left to learn within the limits in `options`. An
// example may leave variables out, and `ask` should refuse it only if the values that it shows
// already break a rule.
pub fn learn<E>(
  candidates: Pool,
  ask: fn(Example) -> Answer fails E,
  options: Options = Options {},
) -> Report fails E {
  // Each candidate is listed once.
  claim if succeeds {
    is_permutation(
      result.confirmed + result.eliminated + result.indistinguishable + result.undecided,
      candidates.candidates,
    )
  }

  // None is left undecided, unless there were enough gaps or a search was too large.
  claim if succeeds {
    result.undecided.is_empty() or is_at_a_limit(result, candidates, options)
  }

  // A candidate is eliminated exactly when `ask` accepted an example that breaks it.
  claim if succeeds {
    every candidate in candidates.candidates {
      candidate.is_one_of(result.eliminated)
        == any consult(asked, _) returned :accept { candidate.forbids(asked) }
    }
  }

  // A gap is an example that `ask` refused, and that only eliminated candidates explain.
  claim if succeeds {
    every gap in result.gaps {
      was_answered(gap, :refuse) and is_unexplained(gap, candidates, result)
    }
  }

  // Each such refusal is reported, or a part of it is.
  claim if succeeds {
    every consult(asked, _) returned answer {
      if answer == :refuse and is_unexplained(asked, candidates, result) {
        result.gaps.any(gap => asked.contains(gap))
      }
    }
  }

  // If the answers came from rules that are all in the pool, the report is true of those rules. If
  // nothing is undecided, its model refuses just what they do, even among the examples that were
  // never asked about.
  claim every rules: List<Constraint> {
    if succeeds
        and rules.all(rule => rule.is_one_of(candidates.candidates))
        and answers_follow(rules) {
      is_true_of(result, rules)
        and if result.undecided.is_empty() { judge_alike(result.model, rules, candidates) }
    }
  }

  var session = Learner.new(candidates, options)
  while session.question is some(question) {
    invariant session.was_made_from(candidates, options)
    invariant every accepted in session.acceptances() { was_answered(accepted, :accept) }
    invariant every refused in session.refusals() { was_answered(refused, :refuse) }
    invariant every consult(asked, _) returned answer {
      if answer == :accept {
        session.acceptances().has(asked)
      } else {
        session.refusals().any(part => asked.contains(part))
      }
    }

    session.answer(consult(question, ask))
  }

  found = session.report()
  prove every asked: Example {
    if session.refusals().any(part => asked.contains(part))
        and is_unexplained(asked, candidates, found) {
      found.gaps.any(gap => asked.contains(gap))
    }
  } by {
    unexplained_refusal_has_a_gap(session, asked)
  }

  proof only_a_limit_leaves_undecided(session, candidates, options)
  prove every rules: List<Constraint> {
    if rules.all(rule => rule.is_one_of(candidates.candidates)) and answers_follow(rules) {
      is_true_of(found, rules)
        and if found.undecided.is_empty() { judge_alike(found.model, rules, candidates) }
    }
  } by {
    prove explain_answers(rules, session)
    report_is_true(session, rules)
    final_model_is_exact(session, rules)
  }

  found
}

// Does the same, beginning with what's already known.
pub fn learn_from<E>(
  candidates: Pool,
  given: Knowledge,
  ask: fn(Example) -> Answer fails E,
  options: Options = Options {},
) -> Report fails E | KnowledgeError {
  var session = Learner.new_from(candidates, given, options)
  while session.question is some(question) { session.answer(consult(question, ask)) }
  session.report()
}

// A claim can't name a closure's calls, so `learn` makes them through this.
fn consult<E>(question: Example, ask: fn(Example) -> Answer fails E) -> Answer fails E {
  ask(question)
}

spec fn was_answered(question: Example, answer: Answer) -> Bool {
  any consult(asked, _) returned given { asked == question and given == answer }
}

spec fn answers_follow(rules: [Constraint]) -> Bool {
  every consult(asked, _) returned answer { (answer == :refuse) == breaks_any(asked, rules) }
}
