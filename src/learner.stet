// A session with the expert, one question at a time.
import ./backlog { collect_causes, next_to_narrow }
import ./evidence { Evidence, is_singled_out, is_unrefused }
import ./example { Example }
import ./gaps { closing_lasts, spares_closed }
import ./history { Answer, Answered }
import ./knowledge { Knowledge, KnowledgeError, add_rules, read_answers }
import ./narrowing
import ./options { Options }
import ./planner { Planner, counting_finds_new_gaps, double_checks_last, predictions_last }
import ./pool { Pool }
import ./report { Report, summarize }

pub type Learner {
  pub readonly question: Example?,  // This is none once there's nothing left to ask.
  internal readonly evidence: Evidence,
  // The smallest refused example, while its cause is sought.
  internal readonly narrowing: Example?,
  internal readonly pool: Pool,
  internal readonly planner: Planner,
  internal readonly history: List<Answered>,

  // This saves going through the unnarrowed refusals before every question.
  are_all_set_aside: Bool,
}
  claim identical(@evidence.candidates, @pool.candidates)

  // No question breaks a confirmed constraint.
  claim if @question is some(question) { @evidence.obeys_confirmed(question) }

  // It's about the pool's own variables, so `is_broken_by` and `forbids` agree on each candidate.
  claim if @question is some(question) { question.variables == @pool.variables }
  claim if @narrowing is some(refused) { refused.variables == @pool.variables }

  // It isn't empty, and it doesn't contain the cause of an earlier refusal.
  claim if @question is some(question) {
    question.shows_something() and is_unrefused(question, @evidence.causes)
  }

  // Variables that have had their share of gaps get no new values, except to finish narrowing.
  claim if @question is some(question) and @narrowing is none {
    spares_closed(@evidence, question, @planner.options.gap_limit)
  }

  // The planner only skips the searches that the evidence has made needless, or that a limit bars.
  claim @planner.is_right(@pool, @evidence)

  // The questions only end when none could settle a candidate that's left, or a limit holds it.
  claim if @question is none { @planner.is_finished(@evidence) }

  // A refusal is followed by questions about its parts.
  claim if @narrowing is some(refused) { @question is some(part) and refused.contains(part) }
  claim if @narrowing is some(refused) { @evidence.may_ask(refused) }

pub fn Learner.new(take pool: Pool, options: Options = Options {}) -> Learner {
  claim identical(result.evidence.candidates, old pool.candidates)
  claim result.evidence.accepted.is_empty() and result.evidence.causes.is_empty()
  claim result.narrowing is none
  claim result.was_made_from(pool, options)

  begin(pool, Evidence.new(pool.candidates), [], options)
}

// Begins a session with what's already known.
pub fn Learner.new_from(take pool: Pool, given: Knowledge, options: Options = Options {}) -> Learner
    fails KnowledgeError {
  known = add_rules(edit pool, given.rules)
  earlier = read_answers(pool, given)
  var evidence = Evidence.new(pool.candidates, known)
  for example, _ in earlier.accepted { evidence.accept(example) }
  for example, _ in earlier.refused { evidence.add_refusal(example) }
  collect_causes(edit evidence, latest: none)
  begin(pool, evidence, given.answers, options)
}

fn begin(
  take pool: Pool,
  take evidence: Evidence,
  take history: List<Answered>,
  options: Options,
) -> Learner {
  var planner = Planner.new(pool.candidates.size, options)
  planner.catch_up(pool, edit evidence)
  Step { question, refused } = move_on(pool, edit evidence, edit planner, are_all_set_aside: false)
  Learner {
    question,
    evidence,
    are_all_set_aside: refused is none,
    narrowing: refused,
    pool,
    planner,
    history,
  }
}

// A question, and the earlier refusal that it's a part of, if it is.
data Step { question: Example?, refused: Example? }

// Chooses a question when no refusal is being narrowed. Earlier refusals come first, since they may
// show that the pool lacks a rule.
fn move_on(
  pool: Pool,
  edit evidence: Evidence,
  edit planner: Planner,
  are_all_set_aside: Bool,
) -> Step {
  if not are_all_set_aside
      and next_to_narrow(pool, evidence, planner.options.gap_limit) is some(at) {
    refused = evidence.take_refusal(at)
    part = narrowing.next_part(evidence, refused) else panic("one that's narrowed is a cause")
    return Step { question: part, refused }
  }

  Step { question: planner.next_question(pool, edit evidence), refused: none }
}

// Records the expert's answer to `question`, and chooses the next one.
pub fn Learner.answer(edit self, answer: Answer) {
  require @question is not none

  claim identical(@evidence.candidates, old @evidence.candidates)
  claim identical(@pool, old @pool) and @planner.options == old @planner.options
  claim old @question is some(asked)
    and @evidence.accepted == old @evidence.accepted + if answer == :accept { [asked] } else { [] }

  // The history gains this answer, at its end.
  claim old @question is some(asked) and @history == old @history + [Answered.of(asked, answer)]

  // A refusal is kept, and only makes way for a part of it that's refused too.
  claim old @question is some(asked)
    and @refusals()
      == if answer == :accept {
        (old self).refusals()
      } else {
        (old @evidence).cause_examples() + [asked]
      }

  // What's eliminated or confirmed stays that way.
  claim every id, status in old @evidence.statuses {
    if status != :undecided { @evidence.statuses[id] == status }
  }

  // Nothing is confirmed until enough refusals break it, or there's no way left that could count.
  claim @evidence.only_confirms_checked(old @evidence, @pool, @planner.options.refusals_to_confirm)

  spec before = @evidence
  asked = @question.take() else panic("there's a question to answer")
  @history.push(Answered.of(asked, answer))
  match answer {
    :accept => {
      gaps_before = @evidence.causes.count(cause => cause.is_gap())
      @evidence.accept(asked)
      proof counting_finds_new_gaps(before, @evidence)
      if @evidence.causes.count(cause => cause.is_gap()) > gaps_before {
        @planner.reopen()
        @are_all_set_aside = false
      }

      collect_causes(edit @evidence, latest: asked)
    }
    :refuse => {
      @evidence.drop_refusals_containing(asked)
      @narrowing = asked
    }
  }

  if @narrowing is some(refused) {
    @question = narrowing.next_part(@evidence, refused)
    if @question is none {
      @evidence.add_cause(refused)
      @narrowing = none
    }
  }

  proof closing_lasts(before, @evidence, @planner.options.gap_limit)
  proof if @evidence.has_no_new_gap(before) {
    double_checks_last(@pool, before, @evidence, @planner.options.refusals_to_confirm)
    predictions_last(@pool, before, @evidence)
  }

  if @question is none {
    Step { question, refused } = move_on(@pool, edit @evidence, edit @planner, @are_all_set_aside)
    @are_all_set_aside = refused is none
    (@question, @narrowing) = (question, refused)
  }
}

// Returns what the answers so far have shown.
pub fn Learner.report(self) -> Report {
  claim identical(result, summarize(@evidence, @narrowing, @finished_with(), @history))
  claim result.history == @history
  claim every candidate in result.indistinguishable { @evidence.cannot_settle(@pool, candidate) }

  // A refusal that no remaining candidate explains is a gap.
  claim every refused in @refusals() {
    if @evidence.cannot_explain(refused) { result.gaps.has(refused) }
  }

  // A candidate is only called indistinguishable once the questions have ended, and it has had its
  // double checks.
  claim every listed in result.indistinguishable {
    @question is none and any id, candidate in @evidence.candidates {
      identical(candidate, listed)
        and not is_singled_out(id, @evidence.causes)
        and @evidence.is_double_checked(@pool, id, @planner.options.refusals_to_confirm)
    }
  }

  // If neither limit was reached, nothing is left undecided. If nothing is, no question could
  // settle anything more.
  claim if @question is none and not @planner.has_reached_a_limit(@evidence) {
    result.undecided.is_empty()
  }

  claim if @question is none and result.undecided.is_empty() { @evidence.is_complete(@pool) }

  finished = @finished_with()
  prove if @question is none and not @planner.has_reached_a_limit(@evidence) {
    every id, status in @evidence.statuses { status != :undecided or finished.has(id) }
  }

  summarize(@evidence, @narrowing, finished, @history)
}

// While questions remain, an answer could still withdraw any prediction.
fn Learner.finished_with(self) -> Set<Size> {
  if @question is none { @planner.checked() } else { Set() }
}

pub spec fn Learner.was_made_from(self, pool: Pool, options: Options) -> Bool {
  identical(@pool, pool) and @planner.options == options
}

pub spec fn Learner.acceptances(self) -> [Example] { @evidence.accepted }

// The refused examples that the report is drawn from.
pub spec fn Learner.refusals(self) -> [Example] {
  @evidence.cause_examples() + if @narrowing is some(refused) { [refused] } else { [] }
}
