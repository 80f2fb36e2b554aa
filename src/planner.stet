// Chooses which candidate to ask about, when there's no refusal to narrow and no draft.
part planner/breaking, planner/confirming, planner/rivals, proofs/planner

import random { Rng }
import ./evidence { Evidence, avoids, is_singled_out }
import ./example { Example }
import ./gaps {
  are_of_causes, closed_sets_have_gaps, closed_within, has_spread_gaps, is_stopped,
  only_sets_within_matter, spares_closed,
}
import ./options { Options }
import ./pace { Pace }
import ./pool { Pool }
import ./progress { Progress, stages_last }
import ./refusal { Cause }
import ./search {
  Novelty, Trust, find_breaking, is_ruled_out_by, is_sought, is_worth_asking, respects_given,
}
import ./suspects { Suspicion, find_suspects, in_checking_order, in_doubt, is_marked }
import ./widening { widen }

internal type Planner {
  internal readonly progress: Progress,
  internal readonly options: Options,
  rng: Rng,
  pace: Pace,
}

internal fn Planner.new(candidate_count: Size, options: Options) -> Planner {
  // The seed is fixed, so that the same answers always lead to the same questions.
  Planner { progress: Progress.new(candidate_count), options, rng: random.new(0), pace: Pace.new() }
}

// Whether the evidence bears out the progress of each candidate.
internal spec fn Planner.is_right(self, pool: Pool, evidence: Evidence) -> Bool {
  @progress.is_right(pool, evidence, @options)
}

// Whether the options and every other candidate are as they were.
spec fn Planner.only_differs_at(self, was: Planner, id: Size) -> Bool {
  @options == was.options and @progress.only_differs_at(was.progress, id)
}

// Whether an example is fit to be a question, when there's no refusal to narrow.
spec fn Planner.may_ask(self, pool: Pool, evidence: Evidence, example: Example) -> Bool {
  evidence.may_ask(example)
    and example.variables == pool.variables
    and spares_closed(evidence, example, @options.gap_limit)
    and (is_worth_asking(evidence, example, :unpredicted) or avoids(example, evidence.unnarrowed))
}

// Returns the next question, or none if there's nothing left to learn within the limits. On the
// way, it confirms the candidates that need no more questions.
internal fn Planner.next_question(edit self, pool: Pool, edit evidence: Evidence) -> Example? {
  proved require @is_right(pool, evidence)

  claim @is_right(pool, evidence) and @options == old @options
  claim if result is some(question) {
    @may_ask(pool, evidence, question)
  } else {
    @progress.is_finished(evidence)
  }

  claim evidence.only_confirms_checked(old evidence, pool, @options.refusals_to_confirm)
  claim evidence.has_same_answers(old evidence)

  @pace.begin_question()
  if @plan(pool, edit evidence) is some(question) { return question }

  // What has been learned since a candidate was held back may settle it after all.
  if not @progress.release() { return none }
  @plan(pool, edit evidence)
}

// Goes back to the candidates that these new gaps may have unsettled.
internal fn Planner.reopen(edit self, evidence: Evidence, new_gaps: [Cause]) {
  proved require @progress.stages.size == evidence.candidates.size

  @progress.reopen(evidence, new_gaps)
}

// Takes back the latest question, which won't be answered.
internal fn Planner.withdraw_question(edit self) { @pace.withdraw_question() }

// Goes through the candidates once, until one of them has a question.
fn Planner.plan(edit self, pool: Pool, edit evidence: Evidence) -> Example? {
  proved require @is_right(pool, evidence)

  claim @is_right(pool, evidence) and @options == old @options
  claim if result is some(question) {
    @may_ask(pool, evidence, question)
  } else {
    @progress.is_finished(evidence)
  }

  claim evidence.only_confirms_checked(old evidence, pool, @options.refusals_to_confirm)
  claim evidence.has_same_answers(old evidence)

  // A suspect explains some refusal. Asking about its own variables takes no narrowing, so the
  // suspects are finished with first.
  suspects = in_checking_order(evidence, find_suspects(evidence))
  for id, _ in suspects {
    invariant @is_right(pool, evidence) and @options == old @options

    // No question could eliminate the suspects that are done, or a limit holds them.
    invariant every suspect, _ in suspects {
      _rest.has(suspect) or @progress.has_tried_to_eliminate(suspect)
    }

    if @try_to_eliminate(pool, evidence, id) is some(question) {
      return @split_rivals(pool, evidence, question)
    }
  }

  // Then each is double-checked, and confirmed if it can be.
  for id, suspicion in suspects {
    // This lets each candidate be confirmed on the strength of its stage alone.
    invariant @is_right(pool, evidence) and @options == old @options
    invariant evidence.only_confirms_checked(old evidence, pool, @options.refusals_to_confirm)
    invariant evidence.has_same_answers(old evidence)
    invariant every suspect, _ in suspects { @progress.has_tried_to_eliminate(suspect) }
    invariant every suspect, each in suspects {
      if _rest.has(suspect) or not each.is_only_explanation {
        evidence.statuses.get(suspect) == :undecided
      }
    }

    invariant every suspect, status in evidence.statuses {
      if status == :undecided and is_singled_out(suspect, evidence.causes) {
        is_marked(suspects, suspect) and (_rest.has(suspect) or @progress.is_held(suspect))
      }
    }

    if @check_or_confirm(pool, edit evidence, id, suspicion) is some(question) { return question }
  }

  // The other candidates are likely to be eliminated, so one question breaks many of them.
  for id, status in evidence.statuses {
    invariant @is_right(pool, evidence) and @options == old @options
    invariant every other, each in evidence.statuses {
      if each == :undecided and is_singled_out(other, evidence.causes) { @progress.is_held(other) }
    }

    invariant every done in 0..id {
      if evidence.statuses[done] == :undecided {
        @progress.stages[done] == :checked or @progress.is_held(done)
      }
    }

    if status != :undecided or @progress.is_done_with(id) or not @progress.is_free(id) { continue }
    if @try_to_eliminate(pool, evidence, id) is some(core) {
      return @widen_at_pace(pool, evidence, core)
    }

    if @double_check(pool, evidence, id, refusals: 0) is some(question) { return question }
  }

  none
}

// Adds variables to a question, until it breaks as many candidates as the pace calls for.
fn Planner.widen_at_pace(edit self, pool: Pool, evidence: Evidence, take core: Example) -> Example {
  proved require is_worth_asking(evidence, core, :unpredicted) and @may_ask(pool, evidence, core)

  claim @may_ask(pool, evidence, result)

  aim = @pace.next_aim(evidence)
  question = widen(pool, evidence, core, aim, edit @rng)
  @pace.record(evidence, question, aim)
  question
}
