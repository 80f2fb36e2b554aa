// Chooses what to ask when there's no refusal to narrow, and decides when to confirm a candidate.
part planner/confirming, proofs/planner

import random { Rng }
import ./evidence { Evidence, avoids, is_singled_out }
import ./example { Example, agreeing_is_containing }
import ./gaps {
  are_of_causes, closed_sets_have_gaps, closed_within, has_spread_gaps, is_stopped,
  only_sets_within_matter, spares_closed,
}
import ./options { Options }
import ./pace { Pace }
import ./pool { Pool }
import ./progress { Progress, double_checks_last, predictions_last }
import ./refusal { Cause }
import ./search {
  Novelty, find_breaking, is_ruled_out_by, is_sought, is_worth_asking, respects_given,
}
import ./suspects { Suspicion, find_suspects, in_checking_order, in_doubt, is_marked }
import ./widening { widen }

internal type Planner {
  internal readonly progress: Progress,
  internal readonly options: Options,
  rng: Rng,
  pace: Pace,
}

internal fn Planner.new(candidate_count: Size, options: Options) -> Planner {
  // The seed is fixed, so that the same answers always lead to the same questions.
  Planner { progress: Progress.new(candidate_count), options, rng: random.new(0), pace: Pace.new() }
}

// Whether the evidence bears out the progress of each candidate.
internal spec fn Planner.is_right(self, pool: Pool, evidence: Evidence) -> Bool {
  @progress.is_right(pool, evidence, @options)
}

// Whether the options and every other candidate are as they were.
spec fn Planner.only_differs_at(self, was: Planner, id: Size) -> Bool {
  @options == was.options and @progress.only_differs_at(was.progress, id)
}

// Whether an example is fit to be a question, when there's no refusal to narrow.
spec fn Planner.may_ask(self, pool: Pool, evidence: Evidence, example: Example) -> Bool {
  evidence.may_ask(example)
    and example.variables == pool.variables
    and spares_closed(evidence, example, @options.gap_limit)
    and (is_worth_asking(evidence, example, :unpredicted) or avoids(example, evidence.unnarrowed))
}

// Returns the next question, or none if there's nothing left to learn within the limits. On the
// way, it confirms the candidates that need no more questions.
internal fn Planner.next_question(edit self, pool: Pool, edit evidence: Evidence) -> Example? {
  proved require @is_right(pool, evidence)

  claim @is_right(pool, evidence) and @options == old @options
  claim if result is some(question) {
    @may_ask(pool, evidence, question)
  } else {
    @progress.is_finished(evidence)
  }

  claim evidence.only_confirms_checked(old evidence, pool, @options.refusals_to_confirm)
  claim evidence.has_same_answers(old evidence)

  @pace.begin_question()
  if @plan(pool, edit evidence) is some(question) { return question }

  // What has been learned since a candidate was held back may settle it after all.
  if not @progress.release() { return none }
  @plan(pool, edit evidence)
}

// Goes back to the candidates that these new gaps may have unsettled.
internal fn Planner.reopen(edit self, evidence: Evidence, new_gaps: [Cause]) {
  proved require @progress.stages.size == evidence.candidates.size

  @progress.reopen(evidence, new_gaps)
}

// Takes back the latest question, which won't be answered.
internal fn Planner.withdraw_question(edit self) { @pace.withdraw_question() }

// Goes through the candidates once, until one of them has a question.
fn Planner.plan(edit self, pool: Pool, edit evidence: Evidence) -> Example? {
  proved require @is_right(pool, evidence)

  claim @is_right(pool, evidence) and @options == old @options
  claim if result is some(question) {
    @may_ask(pool, evidence, question)
  } else {
    @progress.is_finished(evidence)
  }

  claim evidence.only_confirms_checked(old evidence, pool, @options.refusals_to_confirm)
  claim evidence.has_same_answers(old evidence)

  // A suspect explains some refusal. Asking about its own variables takes no narrowing, so the
  // suspects are finished with first.
  suspects = in_checking_order(evidence, find_suspects(evidence))
  for id, _ in suspects {
    invariant @is_right(pool, evidence) and @options == old @options

    // No question could eliminate the suspects that are done, or a limit holds them.
    invariant every suspect, _ in suspects {
      _rest.has(suspect) or @progress.is_challenged(suspect)
    }

    if @challenge(pool, evidence, id) is some(question) {
      return @improve(pool, evidence, question)
    }
  }

  for id, suspicion in suspects {
    // This lets each candidate be confirmed on the strength of its stage alone.
    invariant @is_right(pool, evidence) and @options == old @options
    invariant evidence.only_confirms_checked(old evidence, pool, @options.refusals_to_confirm)
    invariant evidence.has_same_answers(old evidence)
    invariant every suspect, _ in suspects { @progress.is_challenged(suspect) }
    invariant every suspect, each in suspects {
      if _rest.has(suspect) or not each.is_only_explanation {
        evidence.statuses.get(suspect) == :undecided
      }
    }

    invariant every suspect, status in evidence.statuses {
      if status == :undecided and is_singled_out(suspect, evidence.causes) {
        is_marked(suspects, suspect) and (_rest.has(suspect) or @progress.is_held(suspect))
      }
    }

    if @check_or_confirm(pool, edit evidence, id, suspicion) is some(question) { return question }
  }

  for id, status in evidence.statuses {
    invariant @is_right(pool, evidence) and @options == old @options
    invariant every other, each in evidence.statuses {
      if each == :undecided and is_singled_out(other, evidence.causes) { @progress.is_held(other) }
    }

    invariant every done in 0..id {
      if evidence.statuses[done] == :undecided {
        @progress.stages[done] == :checked or @progress.is_held(done)
      }
    }

    if status != :undecided or @progress.is_done_with(id) or not @progress.is_free(id) { continue }
    if @challenge(pool, evidence, id) is some(core) { return @explore(pool, evidence, core) }

    if @double_check(pool, evidence, id, refusals: 0) is some(question) { return question }
  }

  none
}

// Finds an example that breaks a candidate and may yet be accepted.
fn Planner.challenge(edit self, pool: Pool, evidence: Evidence, id: Size) -> Example? {
  proved require @is_right(pool, evidence)

  claim @is_right(pool, evidence) and @only_differs_at(old self, id)
  claim if result is some(question) {
    @may_ask(pool, evidence, question) and is_worth_asking(evidence, question, :unpredicted)
  } else {
    @progress.is_challenged(id)
  }

  if @progress.stages[id] != :open { return none }

  // Whatever breaks the only explanation of a refusal would be refused too. A search would have to
  // try every combination of values to find that out.
  if evidence.causes.any(cause => cause.is_only_explained_by(id)) {
    @progress.mark_predicted(id)
    return none
  }

  question = @seek(pool, evidence, id, :unpredicted)
  if question is none and @progress.is_free(id) {
    proof nothing_could_be_accepted(pool, evidence, id)
    @progress.mark_predicted(id)
  }

  question
}

// How many rivals are tried for one question. Some pools have no better one, as when each candidate
// allows just one value, so trying them all would be slow.
const rivals_to_try = 8

// Returns a question that challenges a suspect, or else one whose answer would say more. Where each
// candidate implies the next, as thresholds do, challenging them in order can settle one at a time.
fn Planner.improve(edit self, pool: Pool, evidence: Evidence, take question: Example) -> Example {
  proved require @is_right(pool, evidence) and @may_ask(pool, evidence, question)

  claim @is_right(pool, evidence) and @options == old @options
  claim @may_ask(pool, evidence, result)

  var best = rate(evidence, question, to_beat: 0)
  for _ in 0..rivals_to_try {
    if best.worth >= best.broken.size / 4 { break }
    rival = best.broken[@rng.below(best.broken.size)]
    other = @challenge(pool, evidence, rival) else continue
    rating = rate(evidence, other, to_beat: best.worth)
    if rating.worth > best.worth { (question, best) = (other, rating) }
  }

  question
}

// The candidates that a question breaks, and the fewest that its answer could say something new
// about. An acceptance eliminates them all, but a refusal only differs from an earlier one by those
// that just one of the two breaks.
data Rating { broken: List<Size>, worth: Int }

// Stops as soon as the question is known to be worth no more than `to_beat`.
fn rate(evidence: Evidence, question: Example, to_beat: Int) -> Rating {
  broken = Set.of(evidence.broken_by(question))
  shown = question.shown()
  var worth = broken.size
  for cause in evidence.causes {
    if worth <= to_beat { break }
    if cause.refusal.positions != shown { continue }
    in_both = cause.explanations.count(id => broken.has(id))
    worth = min(worth, broken.size + cause.explanations.size - 2 * in_both)
  }

  Rating { broken: broken.keys(), worth }
}

// Searches within the limits. If one of them is why nothing is found, the candidate is held.
fn Planner.seek(edit self, pool: Pool, evidence: Evidence, id: Size, novelty: Novelty) -> Example? {
  proved require @progress.holds_rightly(pool, evidence, @options)

  claim @progress.holds_rightly(pool, evidence, @options)
    and @only_differs_at(old self, id)
    and @progress.stages == old @progress.stages
  claim if result is some(question) {
    @may_ask(pool, evidence, question) and is_worth_asking(evidence, question, novelty)
  }

  // No way to break a stopped candidate is put to the expert.
  claim if result is not none {
    not has_spread_gaps(evidence.causes, evidence.candidates[id].scope(), @options.gap_limit)
  }

  claim if result is none and @progress.is_free(id) {
    every missed: Example { not is_sought(pool, evidence, id, novelty, missed) }
  }

  if not @progress.is_free(id) { return none }

  scope = evidence.candidates[id].scope()
  closed = closed_within(evidence, scope, @options.gap_limit)
  proof closed_sets_have_gaps(evidence, closed, scope, @options.gap_limit)
  has_stopped = is_stopped(evidence.causes, scope, @options.gap_limit)
  if not has_stopped and @search(pool, evidence, id, novelty, closed) is some(question) {
    // The question only shows this candidate's variables, so no other closed set matters.
    proof only_sets_within_matter(evidence, question, closed, scope, @options.gap_limit)
    return question
  }

  // The limit on gaps is only to blame if there would be something to ask without it.
  if @progress.is_free(id)
      and (has_stopped or not closed.is_empty())
      and @search(pool, evidence, id, novelty) is not none {
    @progress.hold_back(id)
  }

  none
}

// Runs one search, and holds the candidate if it gives up.
fn Planner.search(
  edit self,
  pool: Pool,
  evidence: Evidence,
  id: Size,
  novelty: Novelty,
  closed: [List<Size>] = [],
) -> Example? {
  proved require are_of_causes(closed, evidence.causes)

  match find_breaking(pool, evidence, id, novelty, closed, @options.search_limit, edit @rng) {
    :found(example) => example
    :nothing => none
    :gave_up => {
      @progress.give_up(id)
      none
    }
  }
}

// Adds variables to a question, until it breaks as many candidates as the pace calls for.
fn Planner.explore(edit self, pool: Pool, evidence: Evidence, take core: Example) -> Example {
  proved require is_worth_asking(evidence, core, :unpredicted) and @may_ask(pool, evidence, core)

  claim @may_ask(pool, evidence, result)

  aim = @pace.next_aim(evidence)
  question = widen(pool, evidence, core, aim, edit @rng)
  @pace.record(evidence, question, aim)
  question
}

// Finds another way to break a candidate, in case it's taking the blame for a rule that isn't in
// the pool.
fn Planner.double_check(
  edit self,
  pool: Pool,
  evidence: Evidence,
  id: Size,
  refusals: Int,
) -> Example? {
  proved require @is_right(pool, evidence) and @progress.is_challenged(id)
  proved require evidence.statuses[id] == :undecided
  proved require refusals <= evidence.refusal_count(evidence.candidates[id])

  claim @is_right(pool, evidence) and @only_differs_at(old self, id)
  claim if result is some(question) {
    @may_ask(pool, evidence, question)
  } else {
    @progress.is_done_with(id) or @progress.is_held(id)
  }

  if @progress.stages[id] != :predicted { return none }
  if refusals < @options.refusals_to_confirm {
    width = evidence.candidates[id].scope().size
    if @seek(pool, evidence, id, :unasked(width, Set())) is some(question) { return question }
    if not @progress.is_free(id) { return none }
    proof no_way_is_left(pool, evidence, id, @options.refusals_to_confirm)

    // The ways that were passed over for a smaller cause are only as sure as its explanations.
    held = in_doubt(evidence, id, other => not @progress.is_free(other))
    prove held.is_empty() or @progress.has_reached_a_limit(evidence, @options) by {
      if held.keys().first() is some(other) {
        prove held.has(other) and not @progress.is_free(other)
      }
    }

    if @has_way_despite(pool, evidence, id, held) { @progress.hold_back(id) }
    if not @progress.is_free(id) { return none }
  }

  @progress.mark_checked(id)
  none
}

// Whether a candidate has a way left to be double-checked once the `doubted` ones aren't trusted.
// It doesn't search if there are none.
fn Planner.has_way_despite(
  edit self,
  pool: Pool,
  evidence: Evidence,
  id: Size,
  take doubted: Set<Size>,
) -> Bool {
  proved require @is_right(pool, evidence)

  claim @is_right(pool, evidence)
    and @only_differs_at(old self, id)
    and @progress.stages == old @progress.stages
  claim if result { not (old doubted).is_empty() }
  claim if old @progress.has_given_up { @progress.has_given_up }

  width = evidence.candidates[id].scope().size
  not doubted.is_empty()
    and @progress.is_free(id)
    and @search(pool, evidence, id, :unasked(width, doubted)) is not none
}
