// Decides when a suspect is confirmed, both in the course of an interview and at its start.
part of planner

// Returns a suspect's next double check. If it has had them all, and is the only explanation of a
// cause, this confirms it instead.
fn Planner.check_or_confirm(
  edit self,
  pool: Pool,
  edit evidence: Evidence,
  id: Size,
  suspicion: Suspicion,
) -> Example? {
  proved require @is_right(pool, evidence) and @progress.has_tried_to_eliminate(id)
  proved require evidence.statuses[id] == :undecided
  proved require suspicion.refusals <= evidence.refusal_count(evidence.candidates[id])

  claim @is_right(pool, evidence) and @only_differs_at(old self, id)
  claim if result is some(question) {
    @may_ask(pool, evidence, question)
  } else {
    @progress.is_done_with(id) or @progress.is_held(id)
  }

  claim evidence.statuses
    == if result is none and suspicion.is_only_explanation and @progress.is_done_with(id) {
      (old evidence.statuses).with_item_at(id, :confirmed)
    } else {
      old evidence.statuses
    }

  claim evidence.only_confirms_checked(old evidence, pool, @options.refusals_to_confirm)
  claim evidence.has_same_answers(old evidence)

  if @double_check(pool, evidence, id, suspicion.refusals) is some(question) { return question }
  if suspicion.is_only_explanation and @progress.is_done_with(id) {
    // allow(slow-guard): It runs once for each confirmed candidate, and costs less than a question.
    evidence.confirm(id)

    // Confirming makes no new gap, so every other candidate keeps its stage.
    proof stages_last(pool, old evidence, evidence, [], @options.refusals_to_confirm)
  }

  none
}

// Confirms each candidate that earlier answers have left no question about. Confirming one can take
// away another's last double checks, so this goes on until nothing changes, whatever their order.
internal fn Planner.catch_up(edit self, pool: Pool, edit evidence: Evidence) {
  proved require @is_right(pool, evidence)

  claim @is_right(pool, evidence) and @options == old @options
  claim evidence.only_confirms_checked(old evidence, pool, @options.refusals_to_confirm)
  claim evidence.has_same_answers(old evidence)

  loop {
    spec before = evidence
    has_confirmed = @confirm_unasked(pool, edit evidence)
    proof stages_last(pool, before, evidence, [], @options.refusals_to_confirm)
    if not has_confirmed { return }
  }
}

// Goes through the suspects once, and returns whether any was confirmed. `plan` stops at the first
// that needs a question, but this skips it, since a later one may already have been confirmed
// before the interview was resumed.
fn Planner.confirm_unasked(edit self, pool: Pool, edit evidence: Evidence) -> Bool {
  proved require @is_right(pool, evidence)

  claim @is_right(pool, evidence) and @options == old @options
  claim evidence.only_confirms_checked(old evidence, pool, @options.refusals_to_confirm)
  claim evidence.has_same_answers(old evidence)

  suspects = in_checking_order(evidence, find_suspects(evidence))
  var has_confirmed = false
  for id, suspicion in suspects {
    invariant @is_right(pool, evidence) and @options == old @options
    invariant evidence.only_confirms_checked(old evidence, pool, @options.refusals_to_confirm)
    invariant evidence.has_same_answers(old evidence)
    invariant every suspect, _ in suspects {
      if _rest.has(suspect) { evidence.statuses.get(suspect) == :undecided }
    }

    if @try_to_eliminate(pool, evidence, id) is not none { continue }
    if @waits_for_smaller_cause(pool, evidence, id, suspicion) { continue }

    // A double check that's found here isn't asked. It only shows that the suspect has to wait.
    _ = @check_or_confirm(pool, edit evidence, id, suspicion)
    if evidence.statuses[id] == :confirmed { has_confirmed = true }
  }

  has_confirmed
}

// Whether a suspect's double checks would skip some way to break it, on the word of a smaller cause
// whose own questions aren't finished. `plan` needs no such test, since it asks those first.
fn Planner.waits_for_smaller_cause(
  edit self,
  pool: Pool,
  evidence: Evidence,
  id: Size,
  suspicion: Suspicion,
) -> Bool {
  proved require @is_right(pool, evidence) and @progress.has_tried_to_eliminate(id)

  claim @is_right(pool, evidence)
    and @only_differs_at(old self, id)
    and @progress.has_tried_to_eliminate(id)

  if suspicion.refusals >= @options.refusals_to_confirm or @progress.is_done_with(id) {
    return false
  }

  unchecked = in_doubt(
    evidence,
    id,
    other => evidence.statuses[other] == :undecided and not @progress.is_done_with(other),
  )
  @has_way_despite(pool, evidence, id, unchecked)
}
