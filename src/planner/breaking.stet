// Finds a question that breaks one candidate, or else takes it to its next stage.
//
// `try_to_eliminate` looks for one that may be accepted. Once there's none, `double_check` looks
// for one that's expected to be refused.
part of planner

// Finds an example that breaks a candidate and may yet be accepted.
fn Planner.try_to_eliminate(edit self, pool: Pool, evidence: Evidence, id: Size) -> Example? {
  proved require @is_right(pool, evidence)

  claim @is_right(pool, evidence) and @only_differs_at(old self, id)
  claim if result is some(question) {
    @may_ask(pool, evidence, question) and is_worth_asking(evidence, question, :unpredicted)
  } else {
    @progress.has_tried_to_eliminate(id)
  }

  if @progress.stages[id] != :open { return none }

  // Whatever breaks the only explanation of a refusal would be refused too. A search would have to
  // try every combination of values to find that out.
  if evidence.causes.any(cause => cause.is_only_explained_by(id)) {
    @progress.mark_predicted(id)
    return none
  }

  question = @search_within_limits(pool, evidence, id, :unpredicted)
  if question is none and @progress.is_free(id) {
    proof nothing_could_be_accepted(pool, evidence, id)
    @progress.mark_predicted(id)
  }

  question
}

// Finds another way to break a candidate, in case it's taking the blame for a rule that isn't in
// the pool.
fn Planner.double_check(
  edit self,
  pool: Pool,
  evidence: Evidence,
  id: Size,
  refusals: Int,
) -> Example? {
  proved require @is_right(pool, evidence) and @progress.has_tried_to_eliminate(id)
  proved require evidence.statuses[id] == :undecided
  proved require refusals <= evidence.refusal_count(evidence.candidates[id])

  claim @is_right(pool, evidence) and @only_differs_at(old self, id)
  claim if result is some(question) {
    @may_ask(pool, evidence, question)
  } else {
    @progress.is_done_with(id) or @progress.is_held(id)
  }

  if @progress.stages[id] != :predicted { return none }
  if refusals < @options.refusals_to_confirm {
    width = evidence.candidates[id].scope().size
    if @search_within_limits(pool, evidence, id, :unasked(Trust { width })) is some(question) {
      return question
    }

    if not @progress.is_free(id) { return none }
    proof no_way_is_left(pool, evidence, id, @options.refusals_to_confirm)

    // The ways that were skipped for a smaller cause are only as sure as its explanations.
    held = in_doubt(evidence, id, other => not @progress.is_free(other))
    prove held.is_empty() or @progress.has_reached_a_limit(evidence, @options) by {
      if held.keys().first() is some(other) {
        prove held.has(other) and not @progress.is_free(other)
      }
    }

    if @has_way_despite(pool, evidence, id, held) { @progress.hold_back(id) }
    if not @progress.is_free(id) { return none }
  }

  @progress.mark_checked(id)
  none
}

// Whether a candidate has a way left to be double-checked once the `doubted` ones aren't trusted.
// It doesn't search if there are none.
fn Planner.has_way_despite(
  edit self,
  pool: Pool,
  evidence: Evidence,
  id: Size,
  take doubted: Set<Size>,
) -> Bool {
  proved require @is_right(pool, evidence)

  claim @is_right(pool, evidence)
    and @only_differs_at(old self, id)
    and @progress.stages == old @progress.stages
  claim if result { not (old doubted).is_empty() }
  claim if old @progress.has_given_up { @progress.has_given_up }

  width = evidence.candidates[id].scope().size
  not doubted.is_empty()
    and @progress.is_free(id)
    and @search_once(pool, evidence, id, :unasked(Trust { width, doubted })) is not none
}

// Searches for a question that both limits allow. If one of them is why nothing is found, the
// candidate is held.
fn Planner.search_within_limits(
  edit self,
  pool: Pool,
  evidence: Evidence,
  id: Size,
  novelty: Novelty,
) -> Example? {
  proved require @progress.holds_rightly(pool, evidence, @options)

  claim @progress.holds_rightly(pool, evidence, @options)
    and @only_differs_at(old self, id)
    and @progress.stages == old @progress.stages
  claim if result is some(question) {
    @may_ask(pool, evidence, question) and is_worth_asking(evidence, question, novelty)
  }

  // No way to break a stopped candidate is put to the expert.
  claim if result is not none {
    not has_spread_gaps(evidence.causes, evidence.candidates[id].scope(), @options.gap_limit)
  }

  claim if result is none and @progress.is_free(id) {
    every missed: Example { not is_sought(pool, evidence, id, novelty, missed) }
  }

  if not @progress.is_free(id) { return none }

  scope = evidence.candidates[id].scope()
  closed = closed_within(evidence, scope, @options.gap_limit)
  proof closed_sets_have_gaps(evidence, closed, scope, @options.gap_limit)
  has_stopped = is_stopped(evidence.causes, scope, @options.gap_limit)
  if not has_stopped and @search_once(pool, evidence, id, novelty, closed) is some(question) {
    // The question only shows this candidate's variables, so no other closed set matters.
    proof only_sets_within_matter(evidence, question, closed, scope, @options.gap_limit)
    return question
  }

  // The limit on gaps is only to blame if there would be something to ask without it.
  if @progress.is_free(id)
      and (has_stopped or not closed.is_empty())
      and @search_once(pool, evidence, id, novelty) is not none {
    @progress.hold_back(id)
  }

  none
}

// Runs one search, and holds the candidate if it gives up. It knows nothing of the limit on gaps,
// except for the `closed` sets that it's given.
fn Planner.search_once(
  edit self,
  pool: Pool,
  evidence: Evidence,
  id: Size,
  novelty: Novelty,
  closed: [List<Size>] = [],
) -> Example? {
  proved require are_of_causes(closed, evidence.causes)

  match find_breaking(pool, evidence, id, novelty, closed, @options.search_limit, edit @rng) {
    :found(example) => example
    :nothing => none
    :gave_up => {
      @progress.give_up(id)
      none
    }
  }
}
