// Why a stage that a candidate has reached stays true as more answers come in.
part of progress

proof fn refusals_only_grow(was: [Cause], now: [Cause], candidate: Constraint) {
  require now.size >= was.size
    and every at, cause in was { now[at].refusal.example == cause.refusal.example }

  claim was.count(cause => candidate.forbids(cause.refusal.example))
    <= now.count(cause => candidate.forbids(cause.refusal.example))

  if was.size > 0 { refusals_only_grow(was[1..], now[1..], candidate) }
}

// Whether each cause that has become a gap is listed, as it was.
spec fn lists_new_gaps(listed: [Cause], was: Evidence, now: Evidence) -> Bool {
  now.causes.size >= was.causes.size and every at, cause in was.causes {
    cause.is_gap() or not now.causes[at].is_gap() or listed.has(cause)
  }
}

// A candidate stays predicted, and stays checked, unless one of the new gaps is within its
// variables. Those are the ones that `reopen` leaves alone.
internal proof fn stages_last(
  pool: Pool,
  was: Evidence,
  now: Evidence,
  new_gaps: [Cause],
  wanted: Int,
) {
  require now.builds_on(was) and lists_new_gaps(new_gaps, was, now)

  claim every id, candidate in was.candidates {
    if not has_any_within(new_gaps, candidate.scope()) {
      (if was.cannot_settle(pool, candidate) { now.cannot_settle(pool, candidate) })
        and if was.is_double_checked(pool, id, wanted) { now.is_double_checked(pool, id, wanted) }
    }
  } by {
    stays_predicted(pool, was, now, candidate)
    stays_checked(pool, was, now, id, wanted)
  }
}

spec fn has_no_new_gap_within(was: Evidence, now: Evidence, scope: [Size]) -> Bool {
  now.causes.size >= was.causes.size and every at, cause in was.causes {
    cause.is_gap() or not now.causes[at].is_gap() or not cause.refusal.is_within(scope)
  }
}

// Whatever breaks a candidate has a part that does so with just its variables. Only a cause among
// those can predict that the part is refused, and then it predicts the same of the whole.
proof fn stays_predicted(pool: Pool, was: Evidence, now: Evidence, candidate: Constraint) {
  require now.builds_on(was) and has_no_new_gap_within(was, now, candidate.scope())

  claim if was.cannot_settle(pool, candidate) { now.cannot_settle(pool, candidate) }

  if was.cannot_settle(pool, candidate) {
    prove every example: Example {
      if pool.allows(example) and candidate.forbids(example) { now.predicts_refusal(example) }
    } by {
      part = example.part_at(candidate.scope())
      part_breaks_too(pool, candidate, example)
      prove was.predicts_refusal(part)
      group_still_predicts(was, now, candidate.scope(), part, example)
    }
  }
}

proof fn stays_checked(pool: Pool, was: Evidence, now: Evidence, id: Size, wanted: Int) {
  require id < was.candidates.size
  require now.builds_on(was) and has_no_new_gap_within(was, now, was.candidates[id].scope())

  claim if was.is_double_checked(pool, id, wanted) { now.is_double_checked(pool, id, wanted) }

  candidate = was.candidates[id]
  width = candidate.scope().size
  refusals_only_grow(was.causes, now.causes, candidate)
  if was.is_double_checked(pool, id, wanted) and was.refusal_count(candidate) < wanted {
    prove every example: Example {
      if pool.allows(example) and candidate.forbids(example) {
        now.is_off_limits(example, id) or now.predicts_smaller_refusal(example, width)
      }
    } by {
      part = example.part_at(candidate.scope())
      part_breaks_too(pool, candidate, example)
      prove was.is_off_limits(part, id) or was.predicts_smaller_refusal(part, width)
      group_still_predicts(was, now, candidate.scope(), part, example)
    }
  }
}

proof fn part_breaks_too(pool: Pool, candidate: Constraint, whole: Example) {
  require pool.allows(whole) and candidate.forbids(whole)

  claim pool.allows(whole.part_at(candidate.scope()))
  claim candidate.forbids(whole.part_at(candidate.scope()))

  only_its_variables_matter(candidate, whole, whole.part_at(candidate.scope()))
}

// A group that a part breaks is on the part's own variables, so its cause isn't one of the new
// gaps.
proof fn group_still_predicts(
  was: Evidence,
  now: Evidence,
  scope: [Size],
  part: Example,
  whole: Example,
) {
  require now.builds_on(was) and has_no_new_gap_within(was, now, scope) and whole.contains(part)
  require every position: Size {
    if part.shows(position) { scope.has(position) }
  }

  claim every at, cause in was.causes {
    if not cause.is_gap() and cause.explanations.all(id => was.candidates[id].forbids(part)) {
      not now.causes[at].is_gap()
        and now.causes[at].explanations.all(id => now.candidates[id].forbids(whole))
    }
  } by {
    first = cause.explanations[0]
    explanation_spans_cause(was, at, first)
    breaking_shows_each_variable(was.candidates[first], part)
    prove cause.refusal.is_within(scope)
    prove every id in now.causes[at].explanations { now.candidates[id].forbids(whole) } by {
      whole_breaks_what_part_does(was.candidates[id], whole, part)
    }
  }
}
