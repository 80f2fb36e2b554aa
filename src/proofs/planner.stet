// Why a stage that a candidate has reached stays true as more answers come in.
part of planner

proof fn no_way_is_left(pool: Pool, evidence: Evidence, id: Size, wanted: Int) {
  require id < evidence.statuses.size and evidence.statuses[id] == :undecided
  require every example: Example {
    not is_sought(
      pool,
      evidence,
      id,
      :unasked(evidence.candidates[id].scope().size, Set()),
      example,
    )
  }

  claim evidence.is_double_checked(pool, id, wanted)

  // A known rule is another confirmed constraint, and an unnarrowed refusal is an earlier one.
  width = evidence.candidates[id].scope().size
  prove every example: Example {
    respects_given(evidence, example, :unasked(width, Set())) or evidence.is_off_limits(example, id)
  }

  // Any other way is ruled out by a cause.
  prove every example: Example {
    if not is_worth_asking(evidence, example, :unasked(width, Set())) {
      evidence.is_off_limits(example, id) or evidence.predicts_smaller_refusal(example, width)
    }
  } by {
    ruled_out_way_cannot_count(evidence, id, width, example)
  }
}

proof fn ruled_out_way_cannot_count(evidence: Evidence, id: Size, width: Size, example: Example) {
  require id < evidence.statuses.size and evidence.statuses[id] == :undecided
  require not is_worth_asking(evidence, example, :unasked(width, Set()))

  claim evidence.is_off_limits(example, id) or evidence.predicts_smaller_refusal(example, width)

  // If a cause isn't trusted, its explanations are all confirmed, so look at the first.
  prove every cause in evidence.causes {
    if is_ruled_out_by(evidence, cause, example, :unasked(width, Set())) {
      evidence.is_off_limits(example, id) or evidence.predicts_smaller_refusal(example, width)
    }
  } by {
    agreeing_is_containing(cause.example, cause.positions)
    prove cause.is_gap() or cause.explanations.has(cause.explanations[0])
  }
}

internal proof fn double_checks_last(pool: Pool, was: Evidence, now: Evidence, wanted: Int) {
  require now.builds_on(was) and now.has_no_new_gap(was)

  claim every id, _ in was.candidates {
    if was.is_double_checked(pool, id, wanted) { now.is_double_checked(pool, id, wanted) }
  } by {
    refusals_only_grow(was.causes, now.causes, was.candidates[id])
    prove every example: Example {
      if was.is_off_limits(example, id) { now.is_off_limits(example, id) }
    }

    smaller_predictions_last(was, now)
  }
}

proof fn smaller_predictions_last(was: Evidence, now: Evidence) {
  require now.builds_on(was) and now.has_no_new_gap(was)

  claim every example: Example {
    every count: Int {
      if was.predicts_smaller_refusal(example, count) {
        now.predicts_smaller_refusal(example, count)
      }
    }
  }
}

proof fn refusals_only_grow(was: [Cause], now: [Cause], candidate: Constraint) {
  require now.size >= was.size and every at, cause in was { now[at].example == cause.example }

  claim was.count(cause => candidate.forbids(cause.example))
    <= now.count(cause => candidate.forbids(cause.example))

  if was.size > 0 { refusals_only_grow(was[1..], now[1..], candidate) }
}

proof fn nothing_could_be_accepted(pool: Pool, evidence: Evidence, id: Size) {
  require id < evidence.candidates.size
  require every example: Example { not is_sought(pool, evidence, id, :unpredicted, example) }

  claim evidence.cannot_settle(pool, evidence.candidates[id])
}

// A cause only loses explanations, so it predicts at least as much until it becomes a gap.
internal proof fn predictions_last(pool: Pool, was: Evidence, now: Evidence) {
  require now.builds_on(was) and now.has_no_new_gap(was)

  claim every candidate in was.candidates {
    if was.cannot_settle(pool, candidate) { now.cannot_settle(pool, candidate) }
  }
}

// A gap stays one, so counting them shows whether there's a new one.
internal proof fn counting_finds_new_gaps(was: Evidence, now: Evidence) {
  require now.builds_on(was) and now.causes.size == was.causes.size

  claim now.has_no_new_gap(was)
    or now.causes.count(cause => cause.is_gap()) > was.causes.count(cause => cause.is_gap())

  prove every at, cause in was.causes {
    if cause.is_gap() { now.causes[at].is_gap() }
  } by {
    prove cause.explanations.has(now.causes[at].explanations[0])
  }
}
