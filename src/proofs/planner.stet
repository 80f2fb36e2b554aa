// Why a stage that a candidate has reached stays true as more answers come in.
part of planner

proof fn no_way_is_left(pool: Pool, evidence: Evidence, id: Size, wanted: Int) {
  require id < evidence.statuses.size and evidence.statuses[id] == :undecided
  require every example: Example { not is_sought(pool, evidence, id, :unasked, example) }

  claim evidence.is_double_checked(pool, id, wanted)

  prove every example: Example {
    if pool.allows(example) and evidence.candidates[id].forbids(example) {
      evidence.is_off_limits(example, id)
    }
  } by {
    prove not is_sought(pool, evidence, id, :unasked, example)
    prove not is_worth_asking(evidence, example, :unasked)
    prove every cause in evidence.causes {
      if is_ruled_out_by(evidence, cause, example, :unasked) { evidence.is_off_limits(example, id) }
    } by {
      prove cause.example.shows_just(cause.positions)
      prove not example.contains(cause.example)
      prove cause.explanations.size > 0
      prove evidence.statuses[cause.explanations[0]] == :confirmed
    }
  }
}

internal proof fn double_checks_last(pool: Pool, was: Evidence, now: Evidence, wanted: Int) {
  require now.builds_on(was)

  claim every id, _ in was.candidates {
    if was.is_double_checked(pool, id, wanted) { now.is_double_checked(pool, id, wanted) }
  } by {
    refusals_only_grow(was.causes, now.causes, was.candidates[id])
    prove every example: Example {
      if was.is_off_limits(example, id) { now.is_off_limits(example, id) }
    }
  }
}

proof fn refusals_only_grow(was: [Cause], now: [Cause], candidate: Constraint) {
  require now.size >= was.size and every at, cause in was { now[at].example == cause.example }

  claim was.count(cause => candidate.forbids(cause.example))
    <= now.count(cause => candidate.forbids(cause.example))

  if was.size > 0 { refusals_only_grow(was[1..], now[1..], candidate) }
}
