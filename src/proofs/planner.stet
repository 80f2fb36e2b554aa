// Why a search that finds nothing takes a candidate to its next stage.
part of planner

proof fn no_way_is_left(pool: Pool, evidence: Evidence, id: Size, wanted: Int) {
  require id < evidence.statuses.size and evidence.statuses[id] == :undecided
  require every example: Example {
    not is_sought(
      pool,
      evidence,
      id,
      :unasked(Trust { width: evidence.candidates[id].scope().size }),
      example,
    )
  }

  claim evidence.is_double_checked(pool, id, wanted)

  // A known rule is another confirmed constraint, and an unnarrowed refusal is an earlier one.
  width = evidence.candidates[id].scope().size
  prove every example: Example {
    respects_given(evidence, example, :unasked(Trust { width }))
      or evidence.is_off_limits(example, id)
  }

  // Any other way is ruled out by a cause.
  prove every example: Example {
    if not is_worth_asking(evidence, example, :unasked(Trust { width })) {
      evidence.is_off_limits(example, id) or evidence.predicts_smaller_refusal(example, width)
    }
  } by {
    ruled_out_way_cannot_count(evidence, id, width, example)
  }
}

proof fn ruled_out_way_cannot_count(evidence: Evidence, id: Size, width: Size, example: Example) {
  require id < evidence.statuses.size and evidence.statuses[id] == :undecided
  require not is_worth_asking(evidence, example, :unasked(Trust { width }))

  claim evidence.is_off_limits(example, id) or evidence.predicts_smaller_refusal(example, width)

  // If a cause isn't trusted, its explanations are all confirmed, so look at the first.
  prove every cause in evidence.causes {
    if is_ruled_out_by(evidence, cause, example, :unasked(Trust { width })) {
      evidence.is_off_limits(example, id) or evidence.predicts_smaller_refusal(example, width)
    }
  } by {
    prove cause.is_gap() or cause.explanations.has(cause.explanations[0])
  }
}

proof fn nothing_could_be_accepted(pool: Pool, evidence: Evidence, id: Size) {
  require id < evidence.candidates.size
  require every example: Example { not is_sought(pool, evidence, id, :unpredicted, example) }

  claim evidence.cannot_settle(pool, evidence.candidates[id])
}
