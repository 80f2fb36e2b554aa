// Lemmas for the report's claims.
part of report

proof fn each_has_one_verdict(candidates: [Constraint], statuses: [Status], finished: Set<Size>) {
  require candidates.size <= statuses.size

  claim is_permutation(
    having(candidates, statuses, finished, :confirmed)
      + having(candidates, statuses, finished, :eliminated)
      + having(candidates, statuses, finished, :indistinguishable)
      + having(candidates, statuses, finished, :undecided),
    candidates,
  )

  if candidates.size > 0 {
    each_has_one_verdict(candidates[..candidates.size - 1], statuses, finished)
  }
}

proof fn eliminated_are_broken(
  candidates: [Constraint],
  statuses: [Status],
  accepted: [Example],
  finished: Set<Size>,
) {
  require candidates.size <= statuses.size and every id, candidate in candidates {
    (statuses[id] == :eliminated) == accepted.any(example => candidate.forbids(example))
  }

  claim identical(
    having(candidates, statuses, finished, :eliminated),
    candidates.filter(candidate => accepted.any(example => candidate.forbids(example))),
  )

  if candidates.size > 0 {
    eliminated_are_broken(candidates[..candidates.size - 1], statuses, accepted, finished)
  }
}

proof fn no_explanations_means_unexplained(
  evidence: Evidence,
  explanations: [Size],
  refused: Example,
) {
  require every id in explanations { id < evidence.candidates.size }
  require every id, candidate in evidence.candidates {
    explanations.has(id) == (evidence.statuses[id] != :eliminated and candidate.forbids(refused))
  }

  claim explanations.is_empty() == evidence.cannot_explain(refused)

  if explanations.first() is some(id) {
    prove explanations.has(id) and evidence.candidates[id].forbids(refused)
  }
}
