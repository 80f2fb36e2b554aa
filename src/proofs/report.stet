// Lemmas for the report's claims.
part of report

proof fn each_has_one_status(candidates: [Constraint], statuses: [Status]) {
  require candidates.size <= statuses.size

  claim is_permutation(
    having(candidates, statuses, :confirmed)
      + having(candidates, statuses, :eliminated)
      + having(candidates, statuses, :undecided),
    candidates,
  )

  if candidates.size > 0 {
    each_has_one_status(candidates[..candidates.size - 1], statuses)
  }
}

proof fn no_explanations_means_unexplained(
  evidence: Evidence,
  explanations: [Size],
  refused: Example,
) {
  require every id in explanations { id < evidence.candidates.size }
  require every id, candidate in evidence.candidates {
    explanations.has(id) == (evidence.statuses[id] != :eliminated and candidate.forbids(refused))
  }

  claim explanations.is_empty() == evidence.cannot_explain(refused)

  if explanations.first() is some(id) {
    prove explanations.has(id) and evidence.candidates[id].forbids(refused)
  }
}
