// Turns the evidence into what the caller is told.
import ./constraint { Constraint }
import ./evidence { Evidence, Status }
import ./example { Example }

// Each candidate is in exactly one of the first four lists, in the pool's order.
pub data Report {
  confirmed: List<Constraint>,
  eliminated: List<Constraint>,
  indistinguishable: List<Constraint>,  // No question can confirm or eliminate these.
  undecided: List<Constraint>,  // All that's unsettled is here until the questions have ended.

  // Refused examples that no remaining candidate explains.
  gaps: List<Example>,

  // At least one candidate in each group is a rule, but none of them is confirmed.
  alternatives: List<List<Constraint>>,

  // The confirmed constraints, and enough of the alternatives to have one from each group. Once the
  // questions have ended, these judge every example as the expert does, if the pool had every rule.
  model: List<Constraint>,
}

// `narrowing` is a refused example whose cause hasn't been found yet.
internal fn summarize(evidence: Evidence, narrowing: Example?, is_finished: Bool) -> Report {
  // A candidate is reported as eliminated exactly when an accepted example breaks it.
  claim identical(
    result.eliminated,
    evidence.candidates.filter(
      candidate => evidence.accepted.any(example => candidate.forbids(example))
    ),
  )

  claim identical(result.confirmed, with_status(evidence, :confirmed))
  claim identical(result.gaps, gaps(evidence, narrowing))

  confirmed = with_status(evidence, :confirmed)
  unsettled = with_status(evidence, :undecided)
  groups = unconfirmed_explanations(evidence)
  Report {
    confirmed,
    eliminated: with_status(evidence, :eliminated),
    indistinguishable: if is_finished { unsettled } else { [] },
    undecided: if is_finished { [] } else { unsettled },
    gaps: gaps(evidence, narrowing),
    alternatives: groups.map(group => group.map(id => evidence.candidates[id])),
    model: confirmed + one_from_each(groups).map(id => evidence.candidates[id]),
  }
}

fn with_status(evidence: Evidence, wanted: Status) -> List<Constraint> {
  claim every listed in result {
    any id, candidate in evidence.candidates {
      identical(candidate, listed) and evidence.statuses[id] == wanted
    }
  }

  claim every id, candidate in evidence.candidates {
    if evidence.statuses[id] == wanted { result.any(listed => identical(candidate, listed)) }
  }

  var found = List<Constraint>()
  for id, candidate in evidence.candidates {
    if evidence.statuses[id] == wanted { found.push(candidate) }
  }

  found
}

fn gaps(evidence: Evidence, narrowing: Example?) -> List<Example> {
  // The gaps are just the refusals that no remaining candidate explains.
  claim every gap in result {
    evidence.cannot_explain(gap)
      and (narrowing == gap or evidence.causes.any(cause => cause.example == gap))
  }

  claim every cause in evidence.causes {
    if evidence.cannot_explain(cause.example) { result.has(cause.example) }
  }

  claim if narrowing is some(refused) and evidence.cannot_explain(refused) { result.has(refused) }

  prove every cause in evidence.causes {
    cause.is_gap() == evidence.cannot_explain(cause.example)
  } by {
    no_explanations_means_unexplained(evidence, cause.explanations, cause.example)
  }

  var found = evidence.causes.filter(cause => cause.is_gap()).map(cause => cause.example)

  // A caller may stop before a refusal has been narrowed, and still has to hear of it.
  if narrowing is some(refused) {
    explanations = evidence.broken_by(refused)
    proof no_explanations_means_unexplained(evidence, explanations, refused)
    if explanations.is_empty() { found.push(refused) }
  }

  found
}

proof fn no_explanations_means_unexplained(
  evidence: Evidence,
  explanations: [Size],
  refused: Example,
) {
  require every id in explanations { id < evidence.candidates.size }
  require every id, candidate in evidence.candidates {
    explanations.has(id) == (evidence.statuses[id] != :eliminated and candidate.forbids(refused))
  }

  claim explanations.is_empty() == evidence.cannot_explain(refused)

  if explanations.first() is some(id) {
    prove explanations.has(id) and evidence.candidates[id].forbids(refused)
  }
}

// Returns the explanations of each cause that no confirmed constraint explains, without repeats.
fn unconfirmed_explanations(evidence: Evidence) -> List<List<Size>> {
  var groups = Set<List<Size>>()
  for cause in evidence.causes {
    if not cause.is_gap() and cause.explanations.all(id => evidence.statuses[id] != :confirmed) {
      groups.add(cause.explanations)
    }
  }

  groups.keys()
}

// Picks candidates until each group has one. It prefers those that are in the most groups, so that
// "before" is picked in place of both "different" and "not after".
fn one_from_each(groups: [List<Size>]) -> List<Size> {
  var group_counts = Map<Size, Int>()
  for group in groups {
    for id in group { group_counts.increment(id) }
  }

  var picked = Set<Size>()
  for group in groups {
    if group.any(id => picked.has(id)) { continue }
    picked.add(
      group.max_by(id => group_counts.get(id) else panic("it was counted"))
        else panic("a gap isn't a group")
    )
  }

  picked.keys().sorted()
}
