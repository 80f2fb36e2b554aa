// Turns the evidence into what the caller is told.
import ./constraint { Constraint }
import ./evidence { Evidence, Status }
import ./example { Example }

// Each candidate is in exactly one of the first four lists, in the pool's order.
pub data Report {
  confirmed: List<Constraint>,
  eliminated: List<Constraint>,
  indistinguishable: List<Constraint>,  // No question can confirm or eliminate these.
  undecided: List<Constraint>,  // All that's unsettled is here until the questions have ended.

  // Refused examples that no remaining candidate explains.
  gaps: List<Example>,

  // At least one candidate in each group is a rule, but none of them is confirmed.
  alternatives: List<List<Constraint>>,

  // The confirmed constraints, and enough of the alternatives to have one from each group. Once the
  // questions have ended, these judge every example as the expert does, if the pool had every rule.
  model: List<Constraint>,
}

// `narrowing` is a refused example whose cause hasn't been found yet.
internal fn summarize(evidence: Evidence, narrowing: Example?, is_finished: Bool) -> Report {
  confirmed = with_status(evidence, :confirmed)
  unsettled = with_status(evidence, :undecided)
  groups = unconfirmed_explanations(evidence)
  Report {
    confirmed,
    eliminated: with_status(evidence, :eliminated),
    indistinguishable: if is_finished { unsettled } else { [] },
    undecided: if is_finished { [] } else { unsettled },
    gaps: gaps(evidence, narrowing),
    alternatives: groups.map(group => group.map(id => evidence.candidates[id])),
    model: confirmed + one_from_each(groups).map(id => evidence.candidates[id]),
  }
}

fn with_status(evidence: Evidence, wanted: Status) -> List<Constraint> {
  var found = List<Constraint>()
  for id, candidate in evidence.candidates {
    if evidence.statuses[id] == wanted { found.push(candidate) }
  }

  found
}

fn gaps(evidence: Evidence, narrowing: Example?) -> List<Example> {
  var found = evidence.causes.filter(cause => cause.is_gap()).map(cause => cause.example)

  // A caller may stop before a refusal has been narrowed, and still has to hear of it.
  if narrowing is some(refused) and evidence.broken_by(refused).is_empty() { found.push(refused) }
  found
}

// Returns the explanations of each cause that no confirmed constraint explains, without repeats.
fn unconfirmed_explanations(evidence: Evidence) -> List<List<Size>> {
  var groups = Set<List<Size>>()
  for cause in evidence.causes {
    if not cause.is_gap() and cause.explanations.all(id => evidence.statuses[id] != :confirmed) {
      groups.add(cause.explanations)
    }
  }

  groups.keys()
}

// Picks candidates until each group has one. It prefers those that are in the most groups, so that
// "before" is picked in place of both "different" and "not after".
fn one_from_each(groups: [List<Size>]) -> List<Size> {
  var group_counts = Map<Size, Int>()
  for group in groups {
    for id in group { group_counts.increment(id) }
  }

  var picked = Set<Size>()
  for group in groups {
    if group.any(id => picked.has(id)) { continue }
    picked.add(
      group.max_by(id => group_counts.get(id) else panic("it was counted"))
        else panic("a gap isn't a group")
    )
  }

  picked.keys().sorted()
}
