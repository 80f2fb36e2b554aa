// Turns the evidence into what the caller is told.
part proofs/report

import ./constraint { Constraint, breaks_any }
import ./evidence { Evidence, Status }
import ./example { Example }
import ./history { Answered }
import ./refusal { Cause }

// Each candidate is in exactly one of the first four lists, in the pool's order.
pub data Report {
  confirmed: List<Constraint>,
  eliminated: List<Constraint>,
  indistinguishable: List<Constraint>,  // No question can confirm or eliminate these.

  // All that's unsettled is here until the questions have ended. After that, it's what a limit kept
  // from being settled, or from getting its double checks.
  undecided: List<Constraint>,

  // Refused examples that no remaining candidate explains.
  gaps: List<Example>,

  // At least one candidate in each group is a rule, but none of them is confirmed.
  alternatives: List<List<Constraint>>,

  // The confirmed constraints, and enough of the alternatives to have one from each group. If the
  // pool had every rule and nothing is undecided, these judge every example as the expert does.
  model: List<Constraint>,

  // The earlier answers as they were given, and then the interview's own in order.
  history: List<Answered> = [],
}

// Which of a report's lists a candidate is in.
type Verdict = confirmed | eliminated | indistinguishable | undecided

// `being_narrowed` is a refused example whose cause hasn't been found yet, and `finished` has the
// candidates that no question can settle.
internal fn summarize(
  evidence: Evidence,
  being_narrowed: Example?,
  finished: Set<Size>,
  take history: List<Answered>,
) -> Report {
  // A candidate is reported as eliminated exactly when an accepted example breaks it.
  claim identical(
    result.eliminated,
    evidence.candidates.filter(
      candidate => evidence.accepted.any(example => candidate.forbids(example))
    ),
  )

  claim identical(result.gaps, gaps(evidence, being_narrowed))

  // Each candidate is listed once, and in the list that its status calls for.
  claim is_permutation(
    result.confirmed + result.eliminated + result.indistinguishable + result.undecided,
    evidence.candidates,
  )
  claim identical(result.confirmed, with_verdict(evidence, finished, :confirmed))
  claim identical(result.indistinguishable, with_verdict(evidence, finished, :indistinguishable))
  claim identical(result.undecided, with_verdict(evidence, finished, :undecided))
  claim result.undecided.is_empty()
    == every id, status in evidence.statuses { status != :undecided or finished.has(id) }

  // The groups are just the explanations of the causes that no confirmed constraint explains.
  claim every group in result.alternatives {
    any cause in evidence.causes {
      is_ambiguous(evidence, cause) and identical(group, look_up(evidence, cause.explanations))
    }
  }

  claim every cause in evidence.causes {
    if is_ambiguous(evidence, cause) {
      any group in result.alternatives { identical(group, look_up(evidence, cause.explanations)) }
    }
  }

  // The model has the confirmed constraints, a member of each group, and nothing else.
  claim every rule in result.confirmed { rule.is_one_of(result.model) }
  claim every group in result.alternatives { group.any(member => member.is_one_of(result.model)) }
  claim every rule in result.model {
    rule.is_one_of(result.confirmed) or result.alternatives.any(group => rule.is_one_of(group))
  }

  claim result.model.size <= result.confirmed.size + result.alternatives.size

  // A solver is never denied what the expert accepted, or allowed a cause that isn't a gap.
  claim every example in evidence.accepted { not breaks_any(example, result.model) }
  claim every cause in evidence.causes {
    cause.is_gap() or cause.explanations.any(id => evidence.candidates[id].is_one_of(result.model))
  }

  proof each_has_one_verdict(evidence.candidates, evidence.statuses, finished)
  proof eliminated_are_broken(evidence.candidates, evidence.statuses, evidence.accepted, finished)
  confirmed = with_verdict(evidence, finished, :confirmed)
  groups = unconfirmed_explanations(evidence)
  alternatives = groups.map(group => look_up(evidence, group))
  picked = look_up(evidence, one_from_each(groups))

  prove every rule in picked { alternatives.any(group => rule.is_one_of(group)) }
  prove every example in evidence.accepted { not breaks_any(example, picked) }
  Report {
    confirmed,
    eliminated: with_verdict(evidence, finished, :eliminated),
    indistinguishable: with_verdict(evidence, finished, :indistinguishable),
    undecided: with_verdict(evidence, finished, :undecided),
    gaps: gaps(evidence, being_narrowed),
    alternatives,
    model: confirmed + picked,
    history,
  }
}

fn look_up(evidence: Evidence, ids: [Size]) -> List<Constraint> {
  claim result.size == ids.size
  claim every at, id in ids {
    id < evidence.candidates.size and identical(result[at], evidence.candidates[id])
  }

  ids.map(id => evidence.candidates[id])
}

table verdict(status: Status, is_finished: Bool) -> Verdict {
  :confirmed  | _     => :confirmed
  :eliminated | _     => :eliminated
  :undecided  | true  => :indistinguishable
  :undecided  | false => :undecided
}

// The candidates that have a verdict, in the pool's order.
spec fn having(
  candidates: [Constraint],
  statuses: [Status],
  finished: Set<Size>,
  wanted: Verdict,
) -> [Constraint] {
  last = candidates.last() else return []
  id = candidates.size - 1
  having(candidates[..id], statuses, finished, wanted)
    + if statuses.get(id) is some(status) and verdict(status, finished.has(id)) == wanted {
      [last]
    } else {
      []
    }
}

fn with_verdict(evidence: Evidence, finished: Set<Size>, wanted: Verdict) -> List<Constraint> {
  claim identical(result, having(evidence.candidates, evidence.statuses, finished, wanted))
  claim every listed in result {
    any id, candidate in evidence.candidates {
      identical(candidate, listed) and verdict(evidence.statuses[id], finished.has(id)) == wanted
    }
  }

  claim every id, candidate in evidence.candidates {
    if verdict(evidence.statuses[id], finished.has(id)) == wanted {
      result.any(listed => identical(candidate, listed))
    }
  }

  claim result.is_empty()
    == every id, status in evidence.statuses { verdict(status, finished.has(id)) != wanted }

  var found = List<Constraint>()
  for id, candidate in evidence.candidates {
    if verdict(evidence.statuses[id], finished.has(id)) == wanted { found.push(candidate) }
  }

  found
}

internal spec fn gap_examples(causes: [Cause]) -> [Example] {
  causes.filter(cause => cause.is_gap()).map(cause => cause.refusal.example)
}

fn gaps(evidence: Evidence, being_narrowed: Example?) -> List<Example> {
  claim gap_examples(evidence.causes).is_prefix_of(result)
  claim if being_narrowed is none and evidence.unnarrowed.is_empty() {
    result == gap_examples(evidence.causes)
  }

  // The gaps are just the refusals that no remaining candidate explains.
  claim every gap in result {
    evidence.cannot_explain(gap) and (being_narrowed == gap or evidence.keeps(gap))
  }

  claim every cause in evidence.causes {
    if evidence.cannot_explain(cause.refusal.example) { result.has(cause.refusal.example) }
  }

  claim every refusal in evidence.unnarrowed {
    if evidence.cannot_explain(refusal.example) { result.has(refusal.example) }
  }

  claim if being_narrowed is some(refused) and evidence.cannot_explain(refused) {
    result.has(refused)
  }

  prove every cause in evidence.causes {
    cause.is_gap() == evidence.cannot_explain(cause.refusal.example)
  } by {
    no_explanations_means_unexplained(evidence, cause.explanations, cause.refusal.example)
  }

  var found = evidence.causes.filter(cause => cause.is_gap()).map(cause => cause.refusal.example)

  // A caller may stop before a refusal has been narrowed, and still has to hear of it.
  if being_narrowed is some(refused) and has_no_explanation(evidence, refused) {
    found.push(refused)
  }

  found + evidence.unnarrowed
    .filter(refusal => has_no_explanation(evidence, refusal.example))
    .map(refusal => refusal.example)
}

fn has_no_explanation(evidence: Evidence, refused: Example) -> Bool {
  claim result == evidence.cannot_explain(refused)

  explanations = evidence.broken_by(refused)
  explanations.is_empty()
}

spec fn is_ambiguous(evidence: Evidence, cause: Cause) -> Bool {
  cause.explanations.size > 0
    and not cause.explanations.any(id => evidence.statuses.get(id) == :confirmed)
}

// Returns the explanations of each cause that no confirmed constraint explains, without repeats.
fn unconfirmed_explanations(evidence: Evidence) -> List<List<Size>> {
  claim every group in result {
    any cause in evidence.causes {
      is_ambiguous(evidence, cause) and cause.explanations == group
    }
  }

  claim every cause in evidence.causes {
    if is_ambiguous(evidence, cause) { result.has(cause.explanations) }
  }

  var groups = Set<List<Size>>()
  for cause in evidence.causes {
    if not cause.is_gap() and cause.explanations.all(id => evidence.statuses[id] != :confirmed) {
      groups.add(cause.explanations)
    }
  }

  groups.keys()
}

// Picks candidates until each group has one. It prefers those that are in the most groups, so that
// "before" is picked in place of both "different" and "not after".
fn one_from_each(groups: [List<Size>]) -> List<Size> {
  claim every group in groups { group.any(id => result.has(id)) }
  claim every id in result { groups.any(group => group.has(id)) }
  claim result.size <= groups.size

  var group_counts = Map<Size, Int>()
  for group in groups {
    for id in group { group_counts.increment(id) }
  }

  var picked = Set<Size>()
  for at, group in groups {
    invariant every done in groups[..at] { done.any(id => picked.has(id)) }
    invariant every id: Size {
      if picked.has(id) { groups.any(each => each.has(id)) }
    }

    if group.any(id => picked.has(id)) { continue }
    picked.add(
      group.max_by(id => group_counts.get(id) else panic("it was counted"))
        else panic("a gap isn't a group")
    )
  }

  picked.keys().sorted()
}
