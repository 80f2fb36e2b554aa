// Keeps the expert from being led through every value that a missing rule forbids.
//
// A set of variables is *closed* once enough gaps show exactly those. From then on, they're only
// shown together with values that have been accepted together.
//
// A wide candidate has too many sets of variables to close them one by one. So it's *stopped* once
// enough gaps are spread among them, and no more ways to break it are sought.
part proofs/gaps

import ./evidence { Evidence }
import ./example { Example }
import ./refusal { Cause }

internal spec fn gap_count(causes: [Cause], positions: [Size]) -> Int {
  causes.count(cause => cause.is_gap() and cause.refusal.positions == positions)
}

internal spec fn is_anything_closed(evidence: Evidence, gap_limit: Int) -> Bool {
  opaque

  any cause in evidence.causes {
    cause.is_gap() and gap_count(evidence.causes, cause.refusal.positions) >= gap_limit
  }
}

// Whether a cause is a gap that shows several of these variables, but not all, and no others.
internal fn is_gap_among(cause: Cause, scope: [Size]) -> Bool {
  cause.is_gap()
    and 1 < cause.refusal.positions.size < scope.size
    and cause.refusal.is_within(scope)
}

// Whether enough gaps are among these variables, and two of them show different ones.
internal spec fn has_spread_gaps(causes: [Cause], scope: [Size], gap_limit: Int) -> Bool {
  opaque

  causes.count(cause => is_gap_among(cause, scope)) >= gap_limit and any one in causes {
    is_gap_among(one, scope) and any other in causes {
      is_gap_among(other, scope) and other.refusal.positions != one.refusal.positions
    }
  }
}

internal spec fn is_anything_stopped(evidence: Evidence, gap_limit: Int) -> Bool {
  opaque

  any candidate in evidence.candidates {
    has_spread_gaps(evidence.causes, candidate.scope(), gap_limit)
  }
}

// Whether a candidate with these variables is stopped. Gaps that all show the same ones close them
// instead, which leaves the candidate a chance of being settled.
internal fn is_stopped(causes: [Cause], scope: [Size], gap_limit: Int) -> Bool {
  claim result == has_spread_gaps(causes, scope, gap_limit)

  first = causes.first_where(cause => is_gap_among(cause, scope)) else return false
  causes.count(cause => is_gap_among(cause, scope)) >= gap_limit
    and causes.any(
      cause => is_gap_among(cause, scope) and cause.refusal.positions != first.refusal.positions
    )
}

// Whether an example gives no new values to a closed set of variables.
internal spec fn spares_closed(evidence: Evidence, example: Example, gap_limit: Int) -> Bool {
  opaque

  every cause in evidence.causes {
    if cause.is_gap() and gap_count(evidence.causes, cause.refusal.positions) >= gap_limit {
      has_no_new_values(evidence, example, cause.refusal.positions)
    }
  }
}

// Whether an example leaves out one of these variables, or one accepted example had its values.
internal spec fn has_no_new_values(
  evidence: Evidence,
  example: Example,
  positions: [Size],
) -> Bool {
  opaque

  (any position in positions { not example.shows(position) }) or any earlier in evidence.accepted {
    every position in positions { earlier.at(position) == example.at(position) }
  }
}

// Whether that's so for each of these sets.
internal spec fn spares(evidence: Evidence, example: Example, sets: [List<Size>]) -> Bool {
  opaque

  every positions in sets { has_no_new_values(evidence, example, positions) }
}

// Whether it's so for each gap's variables, apart from those that had new values in `core` already.
internal spec fn adds_no_new_values(evidence: Evidence, core: Example, example: Example) -> Bool {
  opaque

  every cause in evidence.causes {
    if cause.is_gap() and has_no_new_values(evidence, core, cause.refusal.positions) {
      has_no_new_values(evidence, example, cause.refusal.positions)
    }
  }
}

// Whether each of these sets is the variables of some cause.
internal spec fn are_of_causes(sets: [List<Size>], causes: [Cause]) -> Bool {
  opaque

  every positions in sets { causes.any(cause => cause.refusal.positions == positions) }
}

spec fn is_subset(positions: [Size], scope: [Size]) -> Bool {
  positions.all(position => scope.has(position))
}

internal spec fn are_closed_within(
  sets: [List<Size>],
  causes: [Cause],
  scope: [Size],
  gap_limit: Int,
) -> Bool {
  opaque

  every positions: List<Size> {
    sets.has(positions)
      == (is_subset(positions, scope) and gap_count(causes, positions) >= gap_limit)
  }
}

// Returns the closed sets whose variables are all in `scope`.
internal fn closed_within(evidence: Evidence, scope: [Size], gap_limit: Int) -> List<List<Size>> {
  proved require gap_limit >= 1

  claim are_closed_within(result, evidence.causes, scope, gap_limit)

  var counts = Map<List<Size>, Int>(), closed = List<List<Size>>()
  for done, cause in evidence.causes {
    invariant every positions: List<Size> {
      if is_subset(positions, scope) {
        (counts.get(positions) else 0) == gap_count(evidence.causes[..done], positions)
      }
    }

    invariant every positions: List<Size> {
      closed.has(positions)
        == (is_subset(positions, scope) and (counts.get(positions) else 0) >= gap_limit)
    }

    if not cause.is_gap() or not cause.refusal.is_within(scope) { continue }
    counts.increment(cause.refusal.positions)
    if counts.get(cause.refusal.positions) == gap_limit { closed.push(cause.refusal.positions) }
  }

  closed
}

// Returns a closed set of variables that an example gives new values to.
internal fn closed_with_new_values(
  evidence: Evidence,
  example: Example,
  gap_limit: Int,
) -> List<Size>? {
  proved require gap_limit >= 1

  claim (result is none) == spares_closed(evidence, example, gap_limit)

  shown = example.shown()
  closed = closed_within(evidence, shown, gap_limit)
  proof shown_sets_decide(evidence, example, closed, shown, gap_limit)
  closed.first_where(positions => not evidence.has_accepted(example, positions))
}
