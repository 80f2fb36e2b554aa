// Keeps the expert from being led through every value that a missing rule forbids.
//
// A set of variables is *closed* once enough gaps show exactly those. From then on, they're only
// shown together with values that have been accepted together.
import ./evidence { Cause, Evidence }
import ./example { Example }

internal spec fn gap_count(causes: [Cause], positions: [Size]) -> Int {
  causes.count(cause => cause.is_gap() and cause.positions == positions)
}

internal spec fn is_anything_closed(evidence: Evidence, gap_limit: Int) -> Bool {
  opaque

  any cause in evidence.causes {
    cause.is_gap() and gap_count(evidence.causes, cause.positions) >= gap_limit
  }
}

// Whether an example gives no new values to a closed set of variables.
internal spec fn spares_closed(evidence: Evidence, example: Example, gap_limit: Int) -> Bool {
  opaque

  every cause in evidence.causes {
    if cause.is_gap() and gap_count(evidence.causes, cause.positions) >= gap_limit {
      has_no_new_values(evidence, example, cause.positions)
    }
  }
}

// Whether an example leaves out one of these variables, or one accepted example had its values.
internal spec fn has_no_new_values(
  evidence: Evidence,
  example: Example,
  positions: [Size],
) -> Bool {
  opaque

  (any position in positions { not example.shows(position) }) or any earlier in evidence.accepted {
    every position in positions { earlier.at(position) == example.at(position) }
  }
}

// Returns the closed sets whose variables are all in `scope`.
internal fn closed_within(evidence: Evidence, scope: [Size], gap_limit: Int) -> List<List<Size>> {
  var counts = Map<List<Size>, Int>(), closed = List<List<Size>>()
  for cause in evidence.causes {
    if not cause.is_gap() or not cause.is_within(scope) { continue }
    counts.increment(cause.positions)
    if counts.get(cause.positions) == gap_limit { closed.push(cause.positions) }
  }

  closed
}
