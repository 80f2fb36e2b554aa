// Why widening only has to test what mentions the variable that it adds.
part of widening

spec fn is_gap_completed_by(cause: Cause, example: Example, position: Size) -> Bool {
  cause.is_gap() and cause.refusal.positions.all(other => other == position or example.shows(other))
}

// Any other gap on the new variable still has one that the example leaves out.
proof fn completed_scopes_suffice(
  evidence: Evidence,
  scopes: Set<List<Size>>,
  start: Example,
  example: Example,
  position: Size,
) {
  require example.differs_only_at(start, position)
  require every scope in scopes {
    has_no_new_values(evidence, example, scope) or scope.is_empty()
  }

  require every cause in evidence.causes {
    if cause.refusal.positions.has(position) and is_gap_completed_by(cause, start, position) {
      scopes.has(cause.refusal.positions)
    }
  }

  claim every cause in evidence.causes {
    if cause.is_gap() and cause.refusal.positions.has(position) {
      has_no_new_values(evidence, example, cause.refusal.positions)
    }
  }
}

// After one variable changes, only the known rules that mention it need to be tested again.
proof fn still_obeys_known(evidence: Evidence, was: Example, now: Example, changed: Size) {
  require evidence.obeys_known(was) and now.differs_only_at(was, changed)
  require now.at(changed) == was.at(changed) or every id in evidence.known {
    if evidence.candidates[id].mentions(changed) { not evidence.candidates[id].forbids(now) }
  }

  claim evidence.obeys_known(now)
}

spec fn lists_known(mentions: [Mentions], evidence: Evidence, ids: [Size]) -> Bool {
  every position, listed in mentions {
    every id in ids {
      if id < evidence.candidates.size and evidence.candidates[id].mentions(position) {
        listed.known.has(id)
      }
    }
  }
}
