// Why the searches only have to test a cause as they complete its variables.
part of search

// A confirmed constraint is the only explanation of some cause, which rules out what breaks it.
internal proof fn worth_asking_obeys_confirmed(
  evidence: Evidence,
  example: Example,
  novelty: Novelty,
) {
  require is_worth_asking(evidence, example, novelty)

  claim evidence.obeys_confirmed(example)

  prove every id, candidate in evidence.candidates {
    if evidence.statuses[id] == :confirmed { not candidate.forbids(example) }
  } by {
    if evidence.causes.find_where(cause => cause.is_only_explained_by(id)) is some(at) {
      explanation_spans_cause(evidence, at, id)
      some_variable_is_mentioned(candidate)
      prove not is_ruled_out_by(evidence, evidence.causes[at], example, novelty)
    }
  }
}

// A cause can't rule out an example until it shows all of the cause's variables, and then no other
// variable makes a difference.
internal proof fn only_cause_variables_matter(
  evidence: Evidence,
  at: Size,
  example: Example,
  other: Example,
  novelty: Novelty,
) {
  require at < evidence.causes.size
    and is_ruled_out_by(evidence, evidence.causes[at], example, novelty)

  claim every position in evidence.causes[at].positions { example.shows(position) }
  claim if every position in evidence.causes[at].positions {
    example.at(position) == other.at(position)
  } {
    is_ruled_out_by(evidence, evidence.causes[at], other, novelty)
  }

  cause = evidence.causes[at]
  prove cause.example.shows_just(cause.positions)
  prove every id in cause.explanations {
    if evidence.candidates[id].forbids(example) {
      every position in cause.positions { example.shows(position) }
    }
  } by {
    explanation_spans_cause(evidence, at, id)
    breaking_shows_each_variable(evidence.candidates[id], example)
  }

  if every position in cause.positions { example.at(position) == other.at(position) } {
    prove every id in cause.explanations {
      evidence.candidates[id].forbids(example) == evidence.candidates[id].forbids(other)
    } by {
      explanation_spans_cause(evidence, at, id)
      only_its_variables_matter(evidence.candidates[id], example, other)
    }
  }
}

// After one variable changes, only the causes that show it need to be tested again.
internal proof fn stays_worth_asking(
  evidence: Evidence,
  was: Example,
  now: Example,
  changed: Size,
  novelty: Novelty,
) {
  require is_worth_asking(evidence, was, novelty) and now.differs_only_at(was, changed)
  require every cause in evidence.causes {
    if cause.positions.has(changed) and cause.positions.all(position => now.shows(position)) {
      not is_ruled_out_by(evidence, cause, now, novelty)
    }
  }

  claim is_worth_asking(evidence, now, novelty)

  prove every at, cause in evidence.causes {
    if is_ruled_out_by(evidence, cause, now, novelty) {
      is_ruled_out_by(evidence, cause, was, novelty)
    }
  } by {
    only_cause_variables_matter(evidence, at, now, was, novelty)
  }
}

internal proof fn same_values_are_worth_asking(
  evidence: Evidence,
  one: Example,
  other: Example,
  novelty: Novelty,
) {
  require is_worth_asking(evidence, one, novelty)
  require every position: Size { one.at(position) == other.at(position) }

  claim is_worth_asking(evidence, other, novelty)

  prove every at, cause in evidence.causes {
    if is_ruled_out_by(evidence, cause, other, novelty) {
      is_ruled_out_by(evidence, cause, one, novelty)
    }
  } by {
    only_cause_variables_matter(evidence, at, other, one, novelty)
  }
}

spec fn are_causes_ending_at(
  found: [Cause],
  position: Size,
  scope: [Size],
  causes: [Cause],
) -> Bool {
  opaque

  (every cause in found { causes.has(cause) }) and every cause in causes {
    if cause.positions.last() == position and cause.positions.all(other => scope.has(other)) {
      found.has(cause)
    }
  }
}

proof fn blank_is_worth_asking(evidence: Evidence, blank: Example, novelty: Novelty) {
  require every position: Size { not blank.shows(position) }

  claim is_worth_asking(evidence, blank, novelty)

  prove every at, cause in evidence.causes {
    if is_ruled_out_by(evidence, cause, blank, novelty) { cause.positions.is_empty() }
  } by {
    only_cause_variables_matter(evidence, at, blank, blank, novelty)
    prove blank.shows(cause.positions[0])
  }
}

// Variables get their values in order, so a cause that has just been completed ends at the latest.
proof fn level_tests_enough(
  evidence: Evidence,
  tested: [Cause],
  latest: Size,
  scope: [Size],
  example: Example,
  novelty: Novelty,
) {
  require are_causes_ending_at(tested, latest, scope, evidence.causes)
  require every position: Size {
    if example.shows(position) { scope.has(position) and position <= latest }
  }

  require every cause in tested { not is_ruled_out_by(evidence, cause, example, novelty) }

  claim every cause in evidence.causes {
    if cause.positions.has(latest) and cause.positions.all(position => example.shows(position)) {
      not is_ruled_out_by(evidence, cause, example, novelty)
    }
  } by {
    prove cause.example.shows_just(cause.positions)
    prove cause.positions.last() == latest
  }
}
