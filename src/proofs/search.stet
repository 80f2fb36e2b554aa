// Why the searches only have to test a cause as they complete it, and why `find_breaking` misses
// nothing.
part of search

// A confirmed constraint is a known rule, or else the only explanation of some cause, which rules
// out what breaks it.
internal proof fn worth_asking_may_be_asked(
  evidence: Evidence,
  example: Example,
  novelty: Novelty,
) {
  require is_worth_asking(evidence, example, novelty) and example.shows_something()
  require evidence.obeys_known(example)

  claim evidence.may_ask(example)

  // Look at the cause that each constraint was confirmed by.
  prove every id, candidate in evidence.candidates {
    if evidence.statuses[id] == :confirmed { not candidate.forbids(example) }
  } by {
    if evidence.causes.first_where(cause => cause.is_only_explained_by(id)) is some(cause) {
      prove not is_ruled_out_by(evidence, cause, example, novelty)
    }
  }
}

// A cause can't rule out an example until it shows all of the cause's variables, and then no other
// variable makes a difference.
internal proof fn only_cause_variables_matter(
  evidence: Evidence,
  at: Size,
  example: Example,
  other: Example,
  novelty: Novelty,
) {
  require at < evidence.causes.size
    and is_ruled_out_by(evidence, evidence.causes[at], example, novelty)

  claim every position in evidence.causes[at].refusal.positions { example.shows(position) }
  claim if every position in evidence.causes[at].refusal.positions {
    example.at(position) == other.at(position)
  } {
    is_ruled_out_by(evidence, evidence.causes[at], other, novelty)
  }

  cause = evidence.causes[at]
  prove every id in cause.explanations {
    if evidence.candidates[id].forbids(example) {
      every position in cause.refusal.positions { example.shows(position) }
    }
  } by {
    explanation_spans_cause(evidence, at, id)
  }

  if every position in cause.refusal.positions { example.at(position) == other.at(position) } {
    prove every id in cause.explanations {
      evidence.candidates[id].forbids(example) == evidence.candidates[id].forbids(other)
    } by {
      only_its_variables_matter(evidence.candidates[id], example, other)
    }
  }
}

// After one variable changes, only the causes that show it need to be tested again.
internal proof fn stays_worth_asking(
  evidence: Evidence,
  was: Example,
  now: Example,
  changed: Size,
  novelty: Novelty,
) {
  require is_worth_asking(evidence, was, novelty) and now.differs_only_at(was, changed)
  require every cause in evidence.causes {
    if cause.refusal.positions.has(changed)
        and cause.refusal.positions.all(position => now.shows(position)) {
      not is_ruled_out_by(evidence, cause, now, novelty)
    }
  }

  claim is_worth_asking(evidence, now, novelty)

  prove every at, cause in evidence.causes {
    if is_ruled_out_by(evidence, cause, now, novelty) {
      is_ruled_out_by(evidence, cause, was, novelty)
    }
  } by {
    only_cause_variables_matter(evidence, at, now, was, novelty)
  }
}

internal proof fn same_values_are_worth_asking(
  evidence: Evidence,
  one: Example,
  other: Example,
  novelty: Novelty,
) {
  require is_worth_asking(evidence, one, novelty)
  require every position: Size { one.at(position) == other.at(position) }

  claim is_worth_asking(evidence, other, novelty)

  prove every at, cause in evidence.causes {
    if is_ruled_out_by(evidence, cause, other, novelty) {
      is_ruled_out_by(evidence, cause, one, novelty)
    }
  } by {
    only_cause_variables_matter(evidence, at, other, one, novelty)
  }
}

spec fn are_causes_ending_at(
  found: [Cause],
  position: Size,
  scope: [Size],
  causes: [Cause],
) -> Bool {
  opaque

  (every cause in found { causes.has(cause) }) and every cause in causes {
    if cause.refusal.positions.last() == position
        and cause.refusal.positions.all(other => scope.has(other)) {
      found.has(cause)
    }
  }
}

spec fn are_sets_ending_at(found: [List<Size>], position: Size, sets: [List<Size>]) -> Bool {
  opaque

  found.size <= sets.size and every positions in sets {
    if positions.last() == position { found.has(positions) }
  }
}

proof fn blank_is_worth_asking(evidence: Evidence, blank: Example, novelty: Novelty) {
  require every position: Size { not blank.shows(position) }

  claim is_worth_asking(evidence, blank, novelty)

  prove every at, cause in evidence.causes {
    if is_ruled_out_by(evidence, cause, blank, novelty) { cause.refusal.positions.is_empty() }
  } by {
    only_cause_variables_matter(evidence, at, blank, blank, novelty)
  }
}

// Variables get their values in order, so a cause that has just been completed ends at the latest.
proof fn level_tests_enough(
  evidence: Evidence,
  tested: [Cause],
  latest: Size,
  scope: [Size],
  example: Example,
  novelty: Novelty,
) {
  require are_causes_ending_at(tested, latest, scope, evidence.causes)
  require every position: Size {
    if example.shows(position) { scope.has(position) and position <= latest }
  }

  require every cause in tested { not is_ruled_out_by(evidence, cause, example, novelty) }

  claim every cause in evidence.causes {
    if cause.refusal.positions.has(latest)
        and cause.refusal.positions.all(position => example.shows(position)) {
      not is_ruled_out_by(evidence, cause, example, novelty)
    }
  }
}

proof fn level_spares_enough(
  evidence: Evidence,
  tested: [List<Size>],
  latest: Size,
  closed: [List<Size>],
  example: Example,
) {
  require are_sets_ending_at(tested, latest, closed)
  require every positions in tested { evidence.has_accepted(example, positions) }

  claim every positions in closed {
    if positions.last() == latest { has_no_new_values(evidence, example, positions) }
  }
}

spec fn is_completed_at(rule: Constraint, latest: Size, scope: [Size]) -> Bool {
  rule.mentions(latest) and every position: Size {
    if rule.mentions(position) { scope.has(position) and position <= latest }
  }
}

spec fn are_known_ending_at(
  found: [Size],
  position: Size,
  scope: [Size],
  evidence: Evidence,
) -> Bool {
  opaque

  (every id in found { evidence.known.has(id) }) and every id in evidence.known {
    if is_completed_at(evidence.candidates[id], position, scope) { found.has(id) }
  }
}

spec fn are_refusals_ending_at(
  found: [Refusal],
  position: Size,
  scope: [Size],
  evidence: Evidence,
  novelty: Novelty,
) -> Bool {
  opaque

  if novelty is :unpredicted { return found.size == 0 }
  (every refusal in found { evidence.unnarrowed.has(refusal) })
    and every refusal in evidence.unnarrowed {
      if refusal.positions.last() == position and refusal.positions.all(other => scope.has(other)) {
        found.has(refusal)
      }
    }
}

spec fn tests_given(
  known: [Size],
  refusals: [Refusal],
  position: Size,
  scope: [Size],
  evidence: Evidence,
  novelty: Novelty,
) -> Bool {
  are_known_ending_at(known, position, scope, evidence)
    and are_refusals_ending_at(refusals, position, scope, evidence, novelty)
}

spec fn Level.passes_given(self, evidence: Evidence, example: Example) -> Bool {
  passes(@known, @refusals, evidence, example)
}

spec fn passes(known: [Size], refusals: [Refusal], evidence: Evidence, example: Example) -> Bool {
  opaque

  (not any id in known {
    id < evidence.candidates.size and evidence.candidates[id].forbids(example)
  }) and every refusal in refusals { not refusal.is_part_of(example) }
}

proof fn blank_respects_given(evidence: Evidence, blank: Example, novelty: Novelty) {
  require every position: Size { not blank.shows(position) }

  claim respects_given(evidence, blank, novelty)
}

proof fn part_respects_given(evidence: Evidence, whole: Example, part: Example, novelty: Novelty) {
  require respects_given(evidence, whole, novelty)
  require every position: Size {
    if part.shows(position) { whole.at(position) == part.at(position) }
  }

  claim respects_given(evidence, part, novelty)

  prove every id in evidence.known {
    if evidence.candidates[id].forbids(part) { evidence.candidates[id].forbids(whole) }
  }
}

// A known rule or a refusal that the latest value has brought into play ends at its level.
proof fn level_tests_given(
  evidence: Evidence,
  level: Level,
  scope: [Size],
  was: Example,
  now: Example,
  novelty: Novelty,
) {
  require tests_given(level.known, level.refusals, level.position, scope, evidence, novelty)
  require respects_given(evidence, was, novelty) and now.differs_only_at(was, level.position)
  require every position: Size {
    if now.shows(position) { scope.has(position) and position <= level.position }
  }

  claim level.passes_given(evidence, now) == respects_given(evidence, now, novelty)

  prove every id in evidence.known {
    if evidence.candidates[id].forbids(now) { level.known.has(id) }
  } by {
    if not evidence.candidates[id].mentions(level.position) {
      only_its_variables_matter(evidence.candidates[id], was, now)
    }
  }
}

spec fn are_levels_for(
  levels: [Level],
  scope: [Size],
  pool: Pool,
  evidence: Evidence,
  closed: [List<Size>],
) -> Bool {
  levels.size == scope.size and every at, level in levels {
    level.position == scope[at]
      and (if closed.is_empty() { has_every_value(level.values, pool, scope[at]) })
      and are_sets_ending_at(level.closed, scope[at], closed)
      and are_causes_ending_at(level.causes, scope[at], scope, evidence.causes)
  }
}

// Whether the example has the value that each level above `depth` chose, and those below it haven't
// started.
spec fn has_reached(example: Example, levels: [Level], scope: [Size], depth: Int) -> Bool {
  above_are_chosen = every at, level in levels { at >= depth or level.has_chosen(example) }
  below_are_fresh = every at, level in levels { at <= depth or level.tried == 0 }
  above_are_chosen and below_are_fresh and every position: Size {
    if example.shows(position) {
      any at in 0..scope.size { at <= depth and scope[at] == position }
    }
  }
}

spec fn has_every_value(values: [Int], pool: Pool, position: Size) -> Bool {
  opaque

  position < pool.domains.size and every value in pool.domains[position] { values.has(value) }
}

// Whether the search has yet to reach an example. It has the values that were chosen above some
// level, and there it has one that hasn't been tried.
spec fn is_ahead(example: Example, levels: [Level], depth: Int) -> Bool {
  opaque

  any fork in 0..levels.size { fork <= depth and forks_at(example, levels, fork) }
}

spec fn forks_at(example: Example, levels: [Level], fork: Int) -> Bool {
  opaque

  0 <= fork < levels.size
    and levels[fork].has_yet_to_try(example)
    and every at in 0..fork { levels[at].has_chosen(example) }
}

spec fn Level.has_chosen(self, example: Example) -> Bool {
  0 < @tried <= @values.size and example.at(@position) == @values[@tried - 1]
}

spec fn Level.has_yet_to_try(self, example: Example) -> Bool {
  any at in @tried..@values.size { example.at(@position) == @values[at] }
}

// Whether all that has changed is how many values one level has tried.
spec fn only_count_differs(was: [Level], now: [Level], depth: Int, tried: Int) -> Bool {
  0 <= depth < was.size and now.size == was.size and every at, level in now {
    level.position == was[at].position
      and level.values == was[at].values
      and level.tried == if at == depth { tried } else { was[at].tried }
  }
}

proof fn backing_up_skips_nothing(example: Example, was: [Level], now: [Level], depth: Int) {
  require only_count_differs(was, now, depth, 0) and was[depth].tried >= was[depth].values.size
  require is_ahead(example, was, depth)

  claim is_ahead(example, now, depth - 1)
}

// Trying a value only passes the examples that have it, and the next level goes through those.
proof fn next_value_skips_one(example: Example, was: [Level], now: [Level], depth: Int) {
  require 0 <= depth < was.size and only_count_differs(was, now, depth, was[depth].tried + 1)
  require is_ahead(example, was, depth)

  claim is_ahead(example, now, depth) or every at in 0..=depth { now[at].has_chosen(example) }
  claim if depth + 1 < now.size and now[depth + 1].has_yet_to_try(example) {
    is_ahead(example, now, depth + 1)
  }
}

proof fn sought_value_is_listed(
  pool: Pool,
  evidence: Evidence,
  id: Size,
  novelty: Novelty,
  sought: Example,
  level: Level,
) {
  require id < evidence.candidates.size and is_sought(pool, evidence, id, novelty, sought)
  require evidence.candidates[id].mentions(level.position)
  require level.tried == 0 and has_every_value(level.values, pool, level.position)

  claim level.has_yet_to_try(sought)
}

// Nothing that's sought starts with values that are ruled out, or that obey the candidate.
proof fn dead_end_is_not_sought(
  pool: Pool,
  evidence: Evidence,
  id: Size,
  novelty: Novelty,
  sought: Example,
  dead_end: Example,
  scope: [Size],
  depth: Int,
) {
  require id < evidence.candidates.size and is_sought(pool, evidence, id, novelty, sought)
  require 0 <= depth < scope.size
  require every position: Size {
    scope.has(position) == evidence.candidates[id].mentions(position)
  }

  require every position: Size {
    if dead_end.shows(position) {
      any at in 0..scope.size { at <= depth and scope[at] == position }
    }
  }

  require (depth == scope.size - 1 and not evidence.candidates[id].forbids(dead_end))
    or not is_worth_asking(evidence, dead_end, novelty)
    or not respects_given(evidence, dead_end, novelty)

  claim any at in 0..=depth { sought.at(scope[at]) != dead_end.at(scope[at]) }

  if every at in 0..=depth { sought.at(scope[at]) == dead_end.at(scope[at]) } {
    prove every at, cause in evidence.causes {
      if is_ruled_out_by(evidence, cause, dead_end, novelty) {
        is_ruled_out_by(evidence, cause, sought, novelty)
      }
    } by {
      only_cause_variables_matter(evidence, at, dead_end, sought, novelty)
    }

    part_respects_given(evidence, sought, dead_end, novelty)
    only_its_variables_matter(evidence.candidates[id], sought, dead_end)
  }
}

proof fn more_variables_have_more_combinations(pool: Pool, scope: [Size], count: Int) {
  require 0 <= count <= scope.size

  claim combination_count(pool, scope[..count]) <= combination_count(pool, scope)

  if count < scope.size {
    more_variables_have_more_combinations(pool, scope[..scope.size - 1], count)
  }
}
