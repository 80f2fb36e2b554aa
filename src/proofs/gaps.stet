// Why the searches only have to test a closed set as they complete it, and why it stays closed.
part of gaps

internal proof fn closed_sets_have_gaps(
  evidence: Evidence,
  closed: [List<Size>],
  scope: [Size],
  gap_limit: Int,
) {
  require gap_limit >= 1 and are_closed_within(closed, evidence.causes, scope, gap_limit)

  claim are_of_causes(closed, evidence.causes)
  claim closed.is_empty() or is_anything_closed(evidence, gap_limit)
}

// An example can't show all of a set that reaches outside its own variables.
internal proof fn only_sets_within_matter(
  evidence: Evidence,
  example: Example,
  closed: [List<Size>],
  scope: [Size],
  gap_limit: Int,
) {
  require are_closed_within(closed, evidence.causes, scope, gap_limit)
  require spares(evidence, example, closed)
  require every position: Size {
    if example.shows(position) { scope.has(position) }
  }

  claim spares_closed(evidence, example, gap_limit)
}

internal proof fn blank_spares(evidence: Evidence, blank: Example, closed: [List<Size>]) {
  require are_of_causes(closed, evidence.causes)
    and every position: Size { not blank.shows(position) }

  claim spares(evidence, blank, closed)
}

// Variables get their values in order, so a set that has just been completed ends at the latest.
internal proof fn still_spares(
  evidence: Evidence,
  was: Example,
  now: Example,
  latest: Size,
  closed: [List<Size>],
) {
  require are_of_causes(closed, evidence.causes)
  require spares(evidence, was, closed) and now.differs_only_at(was, latest)
  require every position: Size {
    if now.shows(position) { position <= latest }
  }

  require not now.shows(latest) or every positions in closed {
    if positions.last() == latest { has_no_new_values(evidence, now, positions) }
  }

  claim spares(evidence, now, closed)
}

internal proof fn still_adds_no_new_values(
  evidence: Evidence,
  core: Example,
  was: Example,
  now: Example,
  changed: Size,
) {
  require adds_no_new_values(evidence, core, was) and now.differs_only_at(was, changed)
  require now.at(changed) == was.at(changed) or every cause in evidence.causes {
    if cause.is_gap() and cause.refusal.positions.has(changed) {
      has_no_new_values(evidence, now, cause.refusal.positions)
    }
  }

  claim adds_no_new_values(evidence, core, now)
}

// A gap stays one, so a set that's closed stays closed, and a stopped candidate stays stopped.
internal proof fn closing_lasts(was: Evidence, now: Evidence, gap_limit: Int) {
  require now.builds_on(was)

  claim if is_anything_closed(was, gap_limit) { is_anything_closed(now, gap_limit) }
  claim if is_anything_stopped(was, gap_limit) { is_anything_stopped(now, gap_limit) }

  gap_counts_grow(was, now)
  prove every candidate in was.candidates {
    if has_spread_gaps(was.causes, candidate.scope(), gap_limit) {
      has_spread_gaps(now.causes, candidate.scope(), gap_limit)
    }
  } by {
    spread_only_grows(was.causes, now.causes, candidate.scope())
  }
}

proof fn spread_only_grows(was: [Cause], now: [Cause], scope: [Size]) {
  require now.size >= was.size and every at, cause in was {
    now[at].refusal.positions == cause.refusal.positions and if cause.is_gap() { now[at].is_gap() }
  }

  claim was.count(cause => is_gap_among(cause, scope))
    <= now.count(cause => is_gap_among(cause, scope))

  if was.size > 0 { spread_only_grows(was[1..], now[1..], scope) }
}

internal proof fn gap_counts_grow(was: Evidence, now: Evidence) {
  require now.builds_on(was)

  claim every at, cause in was.causes {
    (if cause.is_gap() { now.causes[at].is_gap() })
      and gap_count(was.causes, cause.refusal.positions)
        <= gap_count(now.causes, cause.refusal.positions)
  }

  prove every at, cause in was.causes {
    if cause.is_gap() { now.causes[at].is_gap() }
  } by {
    prove cause.explanations.has(now.causes[at].explanations[0])
  }

  prove every cause in was.causes {
    gap_count(was.causes, cause.refusal.positions) <= gap_count(now.causes, cause.refusal.positions)
  } by {
    gaps_only_grow(was.causes, now.causes, cause.refusal.positions)
  }
}

proof fn gaps_only_grow(was: [Cause], now: [Cause], positions: [Size]) {
  require now.size >= was.size and every at, cause in was {
    now[at].refusal.positions == cause.refusal.positions and if cause.is_gap() { now[at].is_gap() }
  }

  claim gap_count(was, positions) <= gap_count(now, positions)

  if was.size > 0 { gaps_only_grow(was[1..], now[1..], positions) }
}

proof fn shown_sets_decide(
  evidence: Evidence,
  example: Example,
  closed: [List<Size>],
  shown: [Size],
  gap_limit: Int,
) {
  require gap_limit >= 1 and example.shows_just(shown)
  require are_closed_within(closed, evidence.causes, shown, gap_limit)

  claim spares_closed(evidence, example, gap_limit)
    == every positions in closed { evidence.has_accepted(example, positions) }

  prove every positions in closed {
    evidence.has_accepted(example, positions) == has_no_new_values(evidence, example, positions)
  }
}
