// What the answers so far say about each candidate. A candidate's id is its position in the pool.
part proofs/evidence

import ./constraint {
  Constraint, breaking_shows_each_variable, only_its_variables_matter, some_variable_is_mentioned,
}
import ./example { Example }
import ./pool { Pool }
import ./refusal { Cause, NarrowedBy, Refusal }

internal type Status = undecided | confirmed | eliminated

internal type Evidence {
  internal readonly candidates: List<Constraint>,
  internal readonly statuses: List<Status>,
  internal readonly known: List<Size>,  // The rules that were confirmed from the start.
  internal readonly accepted: List<Example>,
  internal readonly causes: List<Cause>,
  internal readonly unnarrowed: List<Refusal>,

  // Every earlier refusal, even one that has been dropped or handed over.
  internal readonly refused_earlier: ProofOnly<List<Example>> = proof_only([]),
}
  claim @statuses.size == @candidates.size
  claim every candidate in @candidates { candidate.has_variables() }

  // A cause has some values, and has been accepted without each one of them.
  claim every cause in @causes { not cause.refusal.positions.is_empty() }
  claim every cause in @causes {
    is_narrowed(cause.refusal.example, cause.refusal.positions, @accepted)
  }

  // A candidate is eliminated exactly when an accepted example breaks it.
  claim every id, candidate in @candidates {
    (@statuses[id] == :eliminated) == @accepted.any(example => candidate.forbids(example))
  }

  // A cause is explained by all the remaining candidates that it breaks, and by nothing else.
  claim every cause in @causes {
    every id in cause.explanations { id < @candidates.size }
  }
  claim every cause in @causes {
    every id, candidate in @candidates {
      cause.explanations.has(id)
        == (@statuses[id] != :eliminated and candidate.forbids(cause.refusal.example))
    }
  }

  // No cause counts twice against a candidate.
  claim every j in 0..@causes.size {
    every i in 0..j { @causes[i].refusal.example != @causes[j].refusal.example }
  }
  claim every cause in @causes { has_no_repeats(cause.explanations) }

  // An unnarrowed refusal has some values, and contains no other refusal.
  claim are_distinct_refusals(@unnarrowed)
  claim every refusal in @unnarrowed { @refused_earlier.has(refusal.example) }
  claim every refusal in @unnarrowed { is_unrefused(refusal.example, @causes) }

  // A confirmed candidate is a known rule, or the only explanation of some refusal.
  claim every id in @known { id < @statuses.size and @statuses[id] == :confirmed }
  claim every id, status in @statuses {
    if status == :confirmed {
      @known.has(id) or @causes.any(cause => cause.is_only_explained_by(id))
    }
  }

internal fn Evidence.new(
  take candidates: List<Constraint>,
  take known: List<Size> = [],
) -> Evidence {
  proved require every candidate in candidates { candidate.has_variables() }
  proved require every id in known { id < candidates.size }

  claim identical(result.candidates, old candidates) and result.known == old known
  claim result.refused_earlier.size == 0
  claim result.accepted.is_empty() and result.causes.is_empty() and result.unnarrowed.is_empty()

  var statuses = List.filled(candidates.size, Status.undecided)
  for id in known { statuses[id] = :confirmed }
  Evidence { candidates, statuses, known, accepted: [], causes: [], unnarrowed: [] }
}

// Returns the remaining candidates that an example breaks.
internal fn Evidence.broken_by(self, example: Example) -> List<Size> {
  claim every id in result { id < @candidates.size }
  claim has_no_repeats(result)
  claim every id, candidate in @candidates {
    result.has(id) == (@statuses[id] != :eliminated and candidate.forbids(example))
  }

  var broken = List<Size>()
  for id, candidate in @candidates {
    invariant has_no_repeats(broken) and broken.all(earlier => earlier < id)

    if @statuses[id] != :eliminated and candidate.is_broken_by_own(example) { broken.push(id) }
  }

  broken
}

internal spec fn Evidence.obeys_confirmed(self, example: Example) -> Bool {
  every id, candidate in @candidates {
    @statuses[id] != :confirmed or not candidate.forbids(example)
  }
}

internal spec fn Evidence.obeys_known(self, example: Example) -> Bool {
  opaque

  every id in @known { not @candidates[id].forbids(example) }
}

internal fn Evidence.is_any_broken(self, ids: [Size], example: Example) -> Bool {
  claim result == any id in ids { id < @candidates.size and @candidates[id].forbids(example) }

  ids.any(id => @candidates[id].is_broken_by_own(example))
}

// Whether an example is fit to be a question.
internal spec fn Evidence.may_ask(self, example: Example) -> Bool {
  @obeys_confirmed(example) and example.shows_something() and is_unrefused(example, @causes)
}

// Whether each smaller part of a refused example is fit to be a question. The whole may break a
// confirmed constraint, since it isn't shown again.
internal spec fn Evidence.may_narrow(self, refused: Example) -> Bool {
  refused.shows_something() and is_unrefused(refused, @causes) and @parts_obey_confirmed(refused)
}

internal spec fn Evidence.parts_obey_confirmed(self, whole: Example) -> Bool {
  every id, candidate in @candidates {
    if @statuses[id] == :confirmed and candidate.forbids(whole) {
      every position: Size {
        if whole.shows(position) { candidate.mentions(position) }
      }
    }
  }
}

internal spec fn is_unrefused(example: Example, causes: [Cause]) -> Bool {
  opaque

  not causes.any(cause => example.contains(cause.refusal.example))
}

// Whether an example contains none of these refusals.
internal spec fn avoids(example: Example, refusals: [Refusal]) -> Bool {
  opaque

  every refusal in refusals { not example.contains(refusal.example) }
}

// Whether none of them contains it either.
internal spec fn is_apart_from(example: Example, refusals: [Refusal]) -> Bool {
  avoids(example, refusals) and every refusal in refusals { not refusal.example.contains(example) }
}

internal spec fn are_distinct_refusals(refusals: [Refusal]) -> Bool {
  opaque

  (every refusal in refusals { refusal.example.shows_something() }) and every i, whole in refusals {
    every j, part in refusals { i == j or not whole.example.contains(part.example) }
  }
}

// Whether an example is kept as a refusal, narrowed or not.
internal spec fn Evidence.keeps(self, refused: Example) -> Bool {
  opaque

  @causes.any(cause => cause.refusal.example == refused)
    or @unnarrowed.any(refusal => refusal.example == refused)
}

// Whether an example's values at these positions have been accepted together. No values at all
// can't break a rule, so they count as accepted.
internal fn Evidence.has_accepted(self, example: Example, positions: [Size]) -> Bool {
  positions.is_empty() or @accepted.any(earlier => earlier.agrees_with(example, positions))
}

// Returns the causes that would become gaps if an example were accepted.
internal fn Evidence.causes_refuted_by(self, example: Example) -> List<Cause> {
  claim every cause in @causes {
    cause.is_gap()
      or result.has(cause)
      or cause.explanations.any(id => not @candidates[id].forbids(example))
  }

  @causes.filter(
    cause => not cause.is_gap()
      and cause.explanations.all(id => @candidates[id].is_broken_by_own(example))
  )
}

// Records an accepted example, and eliminates each candidate that it breaks. A cause that loses its
// last explanation becomes a gap.
internal fn Evidence.accept(edit self, example: Example) {
  proved require @obeys_known(example)

  claim @accepted == old @accepted + [example]
  claim @has_same_start(old self) and @unnarrowed == old @unnarrowed
  claim @cause_examples() == (old self).cause_examples()
  claim every at, cause in old @causes { @causes[at].refusal.positions == cause.refusal.positions }
  claim identical(@candidates, old @candidates)
  claim every id, candidate in @candidates {
    @statuses[id] == if candidate.forbids(example) { :eliminated } else { (old @statuses)[id] }
  }

  for id, candidate in @candidates {
    if @statuses[id] != :eliminated and candidate.is_broken_by_own(example) {
      @statuses[id] = :eliminated
    }
  }

  for edit cause in @causes {
    cause.explanations.retain(id => @statuses[id] != :eliminated)
  }

  @accepted.push(example)
}

// Records a refused example that has been narrowed.
internal fn Evidence.add_cause(
  edit self,
  example: Example,
  narrowed_by: NarrowedBy = :own_questions,
) {
  proved require is_narrowed(example, example.shown(), @accepted)
  proved require example.shows_something() and is_unrefused(example, @causes)
  proved require is_apart_from(example, @unnarrowed)

  claim identical(self, Evidence { ..old self, causes: @causes })
  claim @causes.last() is some(cause)
    and cause.refusal.example == example
    and @causes == old @causes + [cause]
  claim every refused: Example {
    @keeps(refused) == ((old self).keeps(refused) or refused == example)
  }

  explanations = @broken_by(example)
  @causes.push(Cause { refusal: Refusal.of(example), explanations, narrowed_by })
}

// Records an earlier refusal. Where one contains another, only the smaller is kept.
internal fn Evidence.add_refusal(edit self, example: Example) {
  proved require @causes.is_empty() and example.shows_something()

  claim identical(self, Evidence {
    ..old self,
    unnarrowed: @unnarrowed,
    refused_earlier: @refused_earlier,
  })

  claim @refused_earlier == old @refused_earlier + [example]
  claim every kept in @unnarrowed { kept.example == example or (old @unnarrowed).has(kept) }
  claim every whole: Example {
    avoids(whole, @unnarrowed) == (avoids(whole, old @unnarrowed) and not whole.contains(example))
  }

  @refused_earlier = proof_only(@refused_earlier + [example])
  if @unnarrowed.any(refusal => refusal.is_part_of(example)) { return }

  @drop_refusals_containing(example)
  @unnarrowed.push(Refusal.of(example))
}

internal fn Evidence.drop_refusals_containing(edit self, part: Example) {
  claim identical(self, Evidence { ..old self, unnarrowed: @unnarrowed })
  claim every refusal: Refusal {
    @unnarrowed.has(refusal)
      == ((old @unnarrowed).has(refusal) and not refusal.example.contains(part))
  }

  smaller = Refusal.of(part)
  @unnarrowed.retain(refusal => not smaller.is_part_of(refusal.example))
}

// Hands over an earlier refusal, to be narrowed.
internal fn Evidence.take_refusal(edit self, at: Size) -> Example {
  claim identical(self, Evidence { ..old self, unnarrowed: @unnarrowed })
  claim result == (old @unnarrowed)[at].example
    and @unnarrowed.all(kept => (old @unnarrowed).has(kept))
  claim result.shows_something()
    and is_unrefused(result, @causes)
    and is_apart_from(result, @unnarrowed)
  claim every refused: Example {
    (old self).keeps(refused) == (@keeps(refused) or refused == result)
  }

  @unnarrowed.remove(at).example
}

internal fn Evidence.confirm(edit self, id: Size) {
  require @causes.any(cause => cause.is_only_explained_by(id))

  claim @builds_on(old self) and @statuses == (old @statuses).with_item_at(id, :confirmed)

  @statuses[id] = :confirmed
}

// Whether a refused example, which shows these variables, is known to be accepted without any one.
internal spec fn is_narrowed(refused: Example, positions: [Size], accepted: [Example]) -> Bool {
  opaque

  refused.shows_just(positions)
    and every left_out in positions { is_needed(left_out, refused, positions, accepted) }
}

internal spec fn is_needed(
  left_out: Size,
  refused: Example,
  positions: [Size],
  accepted: [Example],
) -> Bool {
  opaque

  positions.all(position => position == left_out) or any earlier in accepted {
    every position in positions {
      position == left_out or earlier.at(position) == refused.at(position)
    }
  }
}

// Whether each candidate that an example breaks has also been broken by an accepted one.
internal spec fn Evidence.cannot_explain(self, refused: Example) -> Bool {
  every candidate in @candidates {
    if candidate.forbids(refused) { @accepted.any(example => candidate.forbids(example)) }
  }
}

spec fn has_no_repeats(ids: [Size]) -> Bool {
  opaque

  every j in 0..ids.size {
    every i in 0..j { ids[i] != ids[j] }
  }
}

// Whether this keeps every cause and every confirmed constraint that `earlier` had.
internal spec fn Evidence.builds_on(self, earlier: Evidence) -> Bool {
  identical(@candidates, earlier.candidates)
    and @has_same_start(earlier)
    and @causes.size >= earlier.causes.size
    and (every at, cause in earlier.causes {
      @causes[at].refusal.example == cause.refusal.example
        and @causes[at].refusal.positions == cause.refusal.positions
    })
    and every id, status in earlier.statuses { status == :undecided or @statuses[id] == status }
}

// Whether all that has happened since `earlier` is that some candidates were confirmed.
internal spec fn Evidence.has_same_answers(self, earlier: Evidence) -> Bool {
  @has_same_findings(earlier) and identical(@unnarrowed, earlier.unnarrowed)
}

internal spec fn Evidence.has_same_start(self, other: Evidence) -> Bool {
  @known == other.known and @refused_earlier == other.refused_earlier
}

// Whether no example has been accepted since `earlier`, and no cause has been found.
internal spec fn Evidence.has_same_findings(self, earlier: Evidence) -> Bool {
  identical(@candidates, earlier.candidates)
    and @has_same_start(earlier)
    and identical(@accepted, earlier.accepted)
    and identical(@causes, earlier.causes)
    and every id, status in earlier.statuses { status == :undecided or @statuses[id] == status }
}

internal spec fn Evidence.refusal_count(self, candidate: Constraint) -> Int {
  @causes.count(cause => candidate.forbids(cause.refusal.example))
}

// Whether each candidate that has been confirmed since `earlier` has had its double checks.
internal spec fn Evidence.only_confirms_checked(
  self,
  earlier: Evidence,
  pool: Pool,
  wanted: Int,
) -> Bool {
  every id, status in @statuses {
    if status == :confirmed and earlier.statuses.get(id) != :confirmed {
      @is_double_checked(pool, id, wanted)
    }
  }
}

// Whether a candidate has been broken in as many causes as were wanted, or else each way to break
// it contains a cause or an earlier refusal, breaks another confirmed constraint, or is bound to be
// refused for fewer of its values.
internal spec fn Evidence.is_double_checked(self, pool: Pool, id: Size, wanted: Int) -> Bool {
  opaque

  candidate = @candidates.get(id) else return false
  @refusal_count(candidate) >= wanted or every example: Example {
    if pool.allows(example) and candidate.forbids(example) {
      @is_off_limits(example, id) or @predicts_smaller_refusal(example, candidate.scope().size)
    }
  }
}

internal spec fn Evidence.is_off_limits(self, example: Example, id: Size) -> Bool {
  opaque

  @causes.any(cause => example.contains(cause.refusal.example))
    or @refused_earlier.any(refused => example.contains(refused))
    or any other, candidate in @candidates {
      other != id and @statuses[other] == :confirmed and candidate.forbids(example)
    }
}

// Whether an example breaks every explanation of a cause that has fewer than this many variables.
internal spec fn Evidence.predicts_smaller_refusal(
  self,
  example: Example,
  variable_count: Int,
) -> Bool {
  opaque

  any cause in @causes {
    cause.refusal.positions.size < variable_count
      and not cause.is_gap()
      and cause.explanations.all(id => @candidates[id].forbids(example))
  }
}

// Whether there's nothing left to learn: no question could settle an undecided candidate, and no
// refusal already singles one out.
internal spec fn Evidence.is_complete(self, pool: Pool) -> Bool {
  every id, candidate in @candidates {
    if @statuses[id] == :undecided {
      @cannot_settle(pool, candidate) and not is_singled_out(id, @causes)
    }
  }
}

internal spec fn is_singled_out(id: Size, causes: [Cause]) -> Bool {
  causes.any(cause => cause.is_only_explained_by(id))
}

// Whether no question could settle a candidate, since whatever breaks it is bound to be refused.
internal spec fn Evidence.cannot_settle(self, pool: Pool, candidate: Constraint) -> Bool {
  opaque

  every example: Example {
    if pool.allows(example) and candidate.forbids(example) { @predicts_refusal(example) }
  }
}

// Whether an example breaks a known rule, contains a cause, or breaks every candidate that could
// explain one.
internal spec fn Evidence.predicts_refusal(self, example: Example) -> Bool {
  opaque

  not @obeys_known(example) or any cause in @causes {
    example.contains(cause.refusal.example)
      or (not cause.is_gap() and cause.explanations.all(id => @candidates[id].forbids(example)))
  }
}

internal spec fn Evidence.has_no_new_gap(self, earlier: Evidence) -> Bool {
  @causes.size >= earlier.causes.size
    and every at, cause in earlier.causes { cause.is_gap() or not @causes[at].is_gap() }
}

internal spec fn Evidence.cause_examples(self) -> [Example] {
  @causes.map(cause => cause.refusal.example)
}
