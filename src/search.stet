// Searches for an example that breaks one candidate, and shows only that candidate's variables.
//
// The search is exhaustive, unless it gives up or is told to spare some closed variables. Showing
// more variables can only break more, so if it finds nothing, no larger example would do either.
part proofs/search

import random { Rng }
import ./constraint {
  Constraint, breaking_shows_each_variable, only_its_variables_matter, some_variable_is_mentioned,
}
import ./evidence { Evidence, avoids, explanation_spans_cause }
import ./example { Example }
import ./gaps { are_of_causes, blank_spares, has_no_new_values, spares, still_spares }
import ./pool { Pool }
import ./refusal { Cause, Refusal }

// Which examples are worth asking about. Neither kind breaks a confirmed constraint.
internal type Novelty =
  // It could be accepted even if all the expert's rules are in the pool.
  | unpredicted
  // It doesn't contain an example that was refused, and no trusted cause predicts its refusal.
  | unasked(Trust)

// Which causes a double check trusts.
internal data Trust {
  // How many variables the candidate has. A refusal for fewer would say nothing about it.
  width: Size,

  // A cause whose explanations are all among these is in doubt, and isn't trusted.
  doubted: Set<Size> = Set(),
}

// Whether an example that breaks all of a cause's explanations isn't worth asking about.
fn Novelty.trusts(self, cause: Cause) -> Bool {
  match self {
    :unpredicted => true
    :unasked(trust) => cause.refusal.positions.size < trust.width
      and not cause.explanations.all(id => trust.doubted.has(id))
  }
}

// Whether a cause is a reason not to ask about an example.
internal fn rules_out(
  evidence: Evidence,
  cause: Cause,
  example: Example,
  novelty: Novelty,
) -> Bool {
  claim result == is_ruled_out_by(evidence, cause, example, novelty)

  if cause.refusal.is_part_of(example) { return true }

  // One of a cause's explanations is a rule, so an example that breaks them all would be refused.
  is_trusted = novelty.trusts(cause)
  not cause.is_gap()
    and cause.explanations.all(
      id => (is_trusted or evidence.statuses[id] == :confirmed)
        and evidence.candidates[id].is_broken_by_own(example)
    )
}

internal spec fn is_ruled_out_by(
  evidence: Evidence,
  cause: Cause,
  example: Example,
  novelty: Novelty,
) -> Bool {
  opaque

  (every position in cause.refusal.positions {
    example.at(position) == cause.refusal.example.at(position)
  })
    or (cause.explanations.size > 0 and every id in cause.explanations {
      id < evidence.candidates.size
        and evidence.candidates[id].forbids(example)
        and (evidence.statuses[id] == :confirmed or match novelty {
          :unpredicted => true
          :unasked(trust) => cause.refusal.positions.size < trust.width
            and not cause.explanations.all(other => trust.doubted.has(other))
        })
    })
}

// Whether no cause rules an example out. The searches keep this true as they add each variable.
internal spec fn is_worth_asking(evidence: Evidence, example: Example, novelty: Novelty) -> Bool {
  opaque

  every cause in evidence.causes { not is_ruled_out_by(evidence, cause, example, novelty) }
}

// Whether nothing else that the caller gave rules it out.
internal spec fn respects_given(evidence: Evidence, example: Example, novelty: Novelty) -> Bool {
  opaque

  evidence.obeys_known(example)
    and (novelty is :unpredicted or avoids(example, evidence.unnarrowed))
}

// Whether the search for a way to break a candidate may return this example.
internal spec fn is_sought(
  pool: Pool,
  evidence: Evidence,
  id: Size,
  novelty: Novelty,
  example: Example,
) -> Bool {
  opaque

  pool.allows(example)
    and id < evidence.candidates.size
    and evidence.candidates[id].forbids(example)
    and is_worth_asking(evidence, example, novelty)
    and respects_given(evidence, example, novelty)
}

internal type Outcome = found(Example) | nothing | gave_up

// A search's work is the number of values that it reads. It may read this many for each combination
// that the limit allows, so that one that gives up takes about as long as one that just fits.
const reads_per_combination = 10

// Whether the variables at these positions have more combinations of values than the limit.
fn is_large(pool: Pool, scope: [Size], limit: Int) -> Bool {
  claim if result { combination_count(pool, scope) > limit }

  var combinations = 1
  for done, position in scope {
    invariant combinations == combination_count(pool, scope[..done])

    proof more_variables_have_more_combinations(pool, scope, done + 1)
    combinations = combinations.checked_mul(pool.domains[position].size) else return true
  }

  combinations > limit
}

spec fn combination_count(pool: Pool, scope: [Size]) -> Int {
  claim result >= 1

  last = scope.last() else return 1
  combination_count(pool, scope[..scope.size - 1])
    * if last < pool.domains.size { pool.domains[last].size } else { 1 }
}

internal spec fn is_any_large(pool: Pool, candidates: [Constraint], limit: Int) -> Bool {
  opaque

  any candidate in candidates { combination_count(pool, candidate.scope()) > limit }
}

// One variable of the search.
data Level {
  position: Size,
  values: List<Int>,

  // What can first be tested once this variable has a value.
  known: List<Size>,
  causes: List<Cause>,
  closed: List<List<Size>>,
  refusals: List<Refusal>,

  fixed_cost: Int,  // What each value is charged for those tests, however soon it fails one.
  tried: Size = 0,
}

// Whether an example passes this level's tests. Adds what they cost to `work`.
fn Level.admits(
  self,
  evidence: Evidence,
  example: Example,
  novelty: Novelty,
  edit work: Int,
) -> Bool {
  claim result
    == (@passes_given(evidence, example)
      and (every cause in @causes { not is_ruled_out_by(evidence, cause, example, novelty) })
      and every positions in @closed { evidence.has_accepted(example, positions) })

  work += @fixed_cost
  if evidence.is_any_broken(@known, example) { return false }

  for cause in @causes {
    if not is_always_charged(cause) { work += cost_of(cause) }
    if rules_out(evidence, cause, example, novelty) { return false }
  }

  if not @closed.all(positions => evidence.has_accepted(example, positions)) { return false }

  work += @refusals.size
  not @refusals.any(refusal => refusal.is_part_of(example))
}

// Gives no new values to the `closed` sets of variables. `limit` is the caller's `search_limit`.
internal fn find_breaking(
  pool: Pool,
  evidence: Evidence,
  id: Size,
  novelty: Novelty,
  closed: [List<Size>],
  limit: Int,
  edit rng: Rng,
) -> Outcome {
  proved require are_of_causes(closed, evidence.causes)

  claim if result is :found(found) {
    is_worth_asking(evidence, found, novelty) and evidence.may_ask(found)
  }

  claim if result is :found(found) { respects_given(evidence, found, novelty) }
  claim if result is :found(found) { evidence.candidates[id].forbids(found) }
  claim if result is :found(found) { found.variables == pool.variables }
  claim if result is :found(found) {
    spares(evidence, found, closed) and every position: Size {
      if found.shows(position) { evidence.candidates[id].mentions(position) }
    }
  }

  claim if result is :gave_up { is_any_large(pool, evidence.candidates, limit) }
  claim if result is :nothing and closed.is_empty() {
    every missed: Example { not is_sought(pool, evidence, id, novelty, missed) }
  }

  candidate = evidence.candidates[id]
  var levels = levels_for(pool, evidence, candidate.scope(), novelty, closed, edit rng)
  var example = Example.blank(pool.variables), depth = 0
  may_give_up = is_large(pool, candidate.scope(), limit)
  width = candidate.variables().size
  var work = 0

  spec scope = candidate.scope()
  spec var passed = example  // This is the latest example that no cause ruled out.
  proof blank_is_worth_asking(evidence, example, novelty)
  proof blank_respects_given(evidence, example, novelty)
  proof blank_spares(evidence, example, closed)

  // At first, everything is still ahead.
  prove every sought: Example {
    if closed.is_empty() and is_sought(pool, evidence, id, novelty, sought) {
      is_ahead(sought, levels, 0)
    }
  } by {
    sought_value_is_listed(pool, evidence, id, novelty, sought, levels[0])
  }

  while depth >= 0 {
    invariant -1 <= depth and (depth < scope.size or depth == 0)
    invariant are_levels_for(levels, scope, pool, evidence, closed)
    invariant every each in levels {
      tests_given(each.known, each.refusals, each.position, scope, evidence, novelty)
    }

    invariant has_reached(example, levels, scope, depth)

    // Only the latest value can have made the example unfit to ask about.
    invariant is_worth_asking(evidence, passed, novelty) and spares(evidence, passed, closed)
    invariant respects_given(evidence, passed, novelty)
    invariant if 0 <= depth < scope.size { example.differs_only_at(passed, scope[depth]) }

    // Nothing that could be returned has been skipped.
    invariant every sought: Example {
      if closed.is_empty() and is_sought(pool, evidence, id, novelty, sought) {
        is_ahead(sought, levels, depth)
      }
    }

    spec before = levels
    is_last = depth == levels.size - 1
    edit level = levels[depth]
    value = level.values.get(level.tried)
    example.set(level.position, value)
    if value is none {
      proof stays_worth_asking(evidence, passed, example, level.position, novelty)
      proof still_spares(evidence, passed, example, level.position, closed)
      proof part_respects_given(evidence, passed, example, novelty)
      spec passed = example
      level.tried = 0
      prove every sought: Example {
        if closed.is_empty() and is_sought(pool, evidence, id, novelty, sought) {
          is_ahead(sought, levels, depth - 1)
        }
      } by {
        backing_up_skips_nothing(sought, before, levels, depth)
      }

      depth -= 1
      continue
    }

    if may_give_up and work / reads_per_combination >= limit { return :gave_up }

    proof level_tests_given(evidence, level, scope, passed, example, novelty)
    level.tried += 1
    is_obeyed = is_last and not candidate.is_broken_by_own(example)
    work += 1 + (if is_last { width } else { 0 })
    if is_obeyed or not level.admits(evidence, example, novelty, edit work) {
      prove (is_last and not candidate.forbids(example))
        or not is_worth_asking(evidence, example, novelty)
        or not respects_given(evidence, example, novelty)
        or not closed.is_empty()
      prove every sought: Example {
        if closed.is_empty() and is_sought(pool, evidence, id, novelty, sought) {
          is_ahead(sought, levels, depth)
        }
      } by {
        dead_end_is_not_sought(pool, evidence, id, novelty, sought, example, scope, depth)
        next_value_skips_one(sought, before, levels, depth)
      }

      continue
    }

    // This level's tests are the only ones that the new value could have failed.
    proof level_tests_enough(evidence, level.causes, level.position, scope, example, novelty)
    proof stays_worth_asking(evidence, passed, example, level.position, novelty)
    proof level_spares_enough(evidence, level.closed, level.position, closed, example)
    proof still_spares(evidence, passed, example, level.position, closed)
    proof worth_asking_may_be_asked(evidence, example, novelty)
    spec passed = example
    if is_last { return :found(example) }
    prove every sought: Example {
      if closed.is_empty() and is_sought(pool, evidence, id, novelty, sought) {
        is_ahead(sought, levels, depth + 1)
      }
    } by {
      sought_value_is_listed(pool, evidence, id, novelty, sought, levels[depth + 1])
      next_value_skips_one(sought, before, levels, depth)
    }

    depth += 1
  }

  :nothing
}

fn levels_for(
  pool: Pool,
  evidence: Evidence,
  scope: [Size],
  novelty: Novelty,
  closed: [List<Size>],
  edit rng: Rng,
) -> List<Level> {
  claim are_levels_for(result, scope, pool, evidence, closed)
    and result.all(level => level.tried == 0)
  claim every level in result {
    tests_given(level.known, level.refusals, level.position, scope, evidence, novelty)
  }

  scope.map(position => {
    known = known_ending_at(position, scope, evidence)
    causes = causes_ending_at(position, scope, evidence.causes)
    ending = closed.filter(positions => positions.last() == position)
    Level {
      position,
      values: values_to_try(pool, evidence, position, closed, edit rng),
      fixed_cost: fixed_cost_of(evidence, known, causes, ending),
      known,
      causes,
      closed: ending,
      refusals: refusals_ending_at(position, scope, evidence, novelty),
    }
  })
}

// How many values these tests may read, leaving out the causes that are only charged if reached.
fn fixed_cost_of(evidence: Evidence, known: [Size], causes: [Cause], closed: [List<Size>]) -> Int {
  known.sum(id => evidence.candidates[id].variables().size)
    + causes.sum(cause => if is_always_charged(cause) { cost_of(cause) } else { 0 })
    + closed.sum(positions => positions.size * evidence.accepted.size)
}

// A resumed interview has all of its history's causes from the start, even those that were found
// after some search. If that search were charged for them all, it could give up where it once fit
// the limit. So those causes are only charged if they're reached.
fn is_always_charged(cause: Cause) -> Bool { cause.narrowed_by == :own_questions }

fn cost_of(cause: Cause) -> Int { cause.refusal.positions.size * (1 + cause.explanations.size) }

// Returns the known rules whose variables are all in `scope`, and whose last is at `position`.
fn known_ending_at(position: Size, scope: [Size], evidence: Evidence) -> List<Size> {
  claim are_known_ending_at(result, position, scope, evidence)

  evidence.known.filter(id => ends_at(evidence.candidates[id], position, scope))
}

fn ends_at(rule: Constraint, position: Size, scope: [Size]) -> Bool {
  claim if is_completed_at(rule, position, scope) { result }

  own = rule.scope()
  own.last() == position and own.all(other => scope.has(other))
}

// Returns the causes whose variables are all in `scope`, and whose last is at `position`.
fn causes_ending_at(position: Size, scope: [Size], causes: [Cause]) -> List<Cause> {
  claim are_causes_ending_at(result, position, scope, causes)

  causes.filter(cause => cause.refusal.ends_at(position, scope))
}

// The same, for the unnarrowed refusals. Those have all been set aside by the time that a search's
// result is asked, so only a double check could contain one.
fn refusals_ending_at(
  position: Size,
  scope: [Size],
  evidence: Evidence,
  novelty: Novelty,
) -> List<Refusal> {
  claim are_refusals_ending_at(result, position, scope, evidence, novelty)

  if novelty is :unpredicted { return [] }
  evidence.unnarrowed.filter(refusal => refusal.ends_at(position, scope))
}

// Values that have been accepted come first, since a refusal then can't be down to one of them
// alone. Otherwise the order is random, so that a candidate is broken in varied ways. A variable
// of a closed set can take no others, and leaving those out here saves testing each one.
fn values_to_try(
  pool: Pool,
  evidence: Evidence,
  position: Size,
  closed: [List<Size>],
  edit rng: Rng,
) -> List<Int> {
  claim if closed.is_empty() { has_every_value(result, pool, position) }

  accepted = Set.of(evidence.accepted.filter_map(example => example.at(position)))
  var values = copy pool.domains[position]
  if closed.any(positions => positions.has(position)) {
    values.retain(value => accepted.has(value))
  }

  rng.shuffle(edit values)
  values.sort_by(value => not accepted.has(value))
  values
}
