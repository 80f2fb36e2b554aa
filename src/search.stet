// Searches for an example that breaks one candidate, and shows only that candidate's variables.
//
// The search is exhaustive. Showing more variables can only break more, so if it finds nothing,
// no larger example would do either.
import random { Rng }
import ./evidence { Cause, Evidence }
import ./example { Example }
import ./pool { Pool }

// Which examples are worth asking about. Neither kind breaks a confirmed constraint.
internal type Novelty =
  | unpredicted  // It could be accepted even if all the expert's rules are in the pool.
  | unasked      // It doesn't contain an example that was refused.

// Whether a cause is a reason not to ask about an example.
internal fn rules_out(
  evidence: Evidence,
  cause: Cause,
  example: Example,
  novelty: Novelty,
) -> Bool {
  if example.agrees_with(cause.example, cause.positions) { return true }

  // One of a cause's explanations is a rule, so an example that breaks them all would be refused.
  not cause.is_gap()
    and cause.explanations.all(
      id => (novelty == :unpredicted or evidence.statuses[id] == :confirmed)
        and evidence.candidates[id].is_broken_by(example)
    )
}

// One variable of the search.
data Level {
  position: Size,
  values: List<Int>,
  causes: List<Cause>,  // Those that can first be tested once this variable has a value.
  tried: Size = 0,
}

internal fn find_breaking(
  pool: Pool,
  evidence: Evidence,
  id: Size,
  novelty: Novelty,
  edit rng: Rng,
) -> Example? {
  candidate = evidence.candidates[id]
  scope = candidate.scope()
  var levels = scope.map(position => Level {
    position,
    values: values_to_try(pool, evidence, position, edit rng),
    causes: evidence.causes.filter(
      cause => cause.positions.last() == position and cause.positions.all(other => scope.has(other))
    ),
  })

  var example = Example.blank(pool.variables), depth = 0
  while depth >= 0 {
    is_last = depth == levels.size - 1
    edit level = levels[depth]
    value = level.values.get(level.tried)
    example.set(level.position, value)
    if value is none {
      level.tried = 0
      depth -= 1
      continue
    }

    level.tried += 1
    if is_last and not candidate.is_broken_by(example) { continue }
    if level.causes.any(cause => rules_out(evidence, cause, example, novelty)) { continue }
    if is_last { return example }
    depth += 1
  }

  none
}

// Values that have been accepted come first, since a refusal then can't be down to one of them
// alone. Otherwise the order is random, so that a candidate is broken in varied ways.
fn values_to_try(pool: Pool, evidence: Evidence, position: Size, edit rng: Rng) -> List<Int> {
  accepted = Set.of(evidence.accepted.filter_map(example => example.at(position)))
  var values = copy pool.domains[position]
  rng.shuffle(edit values)
  values.sort_by(value => not accepted.has(value))
  values
}
