// Adds variables to a question, so that one answer can eliminate many candidates.
//
// This is greedy, and never backtracks. It leaves out a variable that has no value that fits, which
// may cost more questions, but loses nothing that could be learned.
part proofs/widening

import random { Rng }
import ./constraint { only_its_variables_matter }
import ./evidence { Evidence }
import ./example { Example }
import ./gaps { adds_no_new_values, has_no_new_values, still_adds_no_new_values }
import ./pool { Pool }
import ./refusal { Cause }
import ./search {
  is_ruled_out_by, is_worth_asking, rules_out, same_values_are_worth_asking, stays_worth_asking,
  worth_asking_may_be_asked,
}

// The ids of the undecided candidates, the known rules and the causes that mention one variable.
data Mentions { candidates: List<Size> = [], known: List<Size> = [], causes: List<Size> = [] }

// Gives each of the other variables the value that breaks the most undecided candidates, among
// those that leave the example a chance of being accepted. Stops once it breaks `enough` of them.
internal fn widen(
  pool: Pool,
  evidence: Evidence,
  take example: Example,
  enough: Size,
  edit rng: Rng,
) -> Example {
  proved require is_worth_asking(evidence, example, :unpredicted) and example.shows_something()
  proved require evidence.obeys_known(example)

  claim is_worth_asking(evidence, result, :unpredicted)
  claim evidence.may_ask(result) and result.variables == old example.variables
  claim adds_no_new_values(evidence, old example, result)

  var total_broken = evidence.broken_by(example).size
  for position, mentions in find_mentions(pool, evidence) {
    // No variable that's added takes away the example's chance of being accepted.
    invariant is_worth_asking(evidence, example, :unpredicted) and example.shows_something()
    invariant evidence.obeys_known(example)

    // Nor does it complete a gap's variables with values that weren't accepted together.
    invariant adds_no_new_values(evidence, old example, example)

    if total_broken >= enough { break }
    if example.at(position) is not none { continue }

    var values = copy pool.domains[position]
    rng.shuffle(edit values)
    gap_scopes = gap_scopes_completed_by(evidence, mentions, example, position)
    var best: Int? = none, most_broken = -1
    spec start = example
    spec var chosen = example
    for value in values {
      // `chosen` is the example with the best value so far.
      invariant is_worth_asking(evidence, chosen, :unpredicted) and chosen.shows_something()
      invariant evidence.obeys_known(chosen)

      example.set(position, value)
      broken = mentions.candidates.count(id => evidence.candidates[id].is_broken_by_own(example))
      if broken > most_broken and has_a_chance(evidence, mentions, gap_scopes, example) {
        (best, most_broken) = (value, broken)
        proof stays_worth_asking(evidence, chosen, example, position, :unpredicted)

        // `has_a_chance` only tested the known rules on this variable.
        proof still_obeys_known(evidence, chosen, example, position)
        proof completed_scopes_suffice(evidence, gap_scopes, start, example, position)
        spec chosen = example
      }
    }

    example.set(position, best)
    proof same_values_are_worth_asking(evidence, chosen, example, :unpredicted)
    proof still_adds_no_new_values(evidence, old example, chosen, example, position)
    if best is not none { total_broken += most_broken }
  }

  proof worth_asking_may_be_asked(evidence, example, :unpredicted)
  example
}

// Where there's a gap, nothing says which other values the missing rule forbids. So its variables
// only get values that have been accepted together, or the expert could be led through every one.
fn has_a_chance(
  evidence: Evidence,
  mentions: Mentions,
  gap_scopes: Set<List<Size>>,
  example: Example,
) -> Bool {
  claim if result {
    every at, cause in evidence.causes {
      if mentions.causes.has(at) { not is_ruled_out_by(evidence, cause, example, :unpredicted) }
    }
  }

  claim if result {
    every scope in gap_scopes {
      has_no_new_values(evidence, example, scope) or scope.is_empty()
    }
  }

  claim if result {
    every id in evidence.known {
      if mentions.known.has(id) { not evidence.candidates[id].forbids(example) }
    }
  }

  gap_scopes.all(scope => evidence.has_accepted(example, scope))
    and not evidence.is_any_broken(mentions.known, example)
    and not mentions.causes.any(
      at => rules_out(evidence, evidence.causes[at], example, :unpredicted)
    )
}

fn gap_scopes_completed_by(
  evidence: Evidence,
  mentions: Mentions,
  example: Example,
  position: Size,
) -> Set<List<Size>> {
  claim every at, cause in evidence.causes {
    if mentions.causes.has(at) and is_gap_completed_by(cause, example, position) {
      result.has(cause.refusal.positions)
    }
  }

  var scopes = Set<List<Size>>()
  for at in mentions.causes {
    cause = evidence.causes[at]
    if cause.is_gap()
        and cause.refusal.positions.all(
          other => other == position or example.at(other) is not none
        ) {
      scopes.add(cause.refusal.positions)
    }
  }

  scopes
}

// The result is indexed by a variable's position.
fn find_mentions(pool: Pool, evidence: Evidence) -> List<Mentions> {
  claim every position, listed in result {
    every at, cause in evidence.causes {
      if cause.refusal.positions.has(position) { listed.causes.has(at) }
    }
  }

  claim lists_known(result, evidence, evidence.known)

  var mentions = List.filled(pool.variables.size, Mentions {})
  for id, candidate in evidence.candidates {
    if evidence.statuses[id] != :undecided { continue }
    for position in candidate.scope() { mentions[position].candidates.push(id) }
  }

  for id in evidence.known {
    scope = evidence.candidates[id].scope()
    for at, position in scope {
      invariant every earlier in scope[..at] {
        earlier < mentions.size and mentions[earlier].known.has(id)
      }

      mentions[position].known.push(id)
    }
  }

  for at, cause in evidence.causes {
    for position in cause.refusal.positions { mentions[position].causes.push(at) }
  }

  mentions
}
