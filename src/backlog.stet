// Decides when an earlier refusal is narrowed.
//
// One that's expected to be refused anyway, or that gives new values to closed variables, is *set
// aside*. No questions are spent on it, though the answers to others may happen to narrow it.
import ./evidence { Evidence, Refusal }
import ./example { Example }
import ./gaps { closed_within }
import ./pool { Pool }
import ./search { rules_out }

// Returns where the first unnarrowed refusal is that isn't set aside.
internal fn next_to_narrow(pool: Pool, evidence: Evidence, gap_limit: Int) -> Size? {
  if evidence.unnarrowed.is_empty() { return none }

  closed = closed_within(evidence, pool.variables.map(variable => variable.position), gap_limit)
  evidence.unnarrowed.find_where(
    refusal => not is_expected(evidence, refusal.example)
      and not has_new_values(evidence, refusal.example, closed)
  )
}

fn is_expected(evidence: Evidence, refused: Example) -> Bool {
  evidence.is_any_broken(evidence.known, refused)
    or evidence.causes.any(cause => rules_out(evidence, cause, refused, :unpredicted))
}

fn has_new_values(evidence: Evidence, example: Example, closed: [List<Size>]) -> Bool {
  closed.any(
    positions => positions.all(position => example.at(position) is not none)
      and not evidence.has_accepted(example, positions)
  )
}

// Makes a cause of each refusal that has been accepted without each one of its values. If this has
// been done for all but the `latest` acceptance, only those that it misses by one value are tested.
internal fn collect_causes(edit evidence: Evidence, latest: Example?) {
  var at = 0
  while at < evidence.unnarrowed.size {
    refusal = evidence.unnarrowed[at]
    if (latest is not some(accepted) or misses_by_one(accepted, refusal))
        and needs_each_value(evidence, refusal) {
      evidence.add_cause(evidence.take_refusal(at), is_given: true)
    } else {
      at += 1
    }
  }
}

fn misses_by_one(accepted: Example, refusal: Refusal) -> Bool {
  refusal.positions.count(position => accepted.at(position) != refusal.example.at(position)) == 1
}

fn needs_each_value(evidence: Evidence, refusal: Refusal) -> Bool {
  refusal.positions.all(
    left_out => evidence.has_accepted(
      refusal.example,
      refusal.positions.filter(other => other != left_out),
    )
  )
}
