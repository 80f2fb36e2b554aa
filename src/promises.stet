// The terms in which `learn` and `learn_from` say what they promise, whatever the answers are.
part proofs/answers, proofs/limits

import ./constraint { Constraint, breaks_any }
import ./example { Example }
import ./gaps { gap_count, has_spread_gaps, is_gap_among }
import ./history { Answer }
import ./knowledge { Knowledge }
import ./learner { Learner }
import ./options { Options }
import ./pool { Pool }
import ./refusal { Cause }
import ./report { Report, gap_examples }
import ./search { is_any_large }

// Whether only eliminated candidates explain a refusal.
pub spec fn is_unexplained(refused: Example, declared: Pool, found: Report) -> Bool {
  every candidate in declared.candidates {
    if candidate.forbids(refused) { candidate.is_one_of(found.eliminated) }
  }
}

// Whether a question obeys each known rule, and contains no earlier refusal.
pub spec fn is_new_to(given: Knowledge, pool: Pool, question: Example) -> Bool {
  given.is_obeyed_by(question) and every refused: Example {
    if given.says(pool, refused, :refuse) { not question.contains(refused) }
  }
}

// Whether enough of a report's gaps show exactly the same variables, or are spread over one
// candidate's, or some candidate has more combinations of values than are always searched.
pub spec fn is_at_a_limit(report: Report, pool: Pool, options: Options) -> Bool {
  opaque

  is_any_large(pool, pool.candidates, options.search_limit)
    or (any candidate in pool.candidates {
      are_spread_over(report.gaps, candidate.scope(), options.gap_limit)
    })
    or any positions: List<Size> {
      report.gaps.count(gap => gap.shows_just(positions)) >= options.gap_limit
    }
}

// Whether enough gaps are among these variables, and two of them show different ones.
spec fn are_spread_over(gaps: [Example], scope: [Size], gap_limit: Int) -> Bool {
  opaque

  gaps.count(gap => shows_several_of(gap, scope)) >= gap_limit and any one: List<Size> {
    has_gap_on_several_of(gaps, one, scope)
      and any other: List<Size> { other != one and has_gap_on_several_of(gaps, other, scope) }
  }
}

spec fn shows_several_of(gap: Example, scope: [Size]) -> Bool {
  any positions: List<Size> {
    gap.shows_just(positions) and are_several_of(positions, scope)
  }
}

spec fn has_gap_on_several_of(gaps: [Example], positions: [Size], scope: [Size]) -> Bool {
  gaps.any(gap => gap.shows_just(positions)) and are_several_of(positions, scope)
}

spec fn are_several_of(positions: [Size], scope: [Size]) -> Bool {
  1 < positions.size < scope.size and positions.all(position => scope.has(position))
}
