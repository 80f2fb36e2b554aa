// Chooses a question that splits a refusal's rival explanations evenly.
//
// Where each candidate implies the next, as thresholds do, trying to eliminate them in order can
// settle just one at a time.
part of planner

// How many rivals are tried for one question. Some pools have no better one, as when each candidate
// allows just one value, so trying them all would be slow.
const rivals_to_try = 8

// Returns this question, or else one that tries to eliminate a rival and whose answer would say
// more.
fn Planner.split_rivals(
  edit self,
  pool: Pool,
  evidence: Evidence,
  take question: Example,
) -> Example {
  proved require @is_right(pool, evidence) and @may_ask(pool, evidence, question)

  claim @is_right(pool, evidence) and @options == old @options
  claim @may_ask(pool, evidence, result)

  var best = rate(evidence, question, to_beat: 0)
  for _ in 0..rivals_to_try {
    if best.is_good_enough() { break }
    rival = best.broken[@rng.below(best.broken.size)]
    other = @try_to_eliminate(pool, evidence, rival) else continue
    rating = rate(evidence, other, to_beat: best.worth)
    if rating.worth > best.worth { (question, best) = (other, rating) }
  }

  question
}

// The candidates that a question breaks, and the fewest that its answer could say something new
// about. An acceptance eliminates them all, but a refusal only differs from a cause by those that
// just one of the two breaks.
data Rating { broken: List<Size>, worth: Int }

// An even split of a cause's explanations is worth all that it breaks, but each try costs a search.
// At a quarter of that, a refusal still clears about a fifth of them, so the number of refusals
// grows as it would with halving. It also leaves most questions in a small pool as they are.
fn Rating.is_good_enough(self) -> Bool { @worth >= @broken.size / 4 }

// Stops as soon as the question is known to be worth no more than `to_beat`.
fn rate(evidence: Evidence, question: Example, to_beat: Int) -> Rating {
  broken = Set.of(evidence.broken_by(question))
  shown = question.shown()
  var worth = broken.size
  for cause in evidence.causes {
    if worth <= to_beat { break }
    if cause.refusal.positions != shown { continue }
    in_both = cause.explanations.count(id => broken.has(id))
    worth = min(worth, broken.size + cause.explanations.size - 2 * in_both)
  }

  Rating { broken: broken.keys(), worth }
}
