// Narrows a refused example to its cause, by choosing parts of it to ask about.
//
// Nothing is kept between questions. A part that's refused takes the example's place, and one
// that's accepted goes into the evidence, so either answer leads to a new choice.
part proofs/narrowing

import ./constraint { breaking_shows_each_variable, some_variable_is_mentioned }
import ./evidence { Evidence, is_narrowed, is_needed }
import ./example { Example }

// Returns the next part to ask about, or none if every part has been accepted.
internal fn next_part(evidence: Evidence, refused: Example) -> Example? {
  claim if result is some(part) {
    refused.contains(part) and not part.contains(refused) and part.variables == refused.variables
  }

  claim if result is some(part) and evidence.may_narrow(refused) { evidence.may_ask(part) }
  claim if result is none { is_narrowed(refused, refused.shown(), evidence.accepted) }

  positions = try (halve_candidates(evidence, refused) else halve_variables(evidence, refused))
  proof some_value_is_left_out(refused, refused.shown(), positions)
  refused.only(positions)
}

// Chooses variables that break about half of the candidates that could be to blame. Returns none
// if no part of the example breaks one.
fn halve_candidates(evidence: Evidence, refused: Example) -> List<Size>? {
  claim if result is some(positions) {
    is_shown_scope(positions, refused) and positions.size < refused.shown().size
  }

  shown_count = refused.shown().size
  var scopes = evidence.broken_by(refused).map(id => evidence.candidates[id].scope())
  prove every id in evidence.broken_by(refused) {
    is_shown_scope(evidence.candidates[id].scope(), refused)
  } by {
    breaking_shows_each_variable(evidence.candidates[id], refused)
    some_variable_is_mentioned(evidence.candidates[id])
  }

  scopes.sort_by_int(scope => scope.size)

  // Line the variables up as the candidates mention them. `lengths` says how much of that line it
  // takes to break each candidate, and leaves out those that take the whole example.
  var ranks = Map<Size, Size>(), lengths = List<Size>()
  for scope in scopes {
    invariant every position, _ in ranks { refused.shows(position) }
    invariant every each in lengths { 0 < each < shown_count }

    var length: Size = 0
    for at, position in scope {
      invariant at == 0 or length > 0

      length = max(length, ranks.get_or_insert(position, ranks.size) + 1)
    }

    if length < shown_count { lengths.push(length) }
  }

  if lengths.is_empty() { return none }
  lengths.sort()
  ranks.keys()[..lengths[min((scopes.size - 1) / 2, lengths.size - 1)]]
}

spec fn is_shown_scope(scope: [Size], example: Example) -> Bool {
  scope.size > 0 and scope.all(position => example.shows(position))
}

// Searches the variables themselves, since the cause may be a rule that isn't in the pool. Returns
// none if the example is known to be accepted without any one of them.
fn halve_variables(evidence: Evidence, refused: Example) -> List<Size>? {
  claim if result is none { is_narrowed(refused, refused.shown(), evidence.accepted) }
  claim if result is some(positions) {
    is_shown_scope(positions, refused) and positions.size < refused.shown().size
  }

  shown = refused.shown()
  var needed = List<Size>(), doubtful = List<Size>()
  for at, position in shown {
    invariant if doubtful.is_empty() {
      every done in shown[..at] { is_needed(done, refused, shown, evidence.accepted) }
    }

    invariant needed.size + doubtful.size == at and (doubtful.is_empty() or shown.size >= 2)
    invariant needed.all(each => refused.shows(each)) and doubtful.all(each => refused.shows(each))

    others = shown.filter(other => other != position)
    if evidence.has_accepted(refused, others) {
      needed.push(position)
    } else {
      doubtful.push(position)
    }
  }

  if doubtful.is_empty() { return none }

  // Bisect for the fewest doubtful variables that are refused along with the needed ones. The last
  // of those is then needed too. Leaving out only the very last isn't known to be accepted, or it
  // wouldn't be doubtful, so `fewest` stops short of the whole.
  var fewest = needed.size
  line = needed + doubtful
  while evidence.has_accepted(refused, line[..fewest]) { fewest += 1 }
  line[..(fewest + line.size - 1) / 2]
}
