// Decides when an earlier refusal is narrowed.
//
// One that's expected to be refused anyway, or that gives new values to closed variables, is *set
// aside*. No questions are spent on it, though the answers to others may happen to narrow it. The
// last one is the exception, since a resume may have cut its narrowing short.
part proofs/backlog

import ./evidence { Evidence, avoids, is_apart_from, is_narrowed, is_unrefused }
import ./example { Example }
import ./gaps {
  closed_with_new_values, gap_count, gap_counts_grow, has_no_new_values, spares_closed,
}
import ./refusal { Refusal }
import ./search { is_worth_asking, rules_out }

internal spec fn is_set_aside(evidence: Evidence, refused: Example, gap_limit: Int) -> Bool {
  evidence.predicts_refusal(refused) or not spares_closed(evidence, refused, gap_limit)
}

internal spec fn is_each_set_aside(evidence: Evidence, gap_limit: Int) -> Bool {
  opaque

  every refusal in evidence.unnarrowed { is_set_aside(evidence, refusal.example, gap_limit) }
}

// Whether the last earlier refusal is narrowed before all else. One that breaks a known rule can't
// have been an interview's own question.
internal spec fn comes_first(evidence: Evidence, last: Example) -> Bool {
  evidence.unnarrowed.any(refusal => refusal.example == last)
    and evidence.obeys_known(last)
    and evidence.parts_obey_confirmed(last)
}

// Returns where the last earlier refusal is among the unnarrowed ones, if it comes first.
internal fn find_cut_short(evidence: Evidence, last: Example) -> Size? {
  claim (result is not none) == comes_first(evidence, last)
  claim if result is some(at) { evidence.unnarrowed.get(at)?.example == last }

  if evidence.is_any_broken(evidence.known, last) { return none }

  // If it shows more than a broken constraint's variables, a smaller part breaks that too.
  whole = Refusal.of(last)
  for id in evidence.broken_by(last) {
    if evidence.statuses[id] != :confirmed { continue }
    if not whole.is_within(evidence.candidates[id].scope()) { return none }
  }

  evidence.unnarrowed.find_where(refusal => refusal.example == last)
}

// Returns where the first unnarrowed refusal is that isn't set aside.
internal fn next_to_narrow(evidence: Evidence, gap_limit: Int) -> Size? {
  proved require gap_limit >= 1

  claim if result is some(at) {
    evidence.unnarrowed.get(at) is some(refusal)
      and not is_set_aside(evidence, refusal.example, gap_limit)
  } else {
    is_each_set_aside(evidence, gap_limit)
  }

  evidence.unnarrowed.find_where(
    refusal => not is_expected(evidence, refusal.example)
      and closed_with_new_values(evidence, refusal.example, gap_limit) is none
  )
}

fn is_expected(evidence: Evidence, refused: Example) -> Bool {
  claim result == evidence.predicts_refusal(refused)

  evidence.is_any_broken(evidence.known, refused)
    or evidence.causes.any(cause => rules_out(evidence, cause, refused, :unpredicted))
}

// Makes a cause of each refusal that has been accepted without each one of its values. If this has
// been done for all but the `latest` acceptance, only those that it misses by one value are tested.
internal fn collect_causes(edit evidence: Evidence, latest: Example?) {
  claim only_collects(old evidence, evidence)

  var at = 0
  while at < evidence.unnarrowed.size {
    refusal = evidence.unnarrowed[at]
    if (latest is not some(accepted) or misses_by_one(accepted, refusal))
        and needs_each_value(evidence, refusal.example) {
      evidence.add_cause(evidence.take_refusal(at), narrowed_by: :other_answers)
    } else {
      at += 1
    }
  }
}

fn misses_by_one(accepted: Example, refusal: Refusal) -> Bool {
  refusal.positions.count(position => accepted.at(position) != refusal.example.at(position)) == 1
}

fn needs_each_value(evidence: Evidence, refused: Example) -> Bool {
  claim if result { is_narrowed(refused, refused.shown(), evidence.accepted) }

  shown = refused.shown()
  shown.all(left_out => evidence.has_accepted(refused, shown.filter(other => other != left_out)))
}

// Whether all that has happened is that some unnarrowed refusals became causes.
internal spec fn only_collects(was: Evidence, now: Evidence) -> Bool {
  identical(now.candidates, was.candidates)
    and now.statuses == was.statuses
    and now.has_same_start(was)
    and now.accepted == was.accepted
    and was.causes.is_prefix_of(now.causes)
    and (every refusal in now.unnarrowed { was.unnarrowed.has(refusal) })
    and every refused: Example { now.keeps(refused) == was.keeps(refused) }
}
