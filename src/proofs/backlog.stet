// Why no question contains a refusal that's set aside, and why it stays aside until there's a new
// gap.
part of backlog

// Whatever contains a refusal that's set aside would be set aside too.
internal proof fn question_avoids_backlog(evidence: Evidence, question: Example, gap_limit: Int) {
  require is_each_set_aside(evidence, gap_limit) and spares_closed(evidence, question, gap_limit)
  require evidence.obeys_known(question) and is_worth_asking(evidence, question, :unpredicted)

  claim avoids(question, evidence.unnarrowed)

  prove every refusal in evidence.unnarrowed {
    if question.contains(refusal.example) { not is_set_aside(evidence, refusal.example, gap_limit) }
  } by {
    prove every rule in evidence.candidates {
      if rule.forbids(refusal.example) { rule.forbids(question) }
    }
  }
}

// Whether each unnarrowed refusal is set aside, for a reason that accepting a part of `open` can
// only take away by making a new gap.
internal spec fn will_stay_aside(evidence: Evidence, open: Example, gap_limit: Int) -> Bool {
  opaque

  every refusal in evidence.unnarrowed {
    evidence.predicts_refusal(refusal.example)
      or is_shut_out(evidence, refusal.example, open, gap_limit)
  }
}

// Whether `refused` has new values for some closed set, and `open` doesn't.
spec fn is_shut_out(evidence: Evidence, refused: Example, open: Example, gap_limit: Int) -> Bool {
  opaque

  any cause in evidence.causes {
    cause.is_gap()
      and gap_count(evidence.causes, cause.refusal.positions) >= gap_limit
      and not has_no_new_values(evidence, refused, cause.refusal.positions)
      and has_no_new_values(evidence, open, cause.refusal.positions)
  }
}

internal proof fn confirming_leaves_aside(was: Evidence, now: Evidence, gap_limit: Int) {
  require is_each_set_aside(was, gap_limit) and now.has_same_answers(was)

  claim is_each_set_aside(now, gap_limit)
}

internal proof fn answer_leaves_aside(
  was: Evidence,
  now: Evidence,
  open: Example,
  asked: Example,
  gap_limit: Int,
) {
  require will_stay_aside(was, open, gap_limit) and open.contains(asked)
  require now.builds_on(was) and now.has_no_new_gap(was)
  require now.accepted == was.accepted or now.accepted == was.accepted + [asked]
  require every refusal in now.unnarrowed { was.unnarrowed.has(refusal) }

  claim will_stay_aside(now, open, gap_limit) and will_stay_aside(now, asked, gap_limit)
  claim is_each_set_aside(now, gap_limit)

  prove every refused: Example {
    if was.predicts_refusal(refused) { now.predicts_refusal(refused) }
  }

  prove every refused: Example {
    if is_shut_out(was, refused, open, gap_limit) {
      is_shut_out(now, refused, open, gap_limit)
        and is_shut_out(now, refused, asked, gap_limit)
        and not spares_closed(now, refused, gap_limit)
    }
  } by {
    stays_shut_out(was, now, refused, open, asked, gap_limit)
  }
}

proof fn stays_shut_out(
  was: Evidence,
  now: Evidence,
  refused: Example,
  open: Example,
  asked: Example,
  gap_limit: Int,
) {
  require is_shut_out(was, refused, open, gap_limit) and open.contains(asked) and now.builds_on(was)
  require now.accepted == was.accepted or now.accepted == was.accepted + [asked]

  claim is_shut_out(now, refused, open, gap_limit)

  gap_counts_grow(was, now)
}

internal proof fn collecting_keeps_apart(was: Evidence, now: Evidence, refused: Example) {
  require only_collects(was, now)
  require is_unrefused(refused, was.causes) and is_apart_from(refused, was.unnarrowed)

  claim is_unrefused(refused, now.causes) and is_apart_from(refused, now.unnarrowed)
}
