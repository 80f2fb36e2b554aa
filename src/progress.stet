// Tracks how far the questions about each candidate have come, and which ones a limit holds.
part proofs/progress

import ./constraint {
  Constraint, breaking_shows_each_variable, only_its_variables_matter, whole_breaks_what_part_does,
}
import ./evidence { Evidence, explanation_spans_cause, is_singled_out }
import ./example { Example }
import ./gaps { is_anything_closed, is_anything_stopped }
import ./options { Options }
import ./pool { Pool }
import ./refusal { Cause }
import ./search { is_any_large }

// How far the questions about an undecided candidate have come.
internal type Stage =
  | open
  | predicted  // Every example that breaks it is expected to be refused.
  | checked    // That has been tried as often as the caller asked, or in every way that's left.

// Whether a limit keeps a candidate from its next stage.
internal type Hold =
  | free
  | held_back  // It's tried again when there's nothing else to ask.
  | gave_up    // Its search would only give up again, unless the evidence takes a new turn.

// Both lists are indexed by a candidate's id.
internal type Progress {
  internal readonly stages: List<Stage>,
  internal readonly holds: List<Hold>,
  internal readonly has_given_up: ProofOnly<Bool> = proof_only(false),  // Whether any search has.
}
  claim @holds.size == @stages.size

internal fn Progress.new(candidate_count: Size) -> Progress {
  Progress {
    stages: List.filled(candidate_count, Stage.open),
    holds: List.filled(candidate_count, Hold.free),
  }
}

// Whether a candidate has been asked about as far as it can be.
internal fn Progress.is_done_with(self, id: Size) -> Bool { @stages[id] == :checked }

internal fn Progress.is_free(self, id: Size) -> Bool { @holds[id] == :free }

// Returns the candidates that no question can settle, and that have had their double checks.
internal fn Progress.checked(self) -> Set<Size> {
  claim every id: Size { result.has(id) == (@stages.get(id) == :checked) }

  var ids = Set<Size>()
  for id, stage in @stages {
    if stage == :checked { ids.add(id) }
  }

  ids
}

// A search that gave up at the first stage is worth trying again at the second.
internal fn Progress.mark_predicted(edit self, id: Size) {
  @stages[id] = :predicted
  if @holds[id] == :gave_up { @holds[id] = :held_back }
}

internal fn Progress.mark_checked(edit self, id: Size) {
  @stages[id] = :checked
  @holds[id] = :free
}

internal fn Progress.hold_back(edit self, id: Size) { @holds[id] = :held_back }

internal fn Progress.give_up(edit self, id: Size) {
  @holds[id] = :gave_up
  @has_given_up = proof_only(true)
}

// Frees each candidate that's held back, and returns whether there were any.
internal fn Progress.release(edit self) -> Bool {
  if not @holds.has(:held_back) { return false }
  for edit hold in @holds {
    if hold == :held_back { hold = :free }
  }

  true
}

// Withdraws the predictions that may have rested on causes that have become gaps. A search that
// gave up may then have an easier time. A search only shows one candidate's variables, so a cause
// on any others had no part in it.
internal fn Progress.reopen(edit self, evidence: Evidence, new_gaps: [Cause]) {
  proved require @stages.size == evidence.candidates.size

  claim identical(self, Progress { ..old self, stages: @stages, holds: @holds })
  claim @stages.size == old @stages.size and every id, candidate in evidence.candidates {
    @stages[id]
      == if has_any_within(new_gaps, candidate.scope()) { :open } else { (old @stages)[id] }
  }

  claim every id, hold in old @holds { (hold == :free) == (@holds[id] == :free) }

  for id, candidate in evidence.candidates {
    if not has_any_within(new_gaps, candidate.scope()) { continue }
    @stages[id] = :open
    if @holds[id] == :gave_up { @holds[id] = :held_back }
  }
}

fn has_any_within(causes: [Cause], scope: [Size]) -> Bool {
  causes.any(cause => cause.refusal.is_within(scope))
}

// Whether the evidence bears out each stage and each hold.
internal spec fn Progress.is_right(self, pool: Pool, evidence: Evidence, options: Options) -> Bool {
  @predicts_rightly(pool, evidence)
    and @has_checked_enough(pool, evidence, options)
    and @holds_rightly(pool, evidence, options)
}

// Whether the evidence bears out each prediction.
spec fn Progress.predicts_rightly(self, pool: Pool, evidence: Evidence) -> Bool {
  @stages.size == evidence.candidates.size and every id, stage in @stages {
    if stage != :open { evidence.cannot_settle(pool, evidence.candidates[id]) }
  }
}

// Whether each candidate that's checked has had the double checks that were wanted.
spec fn Progress.has_checked_enough(
  self,
  pool: Pool,
  evidence: Evidence,
  options: Options,
) -> Bool {
  @stages.size == evidence.statuses.size and every id, stage in @stages {
    if stage == :checked {
      evidence.is_double_checked(pool, id, options.refusals_to_confirm)
    }
  }
}

// Whether candidates are only held once a limit has been reached.
internal spec fn Progress.holds_rightly(
  self,
  pool: Pool,
  evidence: Evidence,
  options: Options,
) -> Bool {
  (@has_reached_a_limit(evidence, options) or @holds.all(hold => hold == :free))
    and if @has_given_up {
      is_any_large(pool, evidence.candidates, options.search_limit)
    }
}

internal spec fn Progress.has_reached_a_limit(self, evidence: Evidence, options: Options) -> Bool {
  @has_given_up
    or is_anything_closed(evidence, options.gap_limit)
    or is_anything_stopped(evidence, options.gap_limit)
}

// Whether each candidate that's left has either been asked about as far as it can be, with no
// refusal that singles it out, or is held by a limit.
internal spec fn Progress.is_finished(self, evidence: Evidence) -> Bool {
  @stages.size == evidence.statuses.size and every id, status in evidence.statuses {
    if status == :undecided {
      if @stages[id] == :checked {
        not is_singled_out(id, evidence.causes)
      } else {
        @holds[id] != :free
      }
    }
  }
}

internal spec fn Progress.is_held(self, id: Size) -> Bool {
  id < @holds.size and @holds[id] != :free and @stages[id] != :checked
}

// Whether no question could eliminate a candidate, or else a limit holds it.
internal spec fn Progress.has_tried_to_eliminate(self, id: Size) -> Bool {
  id < @holds.size and (@stages[id] != :open or @holds[id] != :free)
}

// Whether every other candidate is as it was.
internal spec fn Progress.only_differs_at(self, was: Progress, id: Size) -> Bool {
  @stages.size == was.stages.size and every other in 0..@stages.size {
    other == id or (@stages[other] == was.stages[other] and @holds[other] == was.holds[other])
  }
}
