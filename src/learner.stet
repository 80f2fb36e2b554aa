// An interview, one question at a time.
import ./backlog { collect_causes, comes_first, is_each_set_aside, is_set_aside, will_stay_aside }
import ./constraint { breaks_any }
import ./drafts { DraftError, Drafts, DroppedDraft, is_usable, objection_to, read_draft }
import ./evidence { Evidence, avoids, is_singled_out, is_unrefused }
import ./example { Example }
import ./gaps { spares_closed }
import ./history { Answer, Answered }
import ./knowledge { Knowledge, KnowledgeError, add_rules, read_answers }
import ./naming { are_well_formed }
import ./options { Options }
import ./pool { Pool }
import ./progress { stages_last }
import ./report { Report, gap_examples, summarize }
import ./state { State }

pub type Learner {
  pub readonly question: Example?,  // This is none once there's nothing left to ask.
  internal readonly state: State,
  internal readonly history: List<Answered>,
  internal readonly drafts: Drafts,
}
  // No question breaks a confirmed constraint.
  claim if @question is some(question) { @state.evidence.obeys_confirmed(question) }

  // It's about the pool's own variables, so `is_broken_by` and `forbids` agree on each candidate.
  claim if @question is some(question) { question.variables == @state.pool.variables }

  // It isn't empty, and it doesn't contain a cause.
  claim if @question is some(question) {
    question.shows_something() and is_unrefused(question, @state.evidence.causes)
  }

  // Nor does it contain a refusal that hasn't been narrowed.
  claim if @question is some(question) { avoids(question, @state.evidence.unnarrowed) }

  // Those are only left alone while they're set aside.
  claim if @state.being_narrowed is none {
    is_each_set_aside(@state.evidence, @state.planner.options.gap_limit)
  }
  claim if @state.being_narrowed is none and @question is some(question) {
    will_stay_aside(@state.evidence, question, @state.planner.options.gap_limit)
  }

  // Closed variables get no new values, except to finish narrowing.
  claim if @question is some(question) and @state.being_narrowed is none {
    spares_closed(@state.evidence, question, @state.planner.options.gap_limit)
  }

  // The questions only end when none could settle a candidate that's left, or a limit holds it.
  claim if @question is none { @state.planner.progress.is_finished(@state.evidence) }

  // A refusal is followed by questions about its parts.
  claim if @state.being_narrowed is some(refused) {
    @question is some(part) and refused.contains(part) and not part.contains(refused)
  }

  // A draft only waits for narrowing, and for the drafts before it.
  claim if @state.being_narrowed is none and @drafts.line().first() is some(draft) {
    @question == draft
  }
  claim @drafts.are_from(@state.pool)

pub fn Learner.new(take pool: Pool, options: Options = Options {}) -> Learner {
  claim identical(result.state.evidence.candidates, old pool.candidates)
  claim result.state.evidence.accepted.is_empty() and result.state.evidence.causes.is_empty()
  claim result.state.evidence.known.is_empty() and result.state.evidence.unnarrowed.is_empty()
  claim result.state.being_narrowed is none and result.history.is_empty()
  claim result.was_made_from(pool, options)

  begin(pool, Evidence.new(pool.candidates), [], options, last_refused: none)
}

// Begins an interview with what's already known.
pub fn Learner.new_from(take pool: Pool, given: Knowledge, options: Options = Options {}) -> Learner
    fails KnowledgeError {
  claim if succeeds { result.state.pool.only_adds(old pool, given.rules) }
  claim if succeeds {
    result.state.planner.options == options and result.history == given.answers
  }

  claim if succeeds { result.knows_just(given) }

  // It has just the earlier answers, except that a refusal makes way for a refused part of it.
  claim if succeeds {
    every example: Example {
      result.acceptances().has(example) == given.says(old pool, example, :accept)
    }
  }

  claim if succeeds {
    every refused: Example {
      if result.keeps(refused) { given.says(old pool, refused, :refuse) }
    }
  }

  claim if succeeds {
    every refused: Example {
      if given.says(old pool, refused, :refuse) { result.keeps_part_of(refused) }
    }
  }

  claim if succeeds {
    every refused in result.state.evidence.refused_earlier {
      given.says(old pool, refused, :refuse)
    }
  }

  // The last refusal isn't left waiting if it can be narrowed, and no other is taken up if it's set
  // aside.
  claim if succeeds and result.state.being_narrowed is some(refused) {
    given.last_refusal(old pool.variables) == refused
      or not is_set_aside(result.state.evidence, refused, options.gap_limit)
  }

  claim if succeeds and given.last_refusal(old pool.variables) is some(last) {
    not comes_first(result.state.evidence, last)
  }

  // Only a known rule is confirmed without its double checks.
  claim if succeeds {
    every id, status in result.state.evidence.statuses {
      if status == :confirmed and not result.state.evidence.known.has(id) {
        result.state.evidence.is_double_checked(result.state.pool, id, options.refusals_to_confirm)
      }
    }
  }

  known = add_rules(edit pool, given.rules)
  earlier = read_answers(pool, given, known)
  evidence =
    evidence_from(pool, Set.of(known).keys(), earlier.accepted.keys(), earlier.refused.keys())
  begin(pool, evidence, given.answers, options, earlier.last_refused)
}

fn evidence_from(pool: Pool, known: [Size], accepted: [Example], refused: [Example]) -> Evidence {
  proved require every id in known {
    id < pool.candidates.size and not accepted.any(example => pool.candidates[id].forbids(example))
  }

  proved require every example in refused { example.shows_something() }

  claim identical(result.candidates, pool.candidates)
    and result.known == known
    and result.accepted == accepted
    and result.refused_earlier == refused
  claim every id, status in result.statuses {
    if status == :confirmed { known.has(id) }
  }

  claim every example: Example {
    if result.keeps(example) { refused.has(example) }
  }

  claim every example in refused {
    any part: Example { result.keeps(part) and example.contains(part) }
  }

  var evidence = Evidence.new(pool.candidates, known)
  for example in accepted { evidence.accept(example) }

  for done, example in refused {
    invariant every each in refused[..done] { not avoids(each, evidence.unnarrowed) }

    evidence.add_refusal(example)
  }

  prove every kept in evidence.unnarrowed { evidence.keeps(kept.example) }
  collect_causes(edit evidence, latest: none)
  evidence
}

fn begin(
  take pool: Pool,
  take evidence: Evidence,
  take history: List<Answered>,
  options: Options,
  last_refused: Example?,
) -> Learner {
  proved require identical(evidence.candidates, pool.candidates)
  proved require every refusal in evidence.unnarrowed {
    refusal.example.variables == pool.variables
  }

  claim result.was_made_from(old pool, options) and result.history == old history
  claim result.state.evidence.has_same_findings(old evidence)
  claim result.state.evidence.only_confirms_checked(
    old evidence,
    old pool,
    options.refusals_to_confirm,
  )
  claim every refused: Example { result.keeps(refused) == (old evidence).keeps(refused) }
  claim if last_refused is some(last) { not comes_first(result.state.evidence, last) }
  claim if result.state.being_narrowed is some(refused) {
    last_refused == refused or not is_set_aside(result.state.evidence, refused, options.gap_limit)
  }

  claim if (old evidence).unnarrowed.is_empty() {
    result.state.evidence.unnarrowed.is_empty() and result.state.being_narrowed is none
  }

  var state = State.new(pool, evidence, options), offered = Drafts.new()
  spec caught_up = state.evidence
  question = state.take_up_last(last_refused) else state.move_on(edit offered)

  // Taking up a refusal and confirming change neither what's set aside nor what's checked.
  prove every refused: Example {
    is_set_aside(state.evidence, refused, options.gap_limit)
      == is_set_aside(caught_up, refused, options.gap_limit)
  }

  proof stages_last(state.pool, caught_up, state.evidence, [], options.refusals_to_confirm)
  Learner { question, state, history, drafts: offered }
}

// Records the expert's answer to `question`, and chooses the next one.
pub fn Learner.answer(edit self, answer: Answer) {
  require @question is not none

  claim identical(@state.evidence.candidates, old @state.evidence.candidates)
  claim identical(@state.pool, old @state.pool)
    and @state.planner.options == old @state.planner.options
  claim old @question is some(asked)
    and @state.evidence.accepted
      == old @state.evidence.accepted + if answer == :accept { [asked] } else { [] }

  // The history gains this answer, at its end.
  claim old @question is some(asked) and @history == old @history + [Answered.of(asked, answer)]

  // A refusal is kept, and only makes way for a part of it that's refused too.
  claim @state.evidence.builds_on(old @state.evidence)
  claim old @question is some(asked) and every refused: Example {
    @keeps(refused)
      == if answer == :accept {
        (old self).keeps(refused)
      } else {
        refused == asked
          or (old @state.evidence.causes).any(cause => cause.refusal.example == refused)
          or ((old self).keeps(refused) and not refused.contains(asked))
      }
  }

  // Nothing interrupts narrowing, which only ends with a cause.
  claim if (if answer == :refuse { old @question } else { old @state.being_narrowed })
      is some(refused) {
    @state.being_narrowed == refused
      or @state.evidence.causes.any(cause => cause.refusal.example == refused)
  }

  // The drafts keep their order, and one only leaves when it's answered or listed as dropped.
  spec line = (old @drafts).line()
  spec is_about_draft = old @state.being_narrowed is none and not line.is_empty()
  claim @drafts.only_drops(if is_about_draft { line[1..] } else { line }, old @drafts.dropped)

  // What's eliminated or confirmed stays that way.
  claim every id, status in old @state.evidence.statuses {
    if status != :undecided { @state.evidence.statuses[id] == status }
  }

  // Nothing is confirmed until enough refusals break it, or there's no way left that could count.
  claim @state.evidence.only_confirms_checked(
    old @state.evidence,
    @state.pool,
    @state.planner.options.refusals_to_confirm,
  )

  asked = @question.take() else panic("there's a question to answer")
  @history.push(Answered.of(asked, answer))
  if @state.being_narrowed is none { @drafts.remove_first() }
  match answer {
    :accept => @state.record_acceptance(asked)
    :refuse => @state.record_refusal(asked)
  }

  @question = @state.narrow() else @state.move_on(edit @drafts)
}

// Puts the caller's own example to the expert, even if the questions had ended. It becomes the
// question at once, unless it has to wait for narrowing or for the drafts that were offered before.
pub fn Learner.offer(edit self, values: [(Text, Int)]) fails DraftError {
  spec named = Example.named(old @state.pool.variables, values)

  // It's only turned down for its names and values, or to keep a promise, and then nothing changes.
  claim succeeds
    == (are_well_formed(values, old @state.pool)
      and is_usable(named, old @state.evidence, old @state.planner.options.gap_limit)
      and not (old @state.being_narrowed is some(refused) and named.contains(refused)))
  claim if fails { identical(self, old self) }

  // Otherwise it joins the end of the line, and only displaces a question of the planner's.
  claim if succeeds { @drafts.line() == (old @drafts).line() + [named] }
  claim if old @state.being_narrowed is not none or not (old @drafts).line().is_empty() {
    @question == old @question
  }

  // An offer isn't an answer.
  claim identical(@state.evidence, old @state.evidence)
    and @state.being_narrowed == old @state.being_narrowed
    and @history == old @history
  claim @was_made_from(old @state.pool, old @state.planner.options)
    and identical(@drafts.dropped, old @drafts.dropped)

  draft = read_draft(@state.pool, values)
  if objection_to(draft, @state.evidence, @state.being_narrowed, @state.planner.options.gap_limit)
      is some(why) {
    fail why
  }

  if @state.being_narrowed is none and @drafts.unanswered.is_empty() {
    @state.withdraw_question()
    @question = draft
  }

  @drafts.add(draft)
}

// Returns the drafts that had to wait, and could no longer be used when their turn came.
pub fn Learner.dropped_drafts(self) -> [DroppedDraft] { @drafts.dropped }

// Returns what the answers so far have shown.
pub fn Learner.report(self) -> Report {
  claim identical(
    result,
    summarize(@state.evidence, @state.being_narrowed, @finished_with(), @history),
  )
  claim result.history == @history
  claim every candidate in result.indistinguishable {
    @state.evidence.cannot_settle(@state.pool, candidate)
  }

  // A refusal that no remaining candidate explains is a gap, and nothing else is.
  claim every gap in result.gaps { @keeps(gap) and @state.evidence.cannot_explain(gap) }
  claim gap_examples(@state.evidence.causes).is_prefix_of(result.gaps)
  claim every refused in @refusals() {
    if @state.evidence.cannot_explain(refused) { result.gaps.has(refused) }
  }

  // A candidate is only called indistinguishable once the questions have ended, and it has had its
  // double checks.
  claim every listed in result.indistinguishable {
    @question is none and any id, candidate in @state.evidence.candidates {
      identical(candidate, listed)
        and not is_singled_out(id, @state.evidence.causes)
        and @state.evidence.is_double_checked(
          @state.pool, id, @state.planner.options.refusals_to_confirm,
        )
    }
  }

  // If neither limit was reached, nothing is left undecided. If nothing is, no question could
  // settle anything more.
  claim if @question is none
      and not @state.planner.progress.has_reached_a_limit(@state.evidence, @state.planner.options) {
    result.undecided.is_empty()
  }

  claim if @question is none and result.undecided.is_empty() {
    @state.evidence.is_complete(@state.pool)
  }

  summarize(@state.evidence, @state.being_narrowed, @finished_with(), @history)
}

// While questions remain, an answer could still withdraw any prediction.
fn Learner.finished_with(self) -> Set<Size> {
  if @question is none { @state.planner.progress.checked() } else { Set() }
}

pub spec fn Learner.was_made_from(self, pool: Pool, options: Options) -> Bool {
  identical(@state.pool, pool) and @state.planner.options == options
}

// The pool that it was made from, with the known rules among its candidates.
pub spec fn Learner.whole_pool(self) -> Pool { @state.pool }

pub spec fn Learner.answers(self) -> [Answered] { @history }

pub spec fn Learner.acceptances(self) -> [Example] { @state.evidence.accepted }

// Whether its known rules are just those that were given.
pub spec fn Learner.knows_just(self, given: Knowledge) -> Bool {
  (every id in @state.evidence.known { given.has_rule(@state.evidence.candidates[id]) })
    and every rule in given.rules {
      @state.evidence.known.any(id => rule.is_like(@state.evidence.candidates[id]))
    }
}

// Whether an example is one of `refusals()`.
pub spec fn Learner.keeps(self, refused: Example) -> Bool { @state.keeps(refused) }

pub spec fn Learner.keeps_part_of(self, refused: Example) -> Bool {
  opaque

  any part: Example { @keeps(part) and refused.contains(part) }
}

// The refused examples that the report is drawn from.
pub spec fn Learner.refusals(self) -> [Example] {
  claim every refused: Example { result.has(refused) == @keeps(refused) }

  @state.evidence.cause_examples()
    + @state.evidence.unnarrowed.map(refusal => refusal.example)
    + if @state.being_narrowed is some(refused) { [refused] } else { [] }
}
