// A session with the expert, one question at a time.
import ./backlog {
  answer_leaves_aside, collect_causes, collecting_keeps_apart, comes_first, confirming_leaves_aside,
  find_cut_short, is_each_set_aside, is_set_aside, next_to_narrow, question_avoids_backlog,
  unexpected_may_be_asked, will_stay_aside,
}
import ./constraint { breaks_any }
import ./drafts { DraftError, Drafts, DroppedDraft, is_usable, objection_to, read_draft }
import ./evidence { Evidence, avoids, is_apart_from, is_singled_out, is_unrefused }
import ./example { Example }
import ./gaps { closing_lasts, spares_closed }
import ./history { Answer, Answered }
import ./knowledge { Knowledge, KnowledgeError, add_rules, read_answers }
import ./naming { are_well_formed }
import ./narrowing
import ./options { Options }
import ./planner { Planner }
import ./pool { Pool }
import ./progress { double_checks_last, predictions_last, the_rest_lasts }
import ./report { Report, gap_examples, summarize }

pub type Learner {
  pub readonly question: Example?,  // This is none once there's nothing left to ask.
  internal readonly evidence: Evidence,
  // The smallest refused example, while its cause is sought.
  internal readonly narrowing: Example?,
  internal readonly pool: Pool,
  internal readonly planner: Planner,
  internal readonly history: List<Answered>,
  internal readonly drafts: Drafts,

  // This saves going through the unnarrowed refusals before every question.
  are_all_set_aside: Bool,
}
  claim identical(@evidence.candidates, @pool.candidates)

  // No question breaks a confirmed constraint.
  claim if @question is some(question) { @evidence.obeys_confirmed(question) }

  // It's about the pool's own variables, so `is_broken_by` and `forbids` agree on each candidate.
  claim if @question is some(question) { question.variables == @pool.variables }
  claim if @narrowing is some(refused) { refused.variables == @pool.variables }

  // It isn't empty, and it doesn't contain the cause of an earlier refusal.
  claim if @question is some(question) {
    question.shows_something() and is_unrefused(question, @evidence.causes)
  }

  // Nor does it contain a refusal that hasn't been narrowed.
  claim if @question is some(question) { avoids(question, @evidence.unnarrowed) }
  claim if @narrowing is some(refused) { is_apart_from(refused, @evidence.unnarrowed) }
  claim every refusal in @evidence.unnarrowed { refusal.example.variables == @pool.variables }

  // Those are only left alone while they're set aside.
  claim if @narrowing is none { is_each_set_aside(@evidence, @planner.options.gap_limit) }
  claim if @are_all_set_aside and (@narrowing else @question) is some(open) {
    will_stay_aside(@evidence, open, @planner.options.gap_limit)
  }

  // Variables that have had their share of gaps get no new values, except to finish narrowing.
  claim if @question is some(question) and @narrowing is none {
    spares_closed(@evidence, question, @planner.options.gap_limit)
  }

  // The planner only skips the searches that the evidence has made needless, or that a limit bars.
  claim @planner.is_right(@pool, @evidence)

  // The questions only end when none could settle a candidate that's left, or a limit holds it.
  claim if @question is none { @planner.progress.is_finished(@evidence) }

  // A refusal is followed by questions about its parts.
  claim if @narrowing is some(refused) {
    @question is some(part) and refused.contains(part) and not part.contains(refused)
  }
  claim if @narrowing is some(refused) { @evidence.may_narrow(refused) }

  // A draft only waits for narrowing, and for the drafts before it.
  claim if @narrowing is none and @drafts.line().first() is some(draft) { @question == draft }
  claim @drafts.are_from(@pool)

pub fn Learner.new(take pool: Pool, options: Options = Options {}) -> Learner {
  claim identical(result.evidence.candidates, old pool.candidates)
  claim result.evidence.accepted.is_empty() and result.evidence.causes.is_empty()
  claim result.evidence.known.is_empty() and result.evidence.unnarrowed.is_empty()
  claim result.narrowing is none and result.history.is_empty()
  claim result.was_made_from(pool, options)

  begin(pool, Evidence.new(pool.candidates), [], options, last_refused: none)
}

// Begins a session with what's already known.
pub fn Learner.new_from(take pool: Pool, given: Knowledge, options: Options = Options {}) -> Learner
    fails KnowledgeError {
  claim if succeeds { result.pool.only_adds(old pool, given.rules) }
  claim if succeeds {
    result.planner.options == options and result.history == given.answers
  }

  claim if succeeds { result.knows_just(given) }

  // It has just the earlier answers, except that a refusal makes way for a refused part of it.
  claim if succeeds {
    every example: Example {
      result.acceptances().has(example) == given.says(old pool, example, :accept)
    }
  }

  claim if succeeds {
    every refused: Example {
      if result.keeps(refused) { given.says(old pool, refused, :refuse) }
    }
  }

  claim if succeeds {
    every refused: Example {
      if given.says(old pool, refused, :refuse) { result.keeps_part_of(refused) }
    }
  }

  claim if succeeds {
    every refused in result.evidence.refused_earlier { given.says(old pool, refused, :refuse) }
  }

  // The last refusal isn't left waiting if it can be narrowed, and no other is taken up if it's set
  // aside.
  claim if succeeds and result.narrowing is some(refused) {
    given.last_refusal(old pool.variables) == refused
      or not is_set_aside(result.evidence, refused, options.gap_limit)
  }

  claim if succeeds and given.last_refusal(old pool.variables) is some(last) {
    not comes_first(result.evidence, last)
  }

  // Only a known rule is confirmed without its double checks.
  claim if succeeds {
    every id, status in result.evidence.statuses {
      if status == :confirmed and not result.evidence.known.has(id) {
        result.evidence.is_double_checked(result.pool, id, options.refusals_to_confirm)
      }
    }
  }

  known = add_rules(edit pool, given.rules)
  earlier = read_answers(pool, given, known)
  evidence =
    evidence_from(pool, Set.of(known).keys(), earlier.accepted.keys(), earlier.refused.keys())
  begin(pool, evidence, given.answers, options, earlier.last_refused)
}

fn evidence_from(pool: Pool, known: [Size], accepted: [Example], refused: [Example]) -> Evidence {
  proved require every id in known {
    id < pool.candidates.size and not accepted.any(example => pool.candidates[id].forbids(example))
  }

  proved require every example in refused { example.shows_something() }

  claim identical(result.candidates, pool.candidates)
    and result.known == known
    and result.accepted == accepted
    and result.refused_earlier == refused
  claim every id, status in result.statuses {
    if status == :confirmed { known.has(id) }
  }

  claim every example: Example {
    if result.keeps(example) { refused.has(example) }
  }

  claim every example in refused {
    any part: Example { result.keeps(part) and example.contains(part) }
  }

  var evidence = Evidence.new(pool.candidates, known)
  for example in accepted { evidence.accept(example) }

  for done, example in refused {
    invariant every each in refused[..done] { not avoids(each, evidence.unnarrowed) }

    evidence.add_refusal(example)
  }

  prove every example: Example {
    if evidence.keeps(example) { refused.has(example) }
  }

  prove every kept in evidence.unnarrowed { evidence.keeps(kept.example) }
  collect_causes(edit evidence, latest: none)
  evidence
}

fn begin(
  take pool: Pool,
  take evidence: Evidence,
  take history: List<Answered>,
  options: Options,
  last_refused: Example?,
) -> Learner {
  proved require identical(evidence.candidates, pool.candidates)
  proved require every refusal in evidence.unnarrowed {
    refusal.example.variables == pool.variables
  }

  claim result.was_made_from(old pool, options) and result.history == old history
  claim result.evidence.has_same_findings(old evidence)
  claim result.evidence.only_confirms_checked(old evidence, old pool, options.refusals_to_confirm)
  claim every refused: Example { result.keeps(refused) == (old evidence).keeps(refused) }
  claim if last_refused is some(last) { not comes_first(result.evidence, last) }
  claim if result.narrowing is some(refused) {
    last_refused == refused or not is_set_aside(result.evidence, refused, options.gap_limit)
  }

  claim if (old evidence).unnarrowed.is_empty() {
    result.evidence.unnarrowed.is_empty() and result.narrowing is none
  }

  var planner = Planner.new(pool.candidates.size, options)
  planner.catch_up(pool, edit evidence)
  spec caught_up = evidence
  var offered = Drafts.new()
  cut_short = if last_refused is some(last) { find_cut_short(evidence, last) } else { none }
  Step { question, refused } = match cut_short {
    some(at) => take_up(edit evidence, at)
    none => move_on(pool, edit evidence, edit planner, edit offered, are_all_set_aside: false)
  }

  proof double_checks_last(pool, caught_up, evidence, options.refusals_to_confirm)
  Learner {
    question,
    evidence,
    are_all_set_aside: refused is none,
    narrowing: refused,
    pool,
    planner,
    history,
    drafts: offered,
  }
}

// A question, and the earlier refusal that it's a part of, if it is.
data Step { question: Example?, refused: Example? }

// Begins to narrow an earlier refusal.
fn take_up(edit evidence: Evidence, at: Size) -> Step {
  refused = evidence.take_refusal(at)
  part = narrowing.next_part(evidence, refused) else panic("one that's narrowed is a cause")
  Step { question: part, refused }
}

// Chooses a question when no refusal is being narrowed. Earlier refusals come first, since they may
// show that the pool lacks a rule, and then the caller's drafts.
fn move_on(
  pool: Pool,
  edit evidence: Evidence,
  edit planner: Planner,
  edit offered: Drafts,
  are_all_set_aside: Bool,
) -> Step {
  proved require planner.is_right(pool, evidence)
  proved require every refusal in evidence.unnarrowed {
    refusal.example.variables == pool.variables
  }

  proved require if are_all_set_aside { is_each_set_aside(evidence, planner.options.gap_limit) }
  proved require offered.are_from(pool)

  claim planner.is_right(pool, evidence) and planner.options == old planner.options
  claim evidence.has_same_findings(old evidence)
  claim evidence.only_confirms_checked(old evidence, pool, planner.options.refusals_to_confirm)
  claim every refusal in evidence.unnarrowed { (old evidence.unnarrowed).has(refusal) }
  claim every refused: Example {
    (old evidence).keeps(refused) == (evidence.keeps(refused) or result.refused == refused)
  }

  claim if result.question is some(question) {
    evidence.may_ask(question)
      and question.variables == pool.variables
      and avoids(question, evidence.unnarrowed)
  } else {
    planner.progress.is_finished(evidence)
  }

  // Narrowing never begins on a refusal that's set aside, and only those are passed over.
  claim if result.refused is some(refused) {
    not is_set_aside(old evidence, refused, planner.options.gap_limit)
      and (old evidence.unnarrowed).any(refusal => refusal.example == refused)
      and evidence.may_ask(refused)
      and is_apart_from(refused, evidence.unnarrowed)
      and result.question is some(part)
      and refused.contains(part)
      and not part.contains(refused)
  } else {
    is_each_set_aside(evidence, planner.options.gap_limit)
  }

  claim if result.refused is none and result.question is some(question) {
    spares_closed(evidence, question, planner.options.gap_limit)
      and will_stay_aside(evidence, question, planner.options.gap_limit)
  }

  // The first draft that can be used comes next, and those before it are listed as dropped.
  claim offered.are_from(pool) and offered.only_drops((old offered).line(), old offered.dropped)
  claim if result.refused is none and offered.line().first() is some(draft) {
    result.question == draft
  }

  claim every each in offered.dropped[(old offered.dropped).size..] {
    not is_usable(each.draft, old evidence, planner.options.gap_limit)
  }

  spec before = evidence
  gap_limit = planner.options.gap_limit
  if not are_all_set_aside and next_to_narrow(evidence, gap_limit) is some(at) {
    proof unexpected_may_be_asked(evidence, evidence.unnarrowed[at].example)
    return take_up(edit evidence, at)
  }

  // The planner isn't consulted, since it might confirm a candidate that the draft would test.
  if offered.first_usable(evidence, gap_limit) is some(draft) {
    return Step { question: draft, refused: none }
  }

  question = planner.next_question(pool, edit evidence)
  proof confirming_leaves_aside(before, evidence, gap_limit)
  proof if question is some(asked) {
    if not avoids(asked, evidence.unnarrowed) {
      question_avoids_backlog(evidence, asked, gap_limit)
    }
  }

  Step { question, refused: none }
}

// Records the expert's answer to `question`, and chooses the next one.
pub fn Learner.answer(edit self, answer: Answer) {
  require @question is not none

  claim identical(@evidence.candidates, old @evidence.candidates)
  claim identical(@pool, old @pool) and @planner.options == old @planner.options
  claim old @question is some(asked)
    and @evidence.accepted == old @evidence.accepted + if answer == :accept { [asked] } else { [] }

  // The history gains this answer, at its end.
  claim old @question is some(asked) and @history == old @history + [Answered.of(asked, answer)]

  // A refusal is kept, and only makes way for a part of it that's refused too.
  claim @evidence.builds_on(old @evidence)
  claim old @question is some(asked) and every refused: Example {
    @keeps(refused)
      == if answer == :accept {
        (old self).keeps(refused)
      } else {
        refused == asked
          or (old @evidence.causes).any(cause => cause.refusal.example == refused)
          or ((old self).keeps(refused) and not refused.contains(asked))
      }
  }

  // Nothing interrupts narrowing, which only ends with a cause.
  claim if (if answer == :refuse { old @question } else { old @narrowing }) is some(refused) {
    @narrowing == refused or @evidence.causes.any(cause => cause.refusal.example == refused)
  }

  // The drafts keep their order, and one only leaves when it's answered or listed as dropped.
  spec line = (old @drafts).line()
  spec is_about_draft = old @narrowing is none and not line.is_empty()
  claim @drafts.only_drops(if is_about_draft { line[1..] } else { line }, old @drafts.dropped)

  // What's eliminated or confirmed stays that way.
  claim every id, status in old @evidence.statuses {
    if status != :undecided { @evidence.statuses[id] == status }
  }

  // Nothing is confirmed until enough refusals break it, or there's no way left that could count.
  claim @evidence.only_confirms_checked(old @evidence, @pool, @planner.options.refusals_to_confirm)

  spec before = @evidence
  asked = @question.take() else panic("there's a question to answer")
  spec open = @narrowing else asked
  spec latest = asked

  // The evidence once any acceptance is in. No cause becomes a gap after that.
  spec var settled = @evidence
  @history.push(Answered.of(asked, answer))
  if @narrowing is none { @drafts.remove_first() }
  match answer {
    :accept => {
      new_gaps = @evidence.causes_refuted_by(asked)
      @evidence.accept(asked)
      proof the_rest_lasts(@pool, before, @evidence, new_gaps, @planner.options.refusals_to_confirm)
      if not new_gaps.is_empty() {
        @planner.reopen(@evidence, new_gaps)
        @are_all_set_aside = false
      }

      proof closing_lasts(before, @evidence, @planner.options.gap_limit)
      prove @planner.is_right(@pool, @evidence)
      spec accepted = @evidence
      spec settled = @evidence
      prove every refused: Example { accepted.keeps(refused) == before.keeps(refused) }
      collect_causes(edit @evidence, latest: asked)
      proof if @narrowing is some(refused) { collecting_keeps_apart(accepted, @evidence, refused) }
    }
    :refuse => {
      @evidence.drop_refusals_containing(asked)
      prove every refused: Example {
        @evidence.keeps(refused)
          == (before.causes.any(cause => cause.refusal.example == refused)
            or (before.keeps(refused) and not refused.contains(asked)))
      }

      @narrowing = asked
    }
  }

  prove @evidence.builds_on(before)
  prove if @narrowing is some(refused) { @evidence.parts_obey_confirmed(refused) }
  prove if @narrowing is some(refused) {
    @evidence.may_narrow(refused) and is_apart_from(refused, @evidence.unnarrowed)
  }

  if @narrowing is some(refused) {
    @question = narrowing.next_part(@evidence, refused)
    if @question is none {
      @evidence.add_cause(refused)
      @narrowing = none
    }
  }

  proof closing_lasts(settled, @evidence, @planner.options.gap_limit)
  proof double_checks_last(@pool, settled, @evidence, @planner.options.refusals_to_confirm)
  proof predictions_last(@pool, settled, @evidence)
  proof if @are_all_set_aside {
    answer_leaves_aside(before, @evidence, open, latest, @planner.options.gap_limit)
  }

  if @question is none {
    Step { question, refused } =
      move_on(@pool, edit @evidence, edit @planner, edit @drafts, @are_all_set_aside)
    @are_all_set_aside = refused is none
    (@question, @narrowing) = (question, refused)
  }
}

// Puts the caller's own example to the expert, even if the questions had ended. It becomes the
// question at once, unless it has to wait for narrowing or for the drafts that were offered before.
pub fn Learner.offer(edit self, values: [(Text, Int)]) fails DraftError {
  spec named = Example.named(old @pool.variables, values)

  // It's only turned down for its names and values, or to keep a promise, and then nothing changes.
  claim succeeds
    == (are_well_formed(values, old @pool)
      and is_usable(named, old @evidence, old @planner.options.gap_limit)
      and not (old @narrowing is some(refused) and named.contains(refused)))
  claim if fails { identical(self, old self) }

  // Otherwise it joins the end of the line, and only displaces a question of the planner's.
  claim if succeeds { @drafts.line() == (old @drafts).line() + [named] }
  claim if old @narrowing is not none or not (old @drafts).line().is_empty() {
    @question == old @question
  }

  // An offer isn't an answer.
  claim identical(@evidence, old @evidence)
    and @narrowing == old @narrowing
    and @history == old @history
  claim @was_made_from(old @pool, old @planner.options)
    and identical(@drafts.dropped, old @drafts.dropped)

  draft = read_draft(@pool, values)
  if objection_to(draft, @evidence, @narrowing, @planner.options.gap_limit) is some(why) {
    fail why
  }

  if @narrowing is none and @drafts.unanswered.is_empty() {
    @planner.withdraw_question()
    @question = draft
  }

  @drafts.add(draft)
}

// Returns the drafts that had to wait, and could no longer be used when their turn came.
pub fn Learner.dropped_drafts(self) -> [DroppedDraft] { @drafts.dropped }

// Returns what the answers so far have shown.
pub fn Learner.report(self) -> Report {
  claim identical(result, summarize(@evidence, @narrowing, @finished_with(), @history))
  claim result.history == @history
  claim every candidate in result.indistinguishable { @evidence.cannot_settle(@pool, candidate) }

  // A refusal that no remaining candidate explains is a gap, and nothing else is.
  claim every gap in result.gaps { @keeps(gap) and @evidence.cannot_explain(gap) }
  claim gap_examples(@evidence.causes).is_prefix_of(result.gaps)
  claim every refused in @refusals() {
    if @evidence.cannot_explain(refused) { result.gaps.has(refused) }
  }

  // A candidate is only called indistinguishable once the questions have ended, and it has had its
  // double checks.
  claim every listed in result.indistinguishable {
    @question is none and any id, candidate in @evidence.candidates {
      identical(candidate, listed)
        and not is_singled_out(id, @evidence.causes)
        and @evidence.is_double_checked(@pool, id, @planner.options.refusals_to_confirm)
    }
  }

  // If neither limit was reached, nothing is left undecided. If nothing is, no question could
  // settle anything more.
  claim if @question is none
      and not @planner.progress.has_reached_a_limit(@evidence, @planner.options) {
    result.undecided.is_empty()
  }

  claim if @question is none and result.undecided.is_empty() { @evidence.is_complete(@pool) }

  finished = @finished_with()
  prove if @question is none
      and not @planner.progress.has_reached_a_limit(@evidence, @planner.options) {
    every id, status in @evidence.statuses { status != :undecided or finished.has(id) }
  }

  summarize(@evidence, @narrowing, finished, @history)
}

// While questions remain, an answer could still withdraw any prediction.
fn Learner.finished_with(self) -> Set<Size> {
  if @question is none { @planner.progress.checked() } else { Set() }
}

pub spec fn Learner.was_made_from(self, pool: Pool, options: Options) -> Bool {
  identical(@pool, pool) and @planner.options == options
}

// The pool that it was made from, with the known rules among its candidates.
pub spec fn Learner.whole_pool(self) -> Pool { @pool }

pub spec fn Learner.answers(self) -> [Answered] { @history }

pub spec fn Learner.acceptances(self) -> [Example] { @evidence.accepted }

// Whether its known rules are just those that were given.
pub spec fn Learner.knows_just(self, given: Knowledge) -> Bool {
  (every id in @evidence.known { given.has_rule(@evidence.candidates[id]) })
    and every rule in given.rules {
      @evidence.known.any(id => rule.is_like(@evidence.candidates[id]))
    }
}

// Whether an example is one of `refusals()`.
pub spec fn Learner.keeps(self, refused: Example) -> Bool {
  @evidence.keeps(refused) or @narrowing == refused
}

pub spec fn Learner.keeps_part_of(self, refused: Example) -> Bool {
  opaque

  any part: Example { @keeps(part) and refused.contains(part) }
}

// The refused examples that the report is drawn from.
pub spec fn Learner.refusals(self) -> [Example] {
  claim every refused: Example { result.has(refused) == @keeps(refused) }

  @evidence.cause_examples()
    + @evidence.unnarrowed.map(refusal => refusal.example)
    + if @narrowing is some(refused) { [refused] } else { [] }
}
