// What an interview has learned and is working on, and the steps that change it.
//
// A Learner's claims about its question don't hold between one step and the next. So the steps are
// methods of this type, whose own claims do.
import ./backlog {
  answer_leaves_aside, collect_causes, collecting_keeps_apart, comes_first, confirming_leaves_aside,
  find_cut_short, is_each_set_aside, is_set_aside, next_to_narrow, question_avoids_backlog,
  will_stay_aside,
}
import ./drafts { Drafts, is_usable }
import ./evidence { Evidence, avoids, is_apart_from }
import ./example { Example }
import ./gaps { closing_lasts, spares_closed }
import ./narrowing { next_part }
import ./options { Options }
import ./planner { Planner }
import ./pool { Pool }
import ./progress { stages_last }

internal type State {
  internal readonly pool: Pool,
  internal readonly evidence: Evidence,
  internal readonly planner: Planner,

  // The smallest refused example, while its cause is sought.
  internal readonly being_narrowed: Example? = none,

  // This saves going through the unnarrowed refusals before every question.
  internal readonly are_all_set_aside: Bool = false,
}
  claim identical(@evidence.candidates, @pool.candidates)
  claim every refusal in @evidence.unnarrowed { refusal.example.variables == @pool.variables }

  // Each part of the refusal that's being narrowed is fit to be a question.
  claim if @being_narrowed is some(refused) { refused.variables == @pool.variables }
  claim if @being_narrowed is some(refused) { @evidence.may_narrow(refused) }
  claim if @being_narrowed is some(refused) { is_apart_from(refused, @evidence.unnarrowed) }

  // The unnarrowed refusals are only left alone while they're set aside.
  claim if @are_all_set_aside { is_each_set_aside(@evidence, @planner.options.gap_limit) }
  claim if @are_all_set_aside and @being_narrowed is some(refused) {
    will_stay_aside(@evidence, refused, @planner.options.gap_limit)
  }

  // The planner only skips the searches that the evidence has made needless, or that a limit bars.
  claim @planner.is_right(@pool, @evidence)

// Begins by confirming all that the evidence already settles.
internal fn State.new(take pool: Pool, take evidence: Evidence, options: Options) -> State {
  proved require identical(evidence.candidates, pool.candidates)
  proved require every refusal in evidence.unnarrowed {
    refusal.example.variables == pool.variables
  }

  claim identical(result.pool, old pool) and result.planner.options == options
  claim result.being_narrowed is none and not result.are_all_set_aside
  claim result.evidence.has_same_answers(old evidence)
  claim result.evidence.only_confirms_checked(old evidence, old pool, options.refusals_to_confirm)

  var planner = Planner.new(pool.candidates.size, options)
  planner.catch_up(pool, edit evidence)
  State { pool, evidence, planner }
}

// Records an accepted example. It may leave some causes with no explanation, and it may finish
// narrowing some earlier refusals.
internal fn State.record_acceptance(edit self, asked: Example) {
  proved require @may_ask(asked)

  claim @builds_on(old self) and @being_narrowed == old @being_narrowed
  claim @evidence.accepted == old @evidence.accepted + [asked]
  claim every refused: Example { @keeps(refused) == (old self).keeps(refused) }
  claim every id, status in @evidence.statuses {
    if status == :confirmed { (old @evidence.statuses)[id] == :confirmed }
  }

  new_gaps = @evidence.causes_refuted_by(asked)
  @evidence.accept(asked)
  if not new_gaps.is_empty() {
    @planner.reopen(@evidence, new_gaps)
    @are_all_set_aside = false
  }

  spec uncollected = @evidence
  collect_causes(edit @evidence, latest: asked)

  proof if @being_narrowed is some(refused) {
    collecting_keeps_apart(uncollected, @evidence, refused)
  }

  proof stages_last(@pool, old @evidence, @evidence, new_gaps, @planner.options.refusals_to_confirm)
  proof closing_lasts(old @evidence, @evidence, @planner.options.gap_limit)
  proof if @are_all_set_aside {
    answer_leaves_aside(
      old @evidence,
      @evidence,
      @being_narrowed else asked,
      asked,
      @planner.options.gap_limit,
    )
  }
}

// Records a refused example, which takes the place of each refusal that contains it.
internal fn State.record_refusal(edit self, asked: Example) {
  proved require @may_ask(asked)

  claim @builds_on(old self) and @being_narrowed == asked
  claim @evidence.accepted == old @evidence.accepted
    and @evidence.statuses == old @evidence.statuses
  claim every refused: Example {
    @keeps(refused)
      == (refused == asked
        or (old @evidence.causes).any(cause => cause.refusal.example == refused)
        or ((old self).keeps(refused) and not refused.contains(asked)))
  }

  @evidence.drop_refusals_containing(asked)
  @being_narrowed = asked

  proof if @are_all_set_aside {
    answer_leaves_aside(
      old @evidence,
      @evidence,
      (old @being_narrowed) else asked,
      asked,
      @planner.options.gap_limit,
    )
  }
}

// Returns the next question about the refusal that's being narrowed. If that needs no more, it
// becomes a cause, and there's none.
internal fn State.narrow(edit self) -> Example? {
  claim @builds_on(old self)
  claim @evidence.accepted == old @evidence.accepted
    and @evidence.statuses == old @evidence.statuses
  claim every refused: Example { @keeps(refused) == (old self).keeps(refused) }
  claim if result is some(part) {
    @may_ask(part) and @being_narrowed is not none and @being_narrowed == old @being_narrowed
  } else {
    @being_narrowed is none
  }

  claim if result is none and old @being_narrowed is some(refused) {
    @evidence.causes.any(cause => cause.refusal.example == refused)
  }

  refused = try @being_narrowed
  if next_part(@evidence, refused) is some(part) { return part }

  @evidence.add_cause(refused)
  proof closing_lasts(old @evidence, @evidence, @planner.options.gap_limit)
  proof stages_last(@pool, old @evidence, @evidence, [], @planner.options.refusals_to_confirm)
  proof if @are_all_set_aside {
    answer_leaves_aside(old @evidence, @evidence, refused, refused, @planner.options.gap_limit)
  }

  @being_narrowed = none
  none
}

// Begins to narrow the last earlier refusal, if that comes before all else, and returns the first
// question about it.
internal fn State.take_up_last(edit self, last_refused: Example?) -> Example? {
  proved require @being_narrowed is none and not @are_all_set_aside

  claim @only_takes_up(old self) and @evidence.statuses == old @evidence.statuses
  claim if result is some(part) {
    @may_ask(part) and @being_narrowed is not none and @being_narrowed == last_refused
  } else {
    identical(self, old self)
  }

  claim if last_refused is some(last) { not comes_first(@evidence, last) }

  @take_up(try find_cut_short(@evidence, try last_refused))
}

// Chooses a question when no refusal is being narrowed. Earlier refusals come first, since they may
// show that the pool lacks a rule, and then the caller's drafts.
internal fn State.move_on(edit self, edit offered: Drafts) -> Example? {
  proved require @being_narrowed is none and offered.are_from(@pool)

  claim @only_takes_up(old self)
  claim @evidence.only_confirms_checked(old @evidence, @pool, @planner.options.refusals_to_confirm)
  claim if result is some(question) {
    @may_ask(question)
  } else {
    @planner.progress.is_finished(@evidence)
  }

  // Narrowing never begins on a refusal that's set aside, and only those are left.
  claim if @being_narrowed is some(refused) {
    result is not none
      and not is_set_aside(old @evidence, refused, @planner.options.gap_limit)
      and (old @evidence.unnarrowed).any(refusal => refusal.example == refused)
      and @evidence.may_ask(refused)
  } else {
    @are_all_set_aside
  }

  // The first draft that can be used comes next, and those before it are listed as dropped.
  claim offered.are_from(@pool) and offered.only_drops((old offered).line(), old offered.dropped)
  claim if @being_narrowed is none and offered.line().first() is some(draft) { result == draft }
  claim every each in offered.dropped[(old offered.dropped).size..] {
    not is_usable(each.draft, old @evidence, @planner.options.gap_limit)
  }

  gap_limit = @planner.options.gap_limit
  if not @are_all_set_aside and next_to_narrow(@evidence, gap_limit) is some(at) {
    return @take_up(at)
  }

  @are_all_set_aside = true

  // The planner isn't consulted, since it might confirm a candidate that the draft would test.
  if offered.first_usable(@evidence, gap_limit) is some(draft) { return draft }

  question = @planner.next_question(@pool, edit @evidence)
  proof confirming_leaves_aside(old @evidence, @evidence, gap_limit)
  proof if question is some(asked) {
    if not avoids(asked, @evidence.unnarrowed) {
      question_avoids_backlog(@evidence, asked, gap_limit)
    }
  }

  question
}

// Begins to narrow an earlier refusal, and returns the first question about it.
fn State.take_up(edit self, at: Size) -> Example {
  proved require @being_narrowed is none and not @are_all_set_aside
  proved require at < @evidence.unnarrowed.size
    and @evidence.parts_obey_confirmed(@evidence.unnarrowed[at].example)

  claim @only_takes_up(old self) and @evidence.statuses == old @evidence.statuses
  claim @being_narrowed == (old @evidence.unnarrowed)[at].example and @may_ask(result)

  refused = @evidence.take_refusal(at)
  part = next_part(@evidence, refused) else panic("one that's narrowed is a cause")
  @being_narrowed = refused
  part
}

// Takes back the planner's latest question, which won't be answered.
internal fn State.withdraw_question(edit self) { @planner.withdraw_question() }

// Whether an example is fit to be the next question.
internal spec fn State.may_ask(self, question: Example) -> Bool {
  @evidence.may_ask(question)
    and question.variables == @pool.variables
    and avoids(question, @evidence.unnarrowed)
    and if @being_narrowed is some(refused) {
      refused.contains(question) and not question.contains(refused)
    } else {
      spares_closed(@evidence, question, @planner.options.gap_limit)
        and will_stay_aside(@evidence, question, @planner.options.gap_limit)
    }
}

// Whether an example is kept as a refusal, however far it has been narrowed.
internal spec fn State.keeps(self, refused: Example) -> Bool {
  @evidence.keeps(refused) or @being_narrowed == refused
}

// Whether this is the same interview, with every cause and confirmed constraint that `was` had.
internal spec fn State.builds_on(self, was: State) -> Bool {
  identical(@pool, was.pool)
    and @planner.options == was.planner.options
    and @evidence.builds_on(was.evidence)
}

// Whether nothing has been answered since `was`, though an earlier refusal may have been taken up.
internal spec fn State.only_takes_up(self, was: State) -> Bool {
  identical(@pool, was.pool)
    and @planner.options == was.planner.options
    and @evidence.has_same_findings(was.evidence)
    and (every refusal in @evidence.unnarrowed { was.evidence.unnarrowed.has(refusal) })
    and every refused: Example { @keeps(refused) == was.keeps(refused) }
}
