// Keeps a caller's own examples in order, and decides whether each can be put to the expert.
//
// A draft is held to the same promises as any other question.
import ./constraint { Constraint }
import ./evidence { Evidence, avoids, is_unrefused }
import ./example { Example, Variable }
import ./gaps { closed_with_new_values, spares_closed }
import ./naming { are_well_formed, fill_in }
import ./pool { Pool }
import ./refusal { Refusal }

pub type DraftError =
  | empty
  | unknown_name(Text)
  | repeated_name(Text)
  | undeclared_value(Text, Int)
  | broken_rule(Constraint)   // It breaks this known rule, or this other confirmed constraint.
  | already_refused(Example)  // It contains this refused example.
  | already_accepted
  | enough_gaps(List<Variable>)  // It gives new values to these closed variables.

DraftError is Shown {
  fn text(self) -> Text {
    match self {
      :empty => "the draft shows no variable"
      :unknown_name(name) => "the draft shows {name}, which isn't one of the variables"
      :repeated_name(name) => "the draft shows {name} twice"
      :undeclared_value(name, value) =>
        "the draft shows {name}={value}, but {name} wasn't declared with that value"
      :broken_rule(rule) => "the draft breaks the confirmed rule \"{rule}\""
      :already_refused(part) => "the draft has {part}, which the expert has already refused"
      :already_accepted => "the expert has already accepted an example that contains the draft"
      :enough_gaps(variables) => {
        names = variables.map(variable => variable.name).join(" with ")
        "the draft has new values for {names}, where the gaps have already reached gap_limit"
      }
    }
  }
}

// A draft that was turned down when its turn came, for the answers that were given while it waited.
pub data DroppedDraft { draft: Example, why: DraftError }

internal type Drafts {
  // The first of these is the question, unless a refusal is being narrowed.
  internal readonly unanswered: Deque<Example>,
  internal readonly dropped: List<DroppedDraft>,
}

// The unanswered drafts, in order.
internal spec fn Drafts.line(self) -> [Example] { @unanswered.into_list() }

internal spec fn Drafts.are_from(self, pool: Pool) -> Bool {
  every draft in @line() {
    draft.shows_something() and draft.variables == pool.variables
  }
}

// Whether all that has happened is that some drafts moved from the front of `line` to `dropped`.
internal spec fn Drafts.only_drops(self, line: [Example], dropped: [DroppedDraft]) -> Bool {
  opaque

  dropped.is_prefix_of(@dropped)
    and @dropped[dropped.size..].map(each => each.draft) + @line() == line
}

internal fn Drafts.new() -> Drafts { Drafts { unanswered: Deque(), dropped: [] } }

internal fn Drafts.add(edit self, take draft: Example) { @unanswered.push_back(draft) }

internal fn Drafts.remove_first(edit self) { @unanswered.pop_front() }

// Drops drafts until the first can be asked about, and returns that one.
internal fn Drafts.first_usable(edit self, evidence: Evidence, gap_limit: Int) -> Example? {
  proved require gap_limit >= 1

  claim result == @line().first()
  claim if result is some(draft) { is_usable(draft, evidence, gap_limit) }
  claim @only_drops((old self).line(), old @dropped)
  claim every draft in @line() { (old self).line().has(draft) }
  claim every each in @dropped[(old @dropped).size..] {
    not is_usable(each.draft, evidence, gap_limit)
  }

  loop {
    draft = try @unanswered.first()
    why = objection_to(draft, evidence, none, gap_limit) else return draft
    @dropped.push(DroppedDraft { draft, why })
    @remove_first()
  }
}

internal fn read_draft(pool: Pool, values: [(Text, Int)]) -> Example fails DraftError {
  claim succeeds == are_well_formed(values, pool)
  claim if succeeds {
    result == Example.named(pool.variables, values) and result.shows_something()
  }

  fill_in(Example.blank(pool.variables), pool, values) catch fault {
    match fault {
      :empty => fail :empty
      :unknown_name(name) => fail :unknown_name(name)
      :repeated_name(name) => fail :repeated_name(name)
      :undeclared_value(name, value) => fail :undeclared_value(name, value)
    }
  }
}

// Whether asking about a draft would keep every promise that's made of a question.
internal spec fn is_usable(draft: Example, evidence: Evidence, gap_limit: Int) -> Bool {
  evidence.may_ask(draft)
    and avoids(draft, evidence.unnarrowed)
    and not evidence.accepted.any(whole => whole.contains(draft))
    and spares_closed(evidence, draft, gap_limit)
}

// Returns why a draft mustn't be asked about, if there's a reason. `being_narrowed` is a refused
// example whose cause hasn't been found yet.
internal fn objection_to(
  draft: Example,
  evidence: Evidence,
  being_narrowed: Example?,
  gap_limit: Int,
) -> DraftError? {
  proved require gap_limit >= 1

  claim (result is none)
    == (is_usable(draft, evidence, gap_limit)
      and not (being_narrowed is some(refused) and draft.contains(refused)))

  if evidence.broken_by(draft).first_where(id => evidence.statuses[id] == :confirmed) is some(id) {
    return :broken_rule(evidence.candidates[id])
  }

  if refused_part(draft, evidence, being_narrowed) is some(part) { return :already_refused(part) }
  if evidence.has_accepted(draft, draft.shown()) { return :already_accepted }

  closed = try closed_with_new_values(evidence, draft, gap_limit)
  :enough_gaps(closed.map(position => draft.variables[position]))
}

fn refused_part(draft: Example, evidence: Evidence, being_narrowed: Example?) -> Example? {
  claim (result is none)
    == (is_unrefused(draft, evidence.causes)
      and avoids(draft, evidence.unnarrowed)
      and not (being_narrowed is some(open) and draft.contains(open)))

  for cause in evidence.causes {
    if cause.refusal.is_part_of(draft) { return cause.refusal.example }
  }

  for refusal in evidence.unnarrowed {
    if refusal.is_part_of(draft) { return refusal.example }
  }

  refused = try being_narrowed
  if Refusal.of(refused).is_part_of(draft) { refused } else { none }
}
