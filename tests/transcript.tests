// A plain model of what an interview's answers show. The checker compares the package with this,
// so it shares no code with the package.
import acquire { Answered, Constraint, DraftError, Knowledge, Options, Report }
import ./world { Values, World, breaks, contains, values_in, values_of }

// `accepted` and `refused` begin with the earlier answers.
pub data Transcript {
  known: List<Constraint>,
  accepted: List<Values>,
  refused: List<Values>,
  refused_earlier: List<Values>,
  history: List<Answered>,
  drafts: List<Values> = [],  // Those that were taken, and haven't been answered or dropped.
}

pub fn transcript_of(world: World, given: Knowledge) -> Transcript {
  accepted =
    given.answers.filter(each => each.answer == :accept).map(each => values_in(world, each))
  refused = given.answers.filter(each => each.answer == :refuse).map(each => values_in(world, each))
  distinct = Set.of(refused).keys()
  Transcript {
    known: given.rules,
    accepted,
    refused: distinct,
    refused_earlier: distinct,
    history: given.answers,
  }
}

pub fn remaining(world: World, heard: Transcript) -> List<Constraint> {
  world.pool.candidates.filter(rule => not heard.accepted.any(values => breaks(values, rule)))
}

// Whether the example has been accepted without each one of its values.
pub fn is_narrowed(heard: Transcript, values: Values) -> Bool {
  for at, value in values {
    var part = copy values
    part[at] = none
    is_known = part.all(each => each is none) or heard.accepted.any(whole => contains(whole, part))
    if value is not none and not is_known { return false }
  }

  true
}

pub fn causes_in(heard: Transcript) -> List<Values> {
  heard.refused.filter(values => is_narrowed(heard, values))
}

pub fn is_predicted(values: Values, causes: [Values], groups: [List<Constraint>]) -> Bool {
  causes.any(cause => contains(values, cause))
    or groups.any(group => breaks_whole_group(values, group))
}

pub fn breaks_whole_group(values: Values, group: [Constraint]) -> Bool {
  not group.is_empty() and group.all(rule => breaks(values, rule))
}

// Returns the last earlier refusal, if it has to be narrowed before anything else.
pub fn cut_short(world: World, heard: Transcript, report: Report) -> Values? {
  last = values_in(world, try heard.history.last_where(each => each.answer == :refuse))
  if heard.refused.any(other => other != last and contains(last, other))
      or heard.known.any(rule => breaks(last, rule))
      or has_part_that_breaks(last, report.confirmed) {
    return none
  }

  last
}

pub fn has_part_that_breaks(values: Values, rules: [Constraint]) -> Bool {
  for at, value in values {
    var part = copy values
    part[at] = none
    if value is not none and rules.any(rule => breaks(part, rule)) { return true }
  }

  false
}

// Whether any other earlier refusal is one that narrowing by questions mustn't begin on.
pub fn is_set_aside(
  world: World,
  heard: Transcript,
  report: Report,
  options: Options,
  values: Values,
) -> Bool {
  heard.refused.any(other => other != values and contains(values, other))
    or report.confirmed.any(rule => breaks(values, rule))
    or report.alternatives.any(group => breaks_whole_group(values, group))
    or has_new_values(heard, closed_sets(world, heard, report, options.gap_limit), values)
}

// Returns each set of variables that at least this many narrowed gaps show, and show alone.
pub fn closed_sets(
  world: World,
  heard: Transcript,
  report: Report,
  enough: Int,
) -> List<List<Size>> {
  narrowed = report.gaps.filter(gap => is_narrowed(heard, values_of(world, gap)))
  shown = narrowed.map(gap => gap.entries().map(((variable, _)) => variable.position))
  Set.of(shown).filter(positions => shown.count(each => each == positions) >= enough).keys()
}

// Whether an example shows all of one of these sets, with values that weren't accepted together.
pub fn has_new_values(heard: Transcript, closed: [List<Size>], values: Values) -> Bool {
  closed.any(
    positions => positions.all(at => values[at] is not none)
      and not heard.accepted.any(earlier => positions.all(at => earlier[at] == values[at]))
  )
}

// Whether enough narrowed gaps show several of a rule's variables but not all, and not all the
// same.
pub fn is_stopped(
  world: World,
  heard: Transcript,
  report: Report,
  rule: Constraint,
  options: Options,
) -> Bool {
  shown = report.gaps
    .filter(gap => is_narrowed(heard, values_of(world, gap)))
    .map(gap => gap.entries().map(((variable, _)) => variable))
    .filter(some_of => 2 <= some_of.size < width(rule))
    .filter(some_of => some_of.all(variable => rule.variables().has(variable)))
  shown.size >= options.gap_limit and shown.any(each => each != shown[0])
}

pub fn is_large(world: World, rule: Constraint, search_limit: Int) -> Bool {
  var combinations = 1
  for at in Set.of(rule.variables().map(variable => variable.position)) {
    combinations *= world.domains[at].size
  }

  combinations > search_limit
}

pub fn width(rule: Constraint) -> Int {
  Set.of(rule.variables().map(variable => variable.position)).size
}

pub fn is_true_reason(
  world: World,
  heard: Transcript,
  report: Report,
  options: Options,
  draft: Values,
  why: DraftError,
) -> Bool {
  match why {
    :broken_rule(rule) => report.confirmed.has(rule) and breaks(draft, rule)
    :already_refused(part) =>
      heard.refused.has(values_of(world, part)) and contains(draft, values_of(world, part))
    :already_accepted => heard.accepted.any(whole => contains(whole, draft))
    :enough_gaps(variables) => {
      positions = variables.map(variable => variable.position)
      closed_sets(world, heard, report, options.gap_limit).has(positions)
        and has_new_values(heard, [positions], draft)
    }
    else => false
  }
}
