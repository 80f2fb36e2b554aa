// Runs an interview in a world, and checks it against brute force at every step.
import acquire { Constraint, Knowledge, Learner, Options, Report }
import ./transcript {
  Transcript, breaks_whole_group, causes_in, closed_sets, cut_short, has_new_values, is_large,
  is_narrowed, is_predicted, is_set_aside, is_stopped, is_true_reason, remaining, transcript_of,
  width,
}
import ./world { Values, World, answered, breaks, contains, values_of }

// Runs an interview, and checks what has to hold after each answer and at the end, whatever the
// answers are. Before each answer, and at the end, the next batch of `offers` is made. The expert
// leaves after `patience` answers.
pub fn run(
  world: World,
  options: Options,
  refuses: fn(Values) -> Bool,
  given: Knowledge = Knowledge {},
  offers: [List<Values>] = [],
  patience: Int = Int.max_value(),
) -> Report {
  var learner = Learner.new_from(world.pool, given, options), heard = transcript_of(world, given)
  var report = learner.report(), closed = List<List<Size>>()
  check_progress(world, heard, report)
  for rule in report.confirmed.filter(rule => not given.rules.has(rule)) {
    check_confirmation(world, heard, report, rule, options.refusals_to_confirm)
  }

  // The refusal that should be being narrowed.
  var open = cut_short(world, heard, report), batches = Deque.of(offers)
  while learner.question is not none or not batches.is_empty() {
    if heard.history.size - given.answers.size == patience { return report }
    if batches.pop_front() is some(batch) {
      for draft in batch { check_offer(world, edit heard, edit learner, options, draft) }
    }

    question = learner.question else continue
    values = values_of(world, question)
    expect values.any(value => value is not none)
    expect every at, value in values { value is not some(shown) or world.domains[at].has(shown) }
    expect not report.confirmed.any(rule => breaks(values, rule))

    // No question comes twice, so there can't be more of them than there are examples.
    expect not heard.accepted.any(earlier => contains(earlier, values))
    expect not heard.refused.any(earlier => contains(values, earlier))

    // Closed variables get no new values, except to finish narrowing.
    if open is not some(refused) or is_narrowed(heard, refused) {
      closed = closed_sets(world, heard, report, options.gap_limit)
      open = heard.refused_earlier.first_where(
        each => not is_narrowed(heard, each)
          and not is_set_aside(world, heard, report, options, each)
      )
    }

    expect not has_new_values(heard, closed, values)

    // A draft waits for narrowing, and for nothing else.
    if open is some(refused) {
      expect contains(refused, values)
    } else if heard.drafts.first() is some(draft) {
      expect values == draft
      check_narrowed(world, heard, report, options)
      _ = heard.drafts.remove(0)
    }

    is_refused = refuses(values)
    if is_refused { open = values }
    heard.history.push(answered(world, values, is_refused))
    if is_refused { heard.refused.push(values) } else { heard.accepted.push(values) }
    dropped_count = learner.dropped_drafts().size
    learner.answer(if is_refused { :refuse } else { :accept })

    previous = replace(edit report, learner.report())
    expect previous.confirmed.all(rule => report.confirmed.has(rule))
    check_progress(world, heard, report)
    for rule in report.confirmed.filter(rule => not previous.confirmed.has(rule)) {
      check_confirmation(world, heard, report, rule, options.refusals_to_confirm)
    }

    for dropped in learner.dropped_drafts()[dropped_count..] {
      draft = heard.drafts.remove(0)
      expect values_of(world, dropped.draft) == draft
      expect is_true_reason(world, heard, report, options, draft, dropped.why)
    }
  }

  expect heard.drafts.is_empty() and (open is not some(refused) or is_narrowed(heard, refused))
  check_ending(world, heard, report, options)
  report
}

fn check_offer(
  world: World,
  edit heard: Transcript,
  edit learner: Learner,
  options: Options,
  draft: Values,
) {
  (question, report) = (learner.question, learner.report())
  learner.offer(answered(world, draft, is_refused: false).values) catch why {
    expect is_true_reason(world, heard, report, options, draft, why)
    expect learner.question == question and learner.report() == report
    return
  }

  expect learner.question is not none
  check_progress(world, heard, learner.report())
  heard.drafts.push(draft)
}

fn check_progress(world: World, heard: Transcript, report: Report) {
  left = remaining(world, heard)
  expect report.eliminated == world.pool.candidates.filter(rule => not left.has(rule))
  listed = report.confirmed + report.indistinguishable + report.undecided
  expect listed.size == left.size and left.all(rule => listed.has(rule))

  gaps = report.gaps.map(gap => values_of(world, gap))
  unexplained = heard.refused.filter(values => not left.any(rule => breaks(values, rule)))
  expect gaps.all(gap => unexplained.has(gap))
  expect unexplained.all(values => gaps.any(gap => contains(values, gap)))

  expect report.history == heard.history
  expect heard.known.all(rule => report.confirmed.has(rule) and report.model.has(rule))
  for rule in report.confirmed.filter(rule => not heard.known.has(rule)) {
    expect heard.refused.any(values => left.filter(other => breaks(values, other)) == [rule])
  }
}

// Refusals that give the rule's own variables the same values only count once, or narrowing one
// refusal could confirm it.
fn check_confirmation(
  world: World,
  heard: Transcript,
  report: Report,
  rule: Constraint,
  refusals_to_confirm: Int,
) {
  refused_ways = heard.refused
    .filter(values => breaks(values, rule))
    .map(values => rule.variables().filter_map(variable => values[variable.position]))
  if Set.of(refused_ways).size >= refusals_to_confirm { return }

  left = remaining(world, heard)
  smaller_groups = causes_in(heard)
    .filter(values => values.count(value => value is not none) < width(rule))
    .map(cause => left.filter(other => breaks(cause, other)))
  for values in world.examples {
    if not breaks(values, rule) { continue }
    expect heard.refused.any(earlier => contains(values, earlier))
      or report.confirmed.any(other => other != rule and breaks(values, other))
      or smaller_groups.any(group => breaks_whole_group(values, group))
  }
}

// Checks that no refusal is left that should be narrowed.
fn check_narrowed(world: World, heard: Transcript, report: Report, options: Options) {
  causes = causes_in(heard)
  unnarrowed = heard.refused.filter(values => not causes.any(cause => contains(values, cause)))
  for values in unnarrowed {
    expect heard.refused_earlier.has(values) and is_set_aside(world, heard, report, options, values)
  }

  expect report.gaps.all(gap => (causes + unnarrowed).has(values_of(world, gap)))
}

fn check_ending(world: World, heard: Transcript, report: Report, options: Options) {
  check_narrowed(world, heard, report, options)
  causes = causes_in(heard)

  // The only explanation of a cause is never left as indistinguishable.
  left = remaining(world, heard)
  var groups = causes.map(cause => left.filter(rule => breaks(cause, rule)))
  for rule in heard.known { groups.push([rule]) }
  expect groups.all(group => group.size != 1 or not report.indistinguishable.has(group[0]))

  // Whatever breaks an indistinguishable candidate is bound to be refused for another reason.
  for values in world.examples {
    if not report.indistinguishable.any(rule => breaks(values, rule)) { continue }
    expect is_predicted(values, causes, groups)
  }

  // An undecided candidate needs values that can't be asked about, or rests on a smaller one that
  // does. Each way to break it that could be accepted has such values. Or else its own gaps stopped
  // it while there was still a way to ask about.
  closed = closed_sets(world, heard, report, options.gap_limit)
  is_any_large = world.pool.candidates.any(rule => is_large(world, rule, options.search_limit))
  stopped = report.undecided.filter(rule => is_stopped(world, heard, report, rule, options))
  if closed.is_empty() and stopped.is_empty() and not is_any_large {
    expect report.undecided.is_empty()
  }

  for rule in report.undecided.filter(rule => not is_large(world, rule, options.search_limit)) {
    ways = world.examples.filter(values => breaks(values, rule))
    unrefused = ways.filter(values => not causes.any(cause => contains(values, cause)))
    if stopped.has(rule) {
      expect not unrefused.is_empty()
      continue
    }

    unchecked = groups.filter(
      group => group.all(other => report.undecided.has(other) and width(other) < width(rule))
    )
    expect unrefused.any(
      values => has_new_values(heard, closed, values)
        or unchecked.any(group => breaks_whole_group(values, group))
    )
    expect ways.all(
      values => is_predicted(values, causes, groups) or has_new_values(heard, closed, values)
    )
  }
}

// Checks the final report of an expert whose rules are all in the pool.
pub fn check_exact(world: World, report: Report) {
  expect report.gaps.is_empty() and report.undecided.is_empty()
  expect report.confirmed.all(rule => world.rules.has(rule))
  expect not report.eliminated.any(rule => world.rules.has(rule))
  expect report.alternatives.all(group => group.any(rule => world.rules.has(rule)))
  check_model(world, report)

  // Each of these could be a rule, or not, and the expert would give the same answers.
  for doubtful in report.indistinguishable {
    others = (report.confirmed + report.indistinguishable).filter(rule => rule != doubtful)
    for values in world.examples {
      if breaks(values, doubtful) {
        expect world.refuses(values) and others.any(rule => breaks(values, rule))
      }
    }
  }
}

// Checks that no confirmed or indistinguishable candidate forbids what the expert would accept.
pub fn check_not_misled(world: World, report: Report) {
  standing = report.confirmed + report.indistinguishable
  for values in world.examples {
    if standing.any(rule => breaks(values, rule)) { expect world.refuses(values) }
  }
}

// Checks that the report's model judges every example as the expert does.
pub fn check_model(world: World, report: Report) {
  for values in world.examples {
    expect report.model.any(rule => breaks(values, rule)) == world.refuses(values)
  }
}
