// Checks each rule in NOTES.md against brute force, on whole sessions in random worlds.
import acquire { Answered, Constraint, DraftError, Knowledge, Learner, Options, Report }
import random { Rng }
import ./world {
  Values, World, answered, breaks, contains, gappy_world, hazy_world, random_world, values_in,
  values_of, wide_world,
}

type Few = Int where 0 <= it <= 3

const gap_limits: List<Int> = [1, 2, 5, Int.max_value()]

fn options_of(more_refusals: Few, gaps: Few) -> Options {
  Options { refusals_to_confirm: 1 + more_refusals, gap_limit: gap_limits[gaps] }
}

// `accepted` and `refused` begin with the earlier answers.
data Transcript {
  known: List<Constraint>,
  accepted: List<Values>,
  refused: List<Values>,
  refused_earlier: List<Values>,
  history: List<Answered>,
  drafts: List<Values> = [],  // Those that were taken, and haven't been answered or dropped.
}

fn transcript_of(world: World, given: Knowledge) -> Transcript {
  accepted =
    given.answers.filter(each => each.answer == :accept).map(each => values_in(world, each))
  refused = given.answers.filter(each => each.answer == :refuse).map(each => values_in(world, each))
  distinct = Set.of(refused).keys()
  Transcript {
    known: given.rules,
    accepted,
    refused: distinct,
    refused_earlier: distinct,
    history: given.answers,
  }
}

// Runs a session, and checks what has to hold after each answer and at the end, whatever the
// answers are. Before each answer, and at the end, the next batch of `offers` is made. The expert
// leaves after `patience` answers.
fn run(
  world: World,
  options: Options,
  refuses: fn(Values) -> Bool,
  given: Knowledge = Knowledge {},
  offers: [List<Values>] = [],
  patience: Int = Int.max_value(),
) -> Report {
  var session = Learner.new_from(world.pool, given, options), heard = transcript_of(world, given)
  var report = session.report(), closed = List<List<Size>>()
  check_progress(world, heard, report)
  for rule in report.confirmed.filter(rule => not given.rules.has(rule)) {
    check_confirmation(world, heard, report, rule, options.refusals_to_confirm)
  }

  // The refusal that should be being narrowed.
  var open = cut_short(world, heard, report), batches = Deque.of(offers)
  while session.question is not none or not batches.is_empty() {
    if heard.history.size - given.answers.size == patience { return report }
    if batches.pop_front() is some(batch) {
      for draft in batch { check_offer(world, edit heard, edit session, options, draft) }
    }

    question = session.question else continue
    values = values_of(world, question)
    expect values.any(value => value is not none)
    expect every at, value in values { value is not some(shown) or world.domains[at].has(shown) }
    expect not report.confirmed.any(rule => breaks(values, rule))

    // No question comes twice, so there can't be more of them than there are examples.
    expect not heard.accepted.any(earlier => contains(earlier, values))
    expect not heard.refused.any(earlier => contains(values, earlier))

    // Variables that have had their share of gaps get no new values, except to finish narrowing.
    if open is not some(refused) or is_minimal(heard, refused) {
      closed = with_enough_gaps(world, heard, report, options.gap_limit)
      open = heard.refused_earlier.first_where(
        each => not is_minimal(heard, each)
          and not is_passed_over(world, heard, report, options, each)
      )
    }

    expect not has_new_values(heard, closed, values)

    // A draft waits for narrowing, and for nothing else.
    if open is some(refused) {
      expect contains(refused, values)
    } else if heard.drafts.first() is some(draft) {
      expect values == draft
      check_narrowed(world, heard, report, options)
      _ = heard.drafts.remove(0)
    }

    is_refused = refuses(values)
    if is_refused { open = values }
    heard.history.push(answered(world, values, is_refused))
    if is_refused { heard.refused.push(values) } else { heard.accepted.push(values) }
    dropped_count = session.dropped_drafts().size
    session.answer(if is_refused { :refuse } else { :accept })

    previous = replace(edit report, session.report())
    expect previous.confirmed.all(rule => report.confirmed.has(rule))
    check_progress(world, heard, report)
    for rule in report.confirmed.filter(rule => not previous.confirmed.has(rule)) {
      check_confirmation(world, heard, report, rule, options.refusals_to_confirm)
    }

    for dropped in session.dropped_drafts()[dropped_count..] {
      draft = heard.drafts.remove(0)
      expect values_of(world, dropped.draft) == draft
      expect is_true_reason(world, heard, report, options, draft, dropped.why)
    }
  }

  expect heard.drafts.is_empty() and (open is not some(refused) or is_minimal(heard, refused))
  check_ending(world, heard, report, options)
  report
}

fn check_offer(
  world: World,
  edit heard: Transcript,
  edit session: Learner,
  options: Options,
  draft: Values,
) {
  (question, report) = (session.question, session.report())
  session.offer(answered(world, draft, is_refused: false).values) catch why {
    expect is_true_reason(world, heard, report, options, draft, why)
    expect session.question == question and session.report() == report
    return
  }

  expect session.question is not none
  check_progress(world, heard, session.report())
  heard.drafts.push(draft)
}

fn is_true_reason(
  world: World,
  heard: Transcript,
  report: Report,
  options: Options,
  draft: Values,
  why: DraftError,
) -> Bool {
  match why {
    :broken_rule(rule) => report.confirmed.has(rule) and breaks(draft, rule)
    :already_refused(part) =>
      heard.refused.has(values_of(world, part)) and contains(draft, values_of(world, part))
    :already_accepted => heard.accepted.any(whole => contains(whole, draft))
    :enough_gaps(variables) => {
      positions = variables.map(variable => variable.position)
      with_enough_gaps(world, heard, report, options.gap_limit).has(positions)
        and has_new_values(heard, [positions], draft)
    }
    else => false
  }
}

// Returns the last earlier refusal, if it has to be narrowed before anything else.
fn cut_short(world: World, heard: Transcript, report: Report) -> Values? {
  last = values_in(world, try heard.history.last_where(each => each.answer == :refuse))
  if heard.refused.any(other => other != last and contains(last, other))
      or heard.known.any(rule => breaks(last, rule))
      or has_part_that_breaks(last, report.confirmed) {
    return none
  }

  last
}

fn has_part_that_breaks(values: Values, rules: [Constraint]) -> Bool {
  for at, value in values {
    var part = copy values
    part[at] = none
    if value is not none and rules.any(rule => breaks(part, rule)) { return true }
  }

  false
}

// Whether any other earlier refusal is one that narrowing by questions mustn't begin on.
fn is_passed_over(
  world: World,
  heard: Transcript,
  report: Report,
  options: Options,
  values: Values,
) -> Bool {
  heard.refused.any(other => other != values and contains(values, other))
    or report.confirmed.any(rule => breaks(values, rule))
    or report.alternatives.any(group => breaks_whole_group(values, group))
    or has_new_values(heard, with_enough_gaps(world, heard, report, options.gap_limit), values)
}

// Returns each set of variables that at least this many narrowed gaps show, and show alone.
fn with_enough_gaps(
  world: World,
  heard: Transcript,
  report: Report,
  enough: Int,
) -> List<List<Size>> {
  narrowed = report.gaps.filter(gap => is_minimal(heard, values_of(world, gap)))
  shown = narrowed.map(gap => gap.entries().map(((variable, _)) => variable.position))
  Set.of(shown).filter(positions => shown.count(each => each == positions) >= enough).keys()
}

// Whether an example shows all of one of these sets, with values that weren't accepted together.
fn has_new_values(heard: Transcript, closed: [List<Size>], values: Values) -> Bool {
  closed.any(
    positions => positions.all(at => values[at] is not none)
      and not heard.accepted.any(earlier => positions.all(at => earlier[at] == values[at]))
  )
}

fn remaining(world: World, heard: Transcript) -> List<Constraint> {
  world.pool.candidates.filter(rule => not heard.accepted.any(values => breaks(values, rule)))
}

fn check_progress(world: World, heard: Transcript, report: Report) {
  left = remaining(world, heard)
  expect report.eliminated == world.pool.candidates.filter(rule => not left.has(rule))
  listed = report.confirmed + report.indistinguishable + report.undecided
  expect listed.size == left.size and left.all(rule => listed.has(rule))

  gaps = report.gaps.map(gap => values_of(world, gap))
  unexplained = heard.refused.filter(values => not left.any(rule => breaks(values, rule)))
  expect gaps.all(gap => unexplained.has(gap))
  expect unexplained.all(values => gaps.any(gap => contains(values, gap)))

  expect report.history == heard.history
  expect heard.known.all(rule => report.confirmed.has(rule) and report.model.has(rule))
  for rule in report.confirmed.filter(rule => not heard.known.has(rule)) {
    expect heard.refused.any(values => left.filter(other => breaks(values, other)) == [rule])
  }
}

// Refusals that give the rule's own variables the same values only count once, or narrowing one
// refusal could confirm it.
fn check_confirmation(
  world: World,
  heard: Transcript,
  report: Report,
  rule: Constraint,
  refusals_to_confirm: Int,
) {
  refused_ways = heard.refused
    .filter(values => breaks(values, rule))
    .map(values => rule.variables().filter_map(variable => values[variable.position]))
  if Set.of(refused_ways).size >= refusals_to_confirm { return }

  left = remaining(world, heard)
  smaller_groups = heard.refused
    .filter(values => values.count(value => value is not none) < width(rule))
    .filter(values => is_minimal(heard, values))
    .map(cause => left.filter(other => breaks(cause, other)))
  for values in world.examples {
    if not breaks(values, rule) { continue }
    expect heard.refused.any(earlier => contains(values, earlier))
      or report.confirmed.any(other => other != rule and breaks(values, other))
      or smaller_groups.any(group => breaks_whole_group(values, group))
  }
}

fn width(rule: Constraint) -> Int {
  Set.of(rule.variables().map(variable => variable.position)).size
}

fn breaks_whole_group(values: Values, group: [Constraint]) -> Bool {
  not group.is_empty() and group.all(rule => breaks(values, rule))
}

// Whether the example has been accepted without each one of its values.
fn is_minimal(heard: Transcript, values: Values) -> Bool {
  for at, value in values {
    var part = copy values
    part[at] = none
    is_known = part.all(each => each is none) or heard.accepted.any(whole => contains(whole, part))
    if value is not none and not is_known { return false }
  }

  true
}

// Checks that no refusal is left that should be narrowed.
fn check_narrowed(world: World, heard: Transcript, report: Report, options: Options) {
  causes = heard.refused.filter(values => is_minimal(heard, values))
  unnarrowed = heard.refused.filter(values => not causes.any(cause => contains(values, cause)))
  for values in unnarrowed {
    expect heard.refused_earlier.has(values)
      and is_passed_over(world, heard, report, options, values)
  }

  expect report.gaps.all(gap => (causes + unnarrowed).has(values_of(world, gap)))
}

fn check_ending(world: World, heard: Transcript, report: Report, options: Options) {
  check_narrowed(world, heard, report, options)
  causes = heard.refused.filter(values => is_minimal(heard, values))

  // The only explanation of a cause is never left as indistinguishable.
  left = remaining(world, heard)
  var groups = causes.map(cause => left.filter(rule => breaks(cause, rule)))
  for rule in heard.known { groups.push([rule]) }
  expect groups.all(group => group.size != 1 or not report.indistinguishable.has(group[0]))

  // Whatever breaks an indistinguishable candidate is bound to be refused for another reason.
  for values in world.examples {
    if not report.indistinguishable.any(rule => breaks(values, rule)) { continue }
    expect is_predicted(values, causes, groups)
  }

  // An undecided candidate needs values that can't be asked about, or rests on a smaller one that
  // does. Each way to break it that could be accepted has such values. Or else its own gaps stopped
  // it while there was still a way to ask about.
  closed = with_enough_gaps(world, heard, report, options.gap_limit)
  is_any_large = world.pool.candidates.any(rule => is_large(world, rule, options.search_limit))
  stopped = report.undecided.filter(rule => is_stopped(world, heard, report, rule, options))
  if closed.is_empty() and stopped.is_empty() and not is_any_large {
    expect report.undecided.is_empty()
  }

  for rule in report.undecided.filter(rule => not is_large(world, rule, options.search_limit)) {
    ways = world.examples.filter(values => breaks(values, rule))
    unrefused = ways.filter(values => not causes.any(cause => contains(values, cause)))
    if stopped.has(rule) {
      expect not unrefused.is_empty()
      continue
    }

    unchecked = groups.filter(
      group => group.all(other => report.undecided.has(other) and width(other) < width(rule))
    )
    expect unrefused.any(
      values => has_new_values(heard, closed, values)
        or unchecked.any(group => breaks_whole_group(values, group))
    )
    expect ways.all(
      values => is_predicted(values, causes, groups) or has_new_values(heard, closed, values)
    )
  }
}

// Whether enough narrowed gaps show several of a rule's variables but not all, and not all the
// same.
fn is_stopped(
  world: World,
  heard: Transcript,
  report: Report,
  rule: Constraint,
  options: Options,
) -> Bool {
  shown = report.gaps
    .filter(gap => is_minimal(heard, values_of(world, gap)))
    .map(gap => gap.entries().map(((variable, _)) => variable))
    .filter(some_of => 2 <= some_of.size < width(rule))
    .filter(some_of => some_of.all(variable => rule.variables().has(variable)))
  shown.size >= options.gap_limit and shown.any(each => each != shown[0])
}

fn is_large(world: World, rule: Constraint, search_limit: Int) -> Bool {
  var combinations = 1
  for at in Set.of(rule.variables().map(variable => variable.position)) {
    combinations *= world.domains[at].size
  }

  combinations > search_limit
}

fn is_predicted(values: Values, causes: [Values], groups: [List<Constraint>]) -> Bool {
  causes.any(cause => contains(values, cause))
    or groups.any(group => breaks_whole_group(values, group))
}

test "rules that are all in the pool are learned exactly" (
  seed: Int,
  more_refusals: Few,
  gaps: Few,
) {
  world = random_world(seed, missing_count: 0)
  check_exact(world, run(world, options_of(more_refusals, gaps), values => world.refuses(values)))
}

fn check_exact(world: World, report: Report) {
  expect report.gaps.is_empty() and report.undecided.is_empty()
  expect report.confirmed.all(rule => world.rules.has(rule))
  expect not report.eliminated.any(rule => world.rules.has(rule))
  expect report.alternatives.all(group => group.any(rule => world.rules.has(rule)))
  for values in world.examples {
    expect report.model.any(rule => breaks(values, rule)) == world.refuses(values)
  }

  // Each of these could be a rule, or not, and the expert would give the same answers.
  for doubtful in report.indistinguishable {
    others = (report.confirmed + report.indistinguishable).filter(rule => rule != doubtful)
    for values in world.examples {
      if breaks(values, doubtful) {
        expect world.refuses(values) and others.any(rule => breaks(values, rule))
      }
    }
  }
}

test "rules that are missing from the pool don't derail a session" (
  seed: Int,
  missing: Few,
  more_refusals: Few,
  gaps: Few,
) {
  world = random_world(seed, missing_count: 1 + missing)
  report = run(world, options_of(more_refusals, gaps), values => world.refuses(values))
  expect not report.eliminated.any(rule => world.rules.has(rule))
}

test "a missing rule that forbids many values is only asked about at a few" (
  seed: Int,
  missing: Few,
  more_refusals: Few,
  gaps: Few,
) {
  world = gappy_world(seed, missing_count: 1 + missing)
  report = run(world, options_of(more_refusals, gaps), values => world.refuses(values))
  expect not report.eliminated.any(rule => world.rules.has(rule))
}

test "with no limit on double checks, a missing rule never misleads" (
  seed: Int,
  missing: Few,
  gaps: Few,
) {
  world = each(random_world(seed, 1 + missing), gappy_world(seed, 1 + missing))
  options = Options { refusals_to_confirm: Int.max_value(), gap_limit: gap_limits[gaps] }
  report = run(world, options, values => world.refuses(values))
  for values in world.examples {
    if (report.confirmed + report.indistinguishable).any(rule => breaks(values, rule)) {
      expect world.refuses(values)
    }
  }
}

test "a search that gives up settles nothing that the answers don't justify" (
  seed: Int,
  missing: Few,
  gaps: Few,
) {
  world = each(random_world(seed, missing), gappy_world(seed, missing))
  var rng = random.new(seed)
  is_thorough = rng.chance(0.5)
  options = Options {
    refusals_to_confirm: if is_thorough { Int.max_value() } else { rng.between(1, 5) },
    gap_limit: gap_limits[gaps],
    search_limit: rng.between(1, 30),
  }

  report = run(world, options, values => world.refuses(values))
  for values in world.examples {
    if (is_thorough or missing == 0)
        and (report.confirmed + report.indistinguishable).any(rule => breaks(values, rule)) {
      expect world.refuses(values)
    }

    if missing == 0 and report.undecided.is_empty() {
      expect report.model.any(rule => breaks(values, rule)) == world.refuses(values)
    }
  }
}

test "learn asks a Learner's questions and no others, and returns its report" (
  seed: Int,
  missing: Few,
  more_refusals: Few,
  gaps: Few,
) {
  world = random_world(seed, missing_count: missing)
  var stepped = List<Values>(), asked = List<Values>()
  report = run(world, options_of(more_refusals, gaps), values => {
    stepped.push(values)
    world.refuses(values)
  })

  options = options_of(more_refusals, gaps)
  learned = acquire.learn(world.pool, options: options, ask: question => {
    asked.push(values_of(world, question))
    world.judge(question)
  })

  expect asked == stepped and learned == report
}

test "an expert who answers at random doesn't derail a session" (
  seed: Int,
  more_refusals: Few,
  gaps: Few,
) {
  var rng = random.new(seed)
  chance = rng.float()
  _ = run(
    random_world(seed, missing_count: 0),
    options_of(more_refusals, gaps),
    _ => rng.chance(chance),
  )
}

test "among many variables, a whole missing rule's refusals are narrowed to its own" (
  seed: Int,
  missing: Few,
  more_refusals: Few,
  gaps: Few,
) {
  set_time_limit(120s)
  world = wide_world(seed, missing_count: 1 + missing)
  report = run(world, options_of(more_refusals, gaps), values => world.refuses(values))

  expect not report.eliminated.any(rule => world.rules.has(rule))
  for gap in report.gaps {
    expect world.missing_rules.any(
      rule => breaks(values_of(world, gap), rule) and gap.entries().size == rule.variables().size
    )
  }
}

test "among many variables, a whole missing rule never misleads if double checks have no limit" (
  seed: Int,
  missing: Few,
) {
  set_time_limit(120s)
  world = wide_world(seed, missing_count: 1 + missing)
  options = Options { refusals_to_confirm: Int.max_value() }
  report = acquire.learn(world.pool, question => world.judge(question), options)

  standing = report.confirmed + report.indistinguishable
  for values in world.examples {
    if standing.any(rule => breaks(values, rule)) { expect world.refuses(values) }
  }
}

// Some of the expert's rules, some answers from another interview, and some about random examples.
fn true_knowledge(world: World, edit rng: Rng) -> Knowledge {
  (rule_share, answer_share) = (rng.float() - 0.3, rng.float() * 2.0 - 1.0)
  other = acquire.learn(world.pool, question => world.judge(question))

  var answers = other.history.filter(_ => rng.float() < answer_share)
  has_acceptances = rng.chance(0.5)
  for _ in 0..rng.below(60) {
    values = world.examples[rng.between(1, world.examples.size - 1)]
    is_refused = world.refuses(values)
    if is_refused or has_acceptances { answers.push(answered(world, values, is_refused)) }
  }

  rng.shuffle(edit answers)
  for edit each in answers { rng.shuffle(edit each.values) }
  Knowledge { rules: world.rules.filter(_ => rng.float() < rule_share), answers }
}

test "rules are learned exactly from any true start, and then starting again asks nothing" (
  seed: Int,
  more_refusals: Few,
) {
  var rng = random.new(seed)
  world = each(random_world(seed, missing_count: 0), gappy_world(seed, missing_count: 0))
  given = each(Knowledge {}, true_knowledge(world, edit rng))
  options = Options { refusals_to_confirm: 1 + 2 * more_refusals }
  first = run(world, options, values => world.refuses(values), given)
  check_exact(world, first)

  again = run(world, options, _ => panic("it shouldn't ask"), Knowledge {
    ..given,
    answers: first.history,
  })

  check_exact(world, again)
  expect again.confirmed == first.confirmed and again.indistinguishable == first.indistinguishable
}

test "a true start doesn't derail a session whose pool lacks some rules" (
  seed: Int,
  missing: Few,
  gaps: Few,
) {
  var rng = random.new(seed)
  world = each(random_world(seed, 1 + missing), gappy_world(seed, 1 + missing))
  is_thorough = rng.chance(0.5)
  options = Options {
    refusals_to_confirm: if is_thorough { Int.max_value() } else { rng.between(1, 5) },
    gap_limit: gap_limits[gaps],
    search_limit: if rng.chance(0.3) { rng.between(1, 30) } else { Int.max_value() },
  }

  report = run(world, options, values => world.refuses(values), true_knowledge(world, edit rng))
  standing = report.confirmed + report.indistinguishable
  for values in world.examples {
    if is_thorough and standing.any(rule => breaks(values, rule)) { expect world.refuses(values) }
  }
}

test "some of an expert's random answers can begin a session with more of them" (
  seed: Int,
  more_refusals: Few,
  gaps: Few,
) {
  var rng = random.new(seed)
  (world, options) = (random_world(seed, missing_count: 0), options_of(more_refusals, gaps))
  (chance, share) = (rng.float(), rng.float())
  first = run(world, options, _ => rng.chance(chance))
  given = Knowledge {
    rules: first.confirmed.filter(_ => rng.chance(0.5)),
    answers: first.history.filter(_ => rng.chance(share)),
  }

  _ = run(world, options, _ => rng.chance(chance), given)
}

// Some of these come in bursts, some are repeats, and in a short session, some come after the end.
fn random_offers(world: World, edit rng: Rng) -> List<List<Values>> {
  (share, fullness) = (rng.float(), 0.5 + rng.float())
  List.filled_by(rng.between(1, 60), _ => {
    count = if rng.chance(share) { rng.between(1, 3) } else { 0 }
    List.filled_by(count, _ => random_draft(world, fullness, edit rng))
  })
}

fn random_draft(world: World, fullness: F64, edit rng: Rng) -> Values {
  var draft =
    world.domains.map(domain => if rng.float() < fullness { rng.choice(domain) } else { none })
  at = rng.below(draft.size)
  draft[at] = rng.choice(world.domains[at])
  draft
}

test "rules are learned exactly whatever drafts are offered, and then starting again asks nothing" (
  seed: Int,
  more_refusals: Few,
) {
  var rng = random.new(seed)
  world = each(random_world(seed, missing_count: 0), gappy_world(seed, missing_count: 0))
  given = each(Knowledge {}, true_knowledge(world, edit rng))
  options = Options { refusals_to_confirm: 1 + 2 * more_refusals }
  first =
    run(world, options, values => world.refuses(values), given, random_offers(world, edit rng))
  check_exact(world, first)

  again = Learner.new_from(world.pool, Knowledge { ..given, answers: first.history }, options)
  expect again.question is none
  expect again.report().confirmed == first.confirmed
  expect again.report().indistinguishable == first.indistinguishable
}

test "drafts don't derail a session whose pool lacks some rules" (
  seed: Int,
  missing: Few,
  gaps: Few,
) {
  var rng = random.new(seed)
  world = each(random_world(seed, 1 + missing), gappy_world(seed, 1 + missing))
  given = each(Knowledge {}, true_knowledge(world, edit rng))
  is_thorough = rng.chance(0.5)
  options = Options {
    refusals_to_confirm: if is_thorough { Int.max_value() } else { rng.between(1, 5) },
    gap_limit: gap_limits[gaps],
    search_limit: if rng.chance(0.3) { rng.between(1, 30) } else { Int.max_value() },
  }

  report =
    run(world, options, values => world.refuses(values), given, random_offers(world, edit rng))
  standing = report.confirmed + report.indistinguishable
  for values in world.examples {
    if is_thorough and standing.any(rule => breaks(values, rule)) { expect world.refuses(values) }
  }
}

test "drafts don't derail a session whose expert answers at random" (
  seed: Int,
  more_refusals: Few,
  gaps: Few,
) {
  var rng = random.new(seed)
  (world, options) = (random_world(seed, missing_count: 0), options_of(more_refusals, gaps))
  (chance, share) = (rng.float(), rng.float())
  (offers, later_offers) = (random_offers(world, edit rng), random_offers(world, edit rng))
  first = run(world, options, _ => rng.chance(chance), offers: offers)
  given = Knowledge { answers: first.history.filter(_ => rng.chance(share)) }
  _ = run(world, options, _ => rng.chance(chance), given, later_offers)
}

test "if every rule is in the pool, resuming at any point keeps every confirmed one" (
  seed: Int,
  more_refusals: Few,
) {
  set_time_limit(120s)
  var rng = random.new(seed)
  world = each(random_world(seed, 0), gappy_world(seed, 0), hazy_world(seed))
  given = each(Knowledge {}, true_knowledge(world, edit rng))
  options = Options { refusals_to_confirm: [1, 3, 5, Int.max_value()][more_refusals] }
  var session = Learner.new_from(world.pool, given, options)
  while session.question is some(question) {
    session.answer(world.judge(question))

    report = session.report()
    resumed = Learner.new_from(world.pool, Knowledge { ..given, answers: report.history }, options)
    kept = resumed.report().confirmed
    expect report.confirmed.all(rule => kept.has(rule))

    if rng.chance(0.1) { session = resumed }
    if rng.chance(0.1) {
      session.offer(answered(world, random_draft(world, 0.7, edit rng), false).values) catch _ {}
    }
  }
}

test "however often an interview is resumed, each of its own refusals is narrowed to its cause" (
  seed: Int,
  missing: Few,
  more_refusals: Few,
  gaps: Few,
) {
  set_time_limit(120s)
  var rng = random.new(seed)
  world = each(random_world(seed, missing), gappy_world(seed, missing))
  is_plain = each(true, false)
  start = if is_plain { Knowledge {} } else { true_knowledge(world, edit rng) }
  (options, longest) = (options_of(more_refusals, gaps), rng.between(1, 6))
  var given = copy start, confirmed = List<Constraint>()
  loop {
    offers = if is_plain or rng.chance(0.7) { [] } else { random_offers(world, edit rng) }
    report =
      run(world, options, values => world.refuses(values), given, offers, rng.between(1, longest))
    for rule in report.confirmed { confirmed.push_unique(rule) }
    if report.history == given.answers { break }
    given.answers = report.history
  }

  // Only what the caller brings can have a part that breaks a rule, which a resume then confirms.
  heard = transcript_of(world, given)
  causes = heard.refused.filter(values => is_minimal(heard, values))
  for own in given.answers[start.answers.size..].filter(each => each.answer == :refuse) {
    values = values_in(world, own)
    expect causes.any(cause => contains(values, cause))
      or (not is_plain and has_part_that_breaks(values, confirmed))
  }
}

test "whatever the pool and the limits, resuming keeps a rule that had all of its refusals" (
  seed: Int,
  missing: Few,
  more_refusals: Few,
  gaps: Few,
) {
  var rng = random.new(seed)
  world = gappy_world(seed, 1 + missing)
  options = Options { ..options_of(more_refusals, gaps), search_limit: rng.between(1, 100) }
  report = run(world, options, values => world.refuses(values), patience: rng.between(1, 80))
  given = Knowledge { answers: report.history }
  kept = Learner.new_from(world.pool, given, options).report().confirmed

  heard = transcript_of(world, given)
  causes = heard.refused.filter(values => is_minimal(heard, values))
  for rule in report.confirmed {
    expect kept.has(rule) or causes.count(cause => breaks(cause, rule)) < 1 + more_refusals
  }
}
