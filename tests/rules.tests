// Checks each rule in NOTES.md against brute force, on whole interviews in random worlds.
import acquire { Constraint, Knowledge, Learner, Options }
import random
import ./checker { check_exact, check_model, check_not_misled, run }
import ./drawing {
  Few, checks_every_way, gap_limits, options_of, random_draft, random_offers, random_options,
  random_options_and_search_limit, true_knowledge,
}
import ./transcript { causes_in, has_part_that_breaks, transcript_of }
import ./world {
  Values, answered, breaks, contains, gappy_world, hazy_world, random_world, values_in, values_of,
  wide_world,
}

test "rules that are all in the pool are learned exactly" (
  seed: Int,
  more_refusals: Few,
  gaps: Few,
) {
  world = random_world(seed, missing_count: 0)
  check_exact(world, run(world, options_of(more_refusals, gaps), values => world.refuses(values)))
}

test "rules that are missing from the pool don't derail an interview" (
  seed: Int,
  missing: Few,
  more_refusals: Few,
  gaps: Few,
) {
  world = random_world(seed, missing_count: 1 + missing)
  report = run(world, options_of(more_refusals, gaps), values => world.refuses(values))
  expect not report.eliminated.any(rule => world.rules.has(rule))
}

test "a missing rule that forbids many values is only asked about at a few" (
  seed: Int,
  missing: Few,
  more_refusals: Few,
  gaps: Few,
) {
  world = gappy_world(seed, missing_count: 1 + missing)
  report = run(world, options_of(more_refusals, gaps), values => world.refuses(values))
  expect not report.eliminated.any(rule => world.rules.has(rule))
}

test "with no limit on double checks, a missing rule never misleads" (
  seed: Int,
  missing: Few,
  gaps: Few,
) {
  world = each(random_world(seed, 1 + missing), gappy_world(seed, 1 + missing))
  options = Options { refusals_to_confirm: Int.max_value(), gap_limit: gap_limits[gaps] }
  report = run(world, options, values => world.refuses(values))
  check_not_misled(world, report)
}

test "a search that gives up settles nothing that the answers don't justify" (
  seed: Int,
  missing: Few,
  gaps: Few,
) {
  world = each(random_world(seed, missing), gappy_world(seed, missing))
  var rng = random.new(seed)
  var options = random_options(gaps, edit rng)
  options.search_limit = rng.between(1, 30)
  report = run(world, options, values => world.refuses(values))
  if checks_every_way(options) or missing == 0 { check_not_misled(world, report) }
  if missing == 0 and report.undecided.is_empty() { check_model(world, report) }
}

test "learn asks a Learner's questions and no others, and returns its report" (
  seed: Int,
  missing: Few,
  more_refusals: Few,
  gaps: Few,
) {
  world = random_world(seed, missing_count: missing)
  var stepped = List<Values>(), asked = List<Values>()
  report = run(world, options_of(more_refusals, gaps), values => {
    stepped.push(values)
    world.refuses(values)
  })

  options = options_of(more_refusals, gaps)
  learned = acquire.learn(world.pool, options: options, ask: question => {
    asked.push(values_of(world, question))
    world.judge(question)
  })

  expect asked == stepped and learned == report
}

test "an expert who answers at random doesn't derail an interview" (
  seed: Int,
  more_refusals: Few,
  gaps: Few,
) {
  var rng = random.new(seed)
  chance = rng.float()
  _ = run(
    random_world(seed, missing_count: 0),
    options_of(more_refusals, gaps),
    _ => rng.chance(chance),
  )
}

test "among many variables, a whole missing rule's refusals are narrowed to its own" (
  seed: Int,
  missing: Few,
  more_refusals: Few,
  gaps: Few,
) {
  set_time_limit(120s)
  world = wide_world(seed, missing_count: 1 + missing)
  report = run(world, options_of(more_refusals, gaps), values => world.refuses(values))

  expect not report.eliminated.any(rule => world.rules.has(rule))
  for gap in report.gaps {
    expect world.missing_rules.any(
      rule => breaks(values_of(world, gap), rule) and gap.entries().size == rule.variables().size
    )
  }
}

test "among many variables, a whole missing rule never misleads if double checks have no limit" (
  seed: Int,
  missing: Few,
) {
  set_time_limit(120s)
  world = wide_world(seed, missing_count: 1 + missing)
  options = Options { refusals_to_confirm: Int.max_value() }
  report = acquire.learn(world.pool, question => world.judge(question), options)
  check_not_misled(world, report)
}

test "rules are learned exactly from any true start, and then resuming asks nothing" (
  seed: Int,
  more_refusals: Few,
) {
  var rng = random.new(seed)
  world = each(random_world(seed, missing_count: 0), gappy_world(seed, missing_count: 0))
  given = each(Knowledge {}, true_knowledge(world, edit rng))
  options = Options { refusals_to_confirm: 1 + 2 * more_refusals }
  first = run(world, options, values => world.refuses(values), given)
  check_exact(world, first)

  again = run(world, options, _ => panic("it shouldn't ask"), Knowledge {
    ..given,
    answers: first.history,
  })

  check_exact(world, again)
  expect again.confirmed == first.confirmed and again.indistinguishable == first.indistinguishable
}

test "a true start doesn't derail an interview whose pool lacks some rules" (
  seed: Int,
  missing: Few,
  gaps: Few,
) {
  var rng = random.new(seed)
  world = each(random_world(seed, 1 + missing), gappy_world(seed, 1 + missing))
  options = random_options_and_search_limit(gaps, edit rng)
  report = run(world, options, values => world.refuses(values), true_knowledge(world, edit rng))
  if checks_every_way(options) { check_not_misled(world, report) }
}

test "some of an expert's random answers can begin an interview with more of them" (
  seed: Int,
  more_refusals: Few,
  gaps: Few,
) {
  var rng = random.new(seed)
  (world, options) = (random_world(seed, missing_count: 0), options_of(more_refusals, gaps))
  (chance, share) = (rng.float(), rng.float())
  first = run(world, options, _ => rng.chance(chance))
  given = Knowledge {
    rules: first.confirmed.filter(_ => rng.chance(0.5)),
    answers: first.history.filter(_ => rng.chance(share)),
  }

  _ = run(world, options, _ => rng.chance(chance), given)
}

test "rules are learned exactly whatever drafts are offered, and then resuming asks nothing" (
  seed: Int,
  more_refusals: Few,
) {
  var rng = random.new(seed)
  world = each(random_world(seed, missing_count: 0), gappy_world(seed, missing_count: 0))
  given = each(Knowledge {}, true_knowledge(world, edit rng))
  options = Options { refusals_to_confirm: 1 + 2 * more_refusals }
  first =
    run(world, options, values => world.refuses(values), given, random_offers(world, edit rng))
  check_exact(world, first)

  again = Learner.new_from(world.pool, Knowledge { ..given, answers: first.history }, options)
  expect again.question is none
  expect again.report().confirmed == first.confirmed
  expect again.report().indistinguishable == first.indistinguishable
}

test "drafts don't derail an interview whose pool lacks some rules" (
  seed: Int,
  missing: Few,
  gaps: Few,
) {
  var rng = random.new(seed)
  world = each(random_world(seed, 1 + missing), gappy_world(seed, 1 + missing))
  given = each(Knowledge {}, true_knowledge(world, edit rng))
  options = random_options_and_search_limit(gaps, edit rng)
  report =
    run(world, options, values => world.refuses(values), given, random_offers(world, edit rng))
  if checks_every_way(options) { check_not_misled(world, report) }
}

test "drafts don't derail an interview whose expert answers at random" (
  seed: Int,
  more_refusals: Few,
  gaps: Few,
) {
  var rng = random.new(seed)
  (world, options) = (random_world(seed, missing_count: 0), options_of(more_refusals, gaps))
  (chance, share) = (rng.float(), rng.float())
  (offers, later_offers) = (random_offers(world, edit rng), random_offers(world, edit rng))
  first = run(world, options, _ => rng.chance(chance), offers: offers)
  given = Knowledge { answers: first.history.filter(_ => rng.chance(share)) }
  _ = run(world, options, _ => rng.chance(chance), given, later_offers)
}

test "if every rule is in the pool, resuming at any point keeps every confirmed one" (
  seed: Int,
  more_refusals: Few,
) {
  set_time_limit(120s)
  var rng = random.new(seed)
  world = each(random_world(seed, 0), gappy_world(seed, 0), hazy_world(seed))
  given = each(Knowledge {}, true_knowledge(world, edit rng))
  options = Options { refusals_to_confirm: [1, 3, 5, Int.max_value()][more_refusals] }
  var learner = Learner.new_from(world.pool, given, options)
  while learner.question is some(question) {
    learner.answer(world.judge(question))

    report = learner.report()
    resumed = Learner.new_from(world.pool, Knowledge { ..given, answers: report.history }, options)
    kept = resumed.report().confirmed
    expect report.confirmed.all(rule => kept.has(rule))

    if rng.chance(0.1) { learner = resumed }
    if rng.chance(0.1) {
      learner.offer(answered(world, random_draft(world, 0.7, edit rng), false).values) catch _ {}
    }
  }
}

test "however often an interview is resumed, each of its own refusals is narrowed to its cause" (
  seed: Int,
  missing: Few,
  more_refusals: Few,
  gaps: Few,
) {
  set_time_limit(120s)
  var rng = random.new(seed)
  world = each(random_world(seed, missing), gappy_world(seed, missing))
  is_plain = each(true, false)
  start = if is_plain { Knowledge {} } else { true_knowledge(world, edit rng) }
  (options, longest) = (options_of(more_refusals, gaps), rng.between(1, 6))
  var given = copy start, confirmed = List<Constraint>()
  loop {
    offers = if is_plain or rng.chance(0.7) { [] } else { random_offers(world, edit rng) }
    report =
      run(world, options, values => world.refuses(values), given, offers, rng.between(1, longest))
    for rule in report.confirmed { confirmed.push_unique(rule) }
    if report.history == given.answers { break }
    given.answers = report.history
  }

  // Only what the caller brings can have a part that breaks a rule, which a resume then confirms.
  causes = causes_in(transcript_of(world, given))
  for own in given.answers[start.answers.size..].filter(each => each.answer == :refuse) {
    values = values_in(world, own)
    expect causes.any(cause => contains(values, cause))
      or (not is_plain and has_part_that_breaks(values, confirmed))
  }
}

test "whatever the pool and the limits, resuming keeps a rule that had all of its refusals" (
  seed: Int,
  missing: Few,
  more_refusals: Few,
  gaps: Few,
) {
  var rng = random.new(seed)
  world = gappy_world(seed, 1 + missing)
  options = Options { ..options_of(more_refusals, gaps), search_limit: rng.between(1, 100) }
  report = run(world, options, values => world.refuses(values), patience: rng.between(1, 80))
  given = Knowledge { answers: report.history }
  kept = Learner.new_from(world.pool, given, options).report().confirmed

  causes = causes_in(transcript_of(world, given))
  for rule in report.confirmed {
    expect kept.has(rule) or causes.count(cause => breaks(cause, rule)) < 1 + more_refusals
  }
}
