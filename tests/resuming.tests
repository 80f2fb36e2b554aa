// Checks interviews that are resumed before they've ended.
import acquire { Answered, Constraint, Knowledge, Learner, Options, Pool, Report }
import ./days {
  accepted, judge, one_room, parse, refused, talks, talks_in_dictionary_order, texts,
  three_relations,
}

// Returns the report before each answer, and the last one.
fn reports_along_the_way(pool: Pool, rules: [Constraint]) -> List<Report> {
  var learner = Learner.new(pool), reports: List<Report> = [learner.report()]
  while learner.question is some(question) {
    learner.answer(judge(rules, question))
    reports.push(learner.report())
  }

  reports
}

fn resume(pool: Pool, report: Report) -> Learner {
  Learner.new_from(pool, Knowledge { answers: report.history })
}

test "a rule stays confirmed after resuming, and a draft that breaks it is still turned down" {
  var day = talks("keynote panel", 9, 14, [])
  lunch = day.add_variable("lunch", [9, 10, 11, 12, 13])
  day.add_pairs(day.variables, three_relations)
  day.add(:single(lunch, :at_least(12)))
  in_order = Constraint.pair(day.variables[0], :before, day.variables[1])

  reports = reports_along_the_way(day, [in_order, :single(lunch, :at_least(12))])
  expect reports.any(report => report.confirmed == [in_order])
  for report in reports {
    var resumed = resume(day, report)
    kept = resumed.report().confirmed
    expect report.confirmed.all(rule => kept.has(rule))
    if report.confirmed.has(in_order) {
      expect resumed.offer(parse("keynote=14, panel=9")) fails :broken_rule(in_order)
    }
  }
}

test "eight talks in office hours lose no confirmed rule, wherever they're resumed" {
  set_time_limit(120s)
  var day = talks("a b c d e f g h", 0, 23, [])
  day.add_pairs(day.variables, three_relations)
  limits: List<Constraint> = day.variables.flat_map(talk => [
    Constraint.single(talk, :at_least(9)),
    :single(talk, :at_most(16)),
  ])
  for limit in limits { day.add(limit) }
  rules = one_room(day) + limits

  reports = reports_along_the_way(day, rules)
  for report in reports {
    kept = resume(day, report).report().confirmed
    expect report.confirmed.all(rule => kept.has(rule))
  }

  last = reports.last() else panic("there's a first")
  expect last.confirmed == rules and rules.size == 44 and last.eliminated.size == 84
}

test "a rule waits for the double checks that its own rest on, and for no others" {
  var day = talks("a b", 0, 4, [:different])
  [a, b] = copy day.variables else panic("there are two")
  day.add(:single(a, :at_least(4)))
  day.add(:single(a, :exactly(4)))
  day.add(:single(b, :at_least(2)))

  // Every other clash has a below 4. The limit on b still needs its second refusal.
  var answers = ["a=4", "b=4"].map(accepted) + ["a=4, b=4", "a=0", "b=0"].map(refused)
  is_a_checked = each(true, false)
  if is_a_checked { answers.push(refused("a=1")) }

  report = Learner.new_from(day, Knowledge { answers }, Options { refusals_to_confirm: 2 }).report()
  expect texts(report.confirmed).has("a different from b") == is_a_checked
}

test "resuming after each answer, or each second one, doesn't lead the expert through every clash" {
  set_time_limit(120s)
  (names, stride, most) = each(("a b", 1, 35), ("a b c d", 1, 140), ("a b c d", 2, 140))
  day = talks_in_dictionary_order(names, 0, 1439, three_relations)
  var learner = Learner.new(day)
  while learner.question is some(question) {
    learner.answer(judge(one_room(day), question))
    report = learner.report()
    expect report.history.size <= most
    if report.history.size % stride == 0 { learner = resume(day, report) }
  }

  expect learner.report().confirmed == one_room(day)
  expect learner.report().eliminated.size == 3 * one_room(day).size
}

test "the last earlier refusal is narrowed though it's expected, unless it breaks a known rule" {
  day = talks("a b", 0, 7, three_relations)
  answers: List<Answered> = [refused("a=1, b=1")]
    + ["a=1", "b=1", "a=1, b=0", "a=1, b=2", "a=1, b=5"].map(accepted)
    + [refused("a=2, b=2")]
  rules = one_room(day) + [Constraint.single(day.variables[0], :other_than(2))]

  report = acquire.learn_from(day, Knowledge { answers }, question => judge(rules, question))
  expect report.confirmed == one_room(day) and texts(report.gaps) == ["a=2"]

  known = Learner.new_from(day, Knowledge { rules: one_room(day), answers })
  expect known.question is none and known.report().gaps.is_empty()
}

test "the last refusal may break a confirmed rule and still be narrowed, but no part of it may" {
  var day = talks("a b", 0, 1, [:different])
  _ = day.add_variable("c", [0, 1])
  (last, is_narrowed) = each(("a=1, b=1", true), ("a=1, b=1, c=1", false))
  answers = ["a=0", "b=0"].map(accepted) + ["a=0, b=0", last].map(refused)

  learner = Learner.new_from(day, Knowledge { answers }, Options { refusals_to_confirm: 1 })
  expect learner.report().confirmed == day.candidates
  expect learner.question.map(question => "{question}") == if is_narrowed { "a=1" } else { none }
}
