// Checks where an interview stops short, and what it then reports.
import acquire {
  Answer, Answered, Constraint, Custom, Example, Knowledge, Learner, Options, Pool, Variable,
}
import random
import ./days {
  Interview, a_before_b, accepted, are_all_different, asking, interview, judge, parse, refused,
  talks, texts, three_relations, totals_at_most,
}

// The pool has no candidate for either of these rules.
fn either_side_of(noon: Int, day: Pool) -> List<Constraint> {
  [:single(day.variables[0], :at_most(noon - 1)), :single(day.variables[1], :at_least(noon))]
}

test "a missing rule isn't asked about at every minute that it forbids" {
  day = talks("a b", 0, 1439, three_relations)
  rules = either_side_of(720, day)
  Interview { report, questions } = interview(day, rules)

  expect questions.size <= 60
  expect 1 <= report.gaps.size <= 10
  for gap in report.gaps {
    expect gap.entries().size == 1 and rules.any(rule => rule.is_broken_by(gap))
  }

  expect report.confirmed.is_empty()
  expect Set.of(texts(report.undecided)).has_all(Set.of(["a before b", "a different from b"]))
}

test "the rest of the pool is worked out after a talk is closed" {
  day = talks("a b c d", 540, 1019, three_relations)
  [a, _, c, d] = day.variables else panic("there are four")
  report = interview(day, [:single(a, :exactly(720)), :pair(c, :before, d)]).report

  expect report.gaps.size <= 5
  expect report.gaps.all(gap => gap.entries() is [(variable, _)] and variable == a)
  expect texts(report.confirmed) == ["c before d"]
  expect texts(report.indistinguishable) == ["c different from d"]
}

test "a few gaps on each talk leave nothing undecided" {
  day = talks("a b", 9, 14, [:different, :before])
  report = interview(day, either_side_of(12, day)).report

  expect texts(report.gaps).sorted() == ["a=12", "a=13", "a=14", "b=10", "b=11", "b=9"]
  expect texts(report.eliminated) == ["b before a"]
  expect texts(report.indistinguishable) == ["a different from b", "a before b"]
  expect report.undecided.is_empty()
}

test "the caller may allow fewer gaps" {
  day = talks("a b", 9, 14, [:different, :before])
  report = interview(day, either_side_of(12, day), Options { gap_limit: 1 }).report

  for talk in day.variables {
    expect report.gaps.count(gap => gap.get(talk) is not none) <= 1
  }

  expect Set.of(texts(report.undecided)).has_all(Set.of(["a before b", "a different from b"]))
}

test "by default, five gaps close a talk" {
  day = talks("a b", 0, 99, [:different])
  expect interview(day, [:single(day.variables[0], :at_least(100))]).report.gaps.size == 5
}

test "a candidate that no question could settle isn't blamed on the limit on gaps" {
  var day = talks("a b", 0, 19, [:different, :before])
  [a, b] = copy day.variables else panic("there are two")
  day.add(:pair(a, :different, day.add_variable("party", [19])))
  rules: List<Constraint> = [:single(a, :at_most(18)), :pair(a, :before, b)]
  report = interview(day, rules, Options { gap_limit: 1 }).report

  expect texts(report.gaps) == ["a=19"] and texts(report.confirmed) == ["a before b"]
  expect texts(report.indistinguishable) == ["a different from b", "a different from party"]
}

fn are_not_all_equal(values: [Int]) -> Bool { Set.of(values).size > 1 }

test "a guess that a limit kept from its double checks doesn't settle a wider candidate" {
  (closed_hour, shared_hour) = (each(1..=6), each(1..=6))
  if closed_hour == shared_hour { return }
  var day = talks("a b c", 1, 6, [])
  [a, b, _] = copy day.variables else panic("there are three")
  day.add(:pair(a, :different, b))
  day.add(:custom(Custom { name: "spread", variables: day.variables, holds: are_not_all_equal }))

  // Neither candidate is a rule, since all three talks may share one hour.
  rules: List<Constraint> = [:single(a, :other_than(closed_hour)), :pair(a, :different, b)]
  options = Options { refusals_to_confirm: Int.max_value(), gap_limit: 1 }
  report = acquire.learn(day, options: options, ask: question => {
    if question.get(a) == shared_hour { return :accept }
    judge(rules, question)
  })

  expect report.confirmed.is_empty() and report.indistinguishable.is_empty()
}

// Each variable takes 1 to 8, and each candidate is a limit on the total of them all.
fn budgets(variable_count: Size, totals: [Int]) -> Pool {
  var pool = Pool.new()
  variables =
    List.filled_by(variable_count, n => pool.add_variable("v{n}", [1, 2, 3, 4, 5, 6, 7, 8]))
  for most in totals {
    pool.add(:custom(Custom { name: "at most {most}", variables, holds: totals_at_most(_, most) }))
  }

  pool
}

test "a wide candidate that a rule implies is left undecided, after the same questions each time" {
  rule_at = each(0, 1)
  pool = budgets(12, if rule_at == 0 { [48, 60] } else { [60, 48] })
  (rule, weaker) = (pool.candidates[rule_at], pool.candidates[1 - rule_at])
  Interview { report, questions } = interview(pool, [rule])

  expect report.confirmed == [rule] and report.undecided == [weaker] and report.gaps.is_empty()
  expect interview(pool, [rule]).questions == questions
}

test "a narrow candidate that a rule implies is indistinguishable" {
  pool = budgets(4, [16, 20])
  [rule, weaker] = pool.candidates else panic("there are two")
  report = interview(pool, [rule]).report
  expect report.confirmed == [rule] and report.indistinguishable == [weaker]
}

test "a wide rule that's hard to break doesn't stall the interview" {
  pool = budgets(40, [300])
  report = interview(pool, pool.candidates).report
  expect report.confirmed + report.undecided == pool.candidates and report.gaps.is_empty()
}

test "two talks by the minute are searched in full" {
  day = talks("a b", 0, 1439, three_relations)
  report = interview(day, [:pair(day.variables[0], :before, day.variables[1])]).report

  expect texts(report.confirmed) == ["a before b"]
  expect texts(report.indistinguishable) == ["a different from b"] and report.undecided.is_empty()
}

test "the questions still end if every search gives up at once" {
  day = talks("a b", 0, 1439, three_relations)
  rules: List<Constraint> = [:pair(day.variables[0], :before, day.variables[1])]
  report = interview(day, rules, Options { search_limit: 1 }).report
  expect texts(report.undecided).has("a different from b")
}

test "an accepted example eliminates a candidate whose search gave up" {
  var pool = budgets(6, [47])
  expect interview(pool, [], Options { search_limit: 1 }).report.undecided == pool.candidates

  for variable in copy pool.variables { pool.add(:single(variable, :at_most(7))) }
  expect interview(pool, [], Options { search_limit: 8 }).report.eliminated == pool.candidates
}

// This would run out of time if it were.
test "a search that gave up isn't repeated at every question" {
  var pool = budgets(40, [320])
  chain = List.filled_by(100, n => pool.add_variable("talk {n}", [1, 2, 3, 4, 5, 6, 7, 8]))
  rules = List.filled_by(99, n => Constraint.pair(chain[n], :before, chain[n + 1]))
  for rule in rules { pool.add(rule) }
  Interview { report, questions } = interview(pool, rules)

  expect questions.size > 500
  expect report.confirmed == rules and report.undecided == [pool.candidates[0]]
}

fn refusal_count(options: Options) -> Int {
  day = a_before_b()
  rule = day.candidates[0]
  Interview { report, questions } = interview(day, [rule], options)

  expect report.confirmed == [rule]
  questions.count(question => rule.is_broken_by(question))
}

test "a rule is confirmed after five refusals, or three if the caller asks" {
  expect refusal_count(Options {}) == 5
  expect refusal_count(Options { refusals_to_confirm: 3 }) == 3
}

test "among eight talks, a missing 'at least 3 apart' isn't taken for 'before'" {
  day = talks("a b c d e f g h", 9, 16, three_relations)
  (first, second) = (each(0..8), each(0..8))
  if first >= second { return }

  rule = Constraint.pair(day.variables[first], :apart(3), day.variables[second])
  expect not interview(day, [rule]).report.confirmed.any(listed => listed is :pair(_, :before, _))
}

fn share_at_most(hours: [Int], most: Int) -> Bool {
  hours.all(hour => hours.count(other => other == hour) <= most)
}

// Adds the candidate that no hour has more than `most` of the talks.
fn add_rooms(edit day: Pool, most: Int) -> Constraint {
  rooms = Constraint.custom(Custom {
    name: "rooms",
    variables: day.variables,
    holds: share_at_most(_, most),
  })

  day.add(rooms)
  rooms
}

fn hours_in(example: Example) -> List<Int> { example.entries().map(((_, hour)) => hour) }

// This expert doesn't wait to see every talk.
fn count_rooms(question: Example, most: Int) -> Answer {
  if share_at_most(hours_in(question), most) { :accept } else { :refuse }
}

test "an expert who refuses parts of a wide candidate isn't led through them all" {
  (declared, most, question_limit) = each(
    (talks("a b c d e f g h i j k l", 0, 3, three_relations), 3, 500),
    (talks("a b c d e f g h", 0, 3, []), 2, 300),
  )
  var day = copy declared
  rooms = add_rooms(edit day, most)

  var question_count = 0
  report = acquire.learn(day, question => {
    question_count += 1
    expect question_count <= question_limit
    count_rooms(question, most)
  })

  expect report.eliminated == declared.candidates and report.undecided == [rooms]
  expect not report.gaps.is_empty()
  for gap in report.gaps {
    expect gap.entries().size == most + 1 and Set.of(hours_in(gap)).size == 1
  }
}

test "an expert who waits to see every talk has a wide candidate confirmed, in spite of a gap" {
  var day = talks("a b c d e f g h i j k l", 0, 3, three_relations)
  var rules: List<Constraint> = [add_rooms(edit day, 3)], answers = List<Answered>()
  has_gap = each(false, true)
  if has_gap {
    rules.push(:single(day.variables[0], :other_than(0)))
    answers.push(Answered { values: [("a", 0)], answer: :refuse })
  }

  report = acquire.learn_from(day, Knowledge { answers }, question => judge(rules, question))

  expect report.history.size <= 300 and report.confirmed == rules[..1]
  expect texts(report.gaps) == if has_gap { ["a=0"] } else { [] }
}

test "whatever parts of a wide candidate are refused, the limit on gaps stops it unsettled" (
  seed: Int,
) {
  set_time_limit(120s)
  var rng = random.new(seed), pool = Pool.new()
  (width, hours) = (Size(rng.between(3, 8)), List.filled_by(rng.between(2, 4), hour => hour))
  variables = List.filled_by(width, n => pool.add_variable("v{n}", hours))
  holds = each(share_at_most(_, rng.between(1, 3)), totals_at_most(_, rng.below(width)))
  pool.add(:custom(Custom { name: "wide", variables, holds }))
  (options, resume_chance) = (Options { gap_limit: rng.between(1, 8) }, each(0.0, 1.0))

  var learner = Learner.new(pool, options)
  while learner.question is some(question) {
    learner.answer(if holds(hours_in(question)) { :accept } else { :refuse })
    if rng.chance(resume_chance) {
      learner = Learner.new_from(pool, Knowledge { answers: learner.report().history }, options)
    }
  }

  // The limit applies to each variable alone, and to all the wider gaps together.
  report = learner.report()
  expect report.gaps.count(gap => gap.entries().size > 1) <= options.gap_limit + 1
  expect report.eliminated.is_empty()
  expect report.undecided.is_empty() or report.gaps.size >= options.gap_limit

  // It's only settled if that was refused in whole, or no way to break it is left.
  refusals = report.history.filter(each => each.answer == :refuse).map(each => each.values)
  whole_count = refusals.count(values => values.size == width)
  expect report.confirmed.is_empty() or whole_count > 0
  if report.indistinguishable.is_empty() and (report.confirmed.is_empty() or whole_count >= 5) {
    return
  }

  for n in 0..hours.size.pow(width) {
    values = List.filled_by(width, at => n / hours.size.pow(at) % hours.size)
    named = variables.map(variable => (variable.name, values[variable.position]))
    expect holds(values) or refusals.any(part => part.all(value => named.has(value)))
  }
}

test "a wide candidate isn't stopped by gaps on single variables, or all on the same ones" {
  var day = talks("a b c d", 0, 7, [])
  [a, b, c, _] = copy day.variables else panic("there are four")
  rooms = add_rooms(edit day, 1)
  (shown, is_stopped): (List<List<Variable>>, Bool) =
    each(([[a], [b]], false), ([[a, b], [a, b]], false), ([[a, b], [b, c]], true))
  answers = List.filled_by(2, hour => Answered {
    values: shown[hour].map(talk => (talk.name, hour)),
    answer: :refuse,
  }) + [Answered { values: [("a", 4), ("b", 5), ("c", 6)], answer: :accept }]

  options = Options { gap_limit: 2 }
  report =
    acquire.learn_from(day, Knowledge { answers }, question => judge([rooms], question), options)

  expect report.gaps.size == 2
    and [rooms] == if is_stopped { report.undecided } else { report.confirmed }
}

// There are five talks, and the only candidate is that all but the last are different.
fn four_of_five_differ() -> Pool {
  var day = talks("a b c d e", 0, 7, [])
  variables = copy day.variables[..4]
  day.add(:custom(Custom { name: "different", variables, holds: are_all_different }))
  day
}

// These leave two gaps, one on a and b, and one on b and the other talk.
fn clashes_with(other: Str) -> Knowledge {
  Knowledge {
    answers: ["a=0, b=1", "b=0, {other}=1"].map(accepted)
      + ["a=0, b=0", "b=1, {other}=1"].map(refused),
  }
}

test "a draft may show all of a stopped candidate's variables, and eliminate it" {
  day = four_of_five_differ()
  var learner = Learner.new_from(day, clashes_with("c"), Options { gap_limit: 2 })
  expect learner.question is none and learner.report().undecided == day.candidates
  expect texts(learner.report().gaps) == ["a=0, b=0", "b=1, c=1"]

  learner.offer(parse("a=2, b=2, c=3, d=4"))
  expect asking(learner) == "a=2, b=2, c=3, d=4"

  learner.answer(:accept)
  expect learner.question is none and learner.report().eliminated == day.candidates
}

test "a gap that reaches outside a candidate doesn't help to stop it" {
  day = four_of_five_differ()
  gaps: List<Text> = ["a=0, b=0", "b=1, e=1"]
  options = Options { gap_limit: 2 }
  report = acquire.learn_from(day, clashes_with("e"), options: options, ask: question => {
    shown = question.entries().map(((talk, hour)) => (talk.name, hour))
    if gaps.any(gap => parse(gap).all(value => shown.has(value))) { return :refuse }
    judge(day.candidates, question)
  })

  expect report.confirmed == day.candidates and texts(report.gaps) == gaps
}
