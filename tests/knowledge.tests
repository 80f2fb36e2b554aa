// Checks the history, and interviews that start from what's already known.
import acquire { Answered, Constraint, Custom, Knowledge, Learner, Options, Pool, Relation, Report }
import random
import ./days {
  Interview, a_before_b, accepted, asking, four_rules, interview, judge, one_room, parse, refused,
  talks, talks_in_dictionary_order, texts, the_day, three_relations, totals_at_most,
}

test "every report has the answers so far, as names and values" {
  day = the_day()
  var learner = Learner.new(day), heard = List<Answered>()
  expect learner.report().history.is_empty()
  while learner.question is some(question) {
    answer = judge(four_rules(day), question)
    values = day.variables.filter_map(talk => (talk.name, try question.get(talk)))
    heard.push(Answered { values, answer })
    learner.answer(answer)
    expect learner.report().history == heard
  }

  expect heard.size == 66
}

test "with nothing known, a day in one room takes 261 questions" {
  day = the_day()
  rules = four_rules(day) + one_room(day)
  expect acquire.learn(day, question => judge(rules, question)).history.size == 261
}

test "known rules are confirmed from the start, even one that isn't a candidate" {
  var day = talks("keynote panel", 9, 12, [])
  lunch = day.add_variable("lunch", [11, 12, 13])
  day.add_pairs(day.variables, three_relations)
  day.add(:single(lunch, :at_least(12)))
  rules: List<Constraint> = [
    :pair(day.variables[0], :before, day.variables[1]),
    :single(lunch, :at_most(12)),
  ]

  at_first = Learner.new_from(day, Knowledge { rules }).report()
  expect at_first.confirmed == rules and at_first.model == rules

  Interview { report, questions } = interview(day, rules, given: Knowledge { rules })
  expect questions.all(question => judge(rules, question) == :accept)
  expect report.confirmed == rules and report.model == rules
  expect texts(report.indistinguishable) == ["keynote different from panel"]
  expect report.eliminated.size == 11
}

test "knowing that there's one room spares most of the questions, and a repeated rule counts once" {
  day = the_day()
  known = one_room(day) + [Constraint.pair(day.variables[5], :different, day.variables[2])]
  Interview { report, questions } =
    interview(day, four_rules(day) + known, given: Knowledge { rules: known })

  expect questions.size <= 100 and questions.all(question => judge(known, question) == :accept)
  expect report.confirmed.size == 32 and report.eliminated.size == 80
  expect report.indistinguishable.is_empty() and report.undecided.is_empty()
}

fn failure(pool: Pool, given: Knowledge) -> Text? {
  _ = acquire.learn_from(pool, given, _ => panic("it shouldn't ask")) catch why { return "{why}" }
  none
}

test "a known rule needs variables, all from its own pool" {
  day = talks("a b", 0, 7, [:before])
  empty = Constraint.custom(Custom { name: "budget", variables: [], holds: totals_at_most(_, 1) })
  expect Learner.new_from(day, Knowledge { rules: [empty] }) fails :bad_rule(
    _,
    :no_variables("budget()"),
  )

  foreign = Constraint.pair(day.variables[0], :before, talks("a c", 0, 7, []).variables[1])
  expect failure(day, Knowledge { rules: [foreign] })
    == `the known rule "a before c" can't be used: the variable c belongs to another pool`
}

test "an earlier answer has to show some of the variables, once each, with their own values" {
  (example, message) = each(
    ("c=1", "answer 2 shows c, which isn't one of the variables"),
    ("a=8", "answer 2 shows a=8, but a wasn't declared with that value"),
    ("a=1, a=2", "answer 2 shows a twice"),
    ("a=1, b=2, a=1", "answer 2 shows a twice"),
    ("", "answer 2 shows no variable"),
  )
  answers: List<Answered> = [accepted("b=7"), each(accepted(example), refused(example))]
  expect failure(a_before_b(), Knowledge { answers }) == message
}

test "an accepted example can't break a known rule" {
  day = a_before_b()
  expect failure(day, Knowledge { rules: day.candidates, answers: [accepted("a=3, b=1")] })
    == `answer 1 accepts an example that breaks the known rule "a before b"`
}

test "a known rule is reported as the pool has it, and quoted in a failure as it was given" {
  day = talks("a b", 0, 7, three_relations)
  rules: List<Constraint> = [:pair(day.variables[1], :different, day.variables[0])]
  report = Learner.new_from(day, Knowledge { rules }).report()
  expect texts(report.confirmed) == ["a different from b"] and report.undecided.size == 3

  expect failure(day, Knowledge { rules, answers: [accepted("a=1, b=1")] })
    == `answer 1 accepts an example that breaks the known rule "b different from a"`
}

test "known rules that no schedule can meet leave no question, but a draft can still be asked" {
  day = talks("a b", 0, 7, three_relations)
  [a, b] = day.variables else panic("there are two")
  rules: List<Constraint> = [:pair(a, :before, b), :pair(b, :before, a)]
  var learner = Learner.new_from(day, Knowledge { rules })
  report = learner.report()
  expect learner.question is none and report.confirmed == rules and report.model == rules
  expect texts(report.indistinguishable) == ["a different from b", "a adjacent to b"]

  learner.offer(parse("a=3"))
  expect asking(learner) == "a=3"
}

test "an accepted example can't contain a refused one, or equal it" {
  day = a_before_b()
  expect failure(day, Knowledge {
    answers: [refused("a=1"), accepted("b=5"), accepted("a=1, b=2")],
  }) == "answer 1 refuses an example, but answer 3 accepts one that contains it"

  expect Learner.new_from(day, Knowledge {
    answers: [accepted("a=1, b=2"), refused("b=2, a=1")],
  }) fails :contradiction(2, 1)
}

test "a refusal that a known rule explains needs no question" {
  day = a_before_b()
  given = Knowledge { rules: day.candidates, answers: [refused("a=3, b=1")] }
  Interview { report, questions } = interview(day, day.candidates, given: given)
  expect questions.is_empty() and report.gaps.is_empty()
}

test "earlier answers count as double checks, and a repeated one counts once" {
  (fifth, refusal_count) = each(("a=5, b=4", 0), ("b=0, a=1", 1))
  day = a_before_b()
  answers = List.filled_by(4, b => refused("a={b + 1}, b={b}"))
    + [refused(fifth)]
    + List.filled_by(6, a => accepted("a={a}, b={a + 1}"))
    + [accepted("b=0")]
  Interview { report, questions } = interview(day, day.candidates, given: Knowledge { answers })

  expect report.confirmed == day.candidates
  expect questions.count(question => judge(day.candidates, question) == :refuse) == refusal_count
  expect questions.is_empty() == (refusal_count == 0)
  expect report.history[..answers.size] == answers
}

test "a history carries over to a pool with the missing rules, and its variables in another order" {
  day = talks("a b", 9, 14, [:different, :before])
  [a, b] = day.variables else panic("there are two")
  first = interview(
    day,
    [:single(a, :at_most(11)), :single(b, :at_least(12))],
    given: Knowledge {},
  ).report
  expect first.gaps.size == 6

  var larger = talks("b a", 9, 14, [:different, :before])
  rules: List<Constraint> = [
    :single(larger.variables[1], :at_most(11)),
    :single(larger.variables[0], :at_least(12)),
  ]
  for rule in rules { larger.add(rule) }
  Interview { report, questions } =
    interview(larger, rules, given: Knowledge { answers: first.history })
  expect questions.is_empty() and report.confirmed == rules and report.gaps.is_empty()
  expect report.history == first.history
}

test "a slip at any place is withdrawn by leaving it out" {
  slip_at = each(0..66)
  day = the_day()
  rules = four_rules(day)
  var at = -1
  var answers = acquire.learn(day, question => {
    at += 1
    if (judge(rules, question) == :accept) != (at == slip_at) { :accept } else { :refuse }
  }).history

  _ = answers.remove(slip_at)

  report = interview(day, rules, given: Knowledge { answers }).report
  expect report.confirmed == rules and report.gaps.is_empty()
}

test "an earlier refusal shows up a missing rule that no question would" {
  day = the_day()
  rules = four_rules(day) + [Constraint.single(day.variables[5], :other_than(13))]
  expect interview(day, rules, given: Knowledge {}).report.gaps.is_empty()

  bad_day = refused("1=9, 2=10, 3=11, 4=14, 5=15, 6=13, 7=12, 8=16")
  report = interview(day, rules, given: Knowledge { answers: [bad_day] }).report
  expect report.confirmed == four_rules(day) and texts(report.gaps) == ["6=13"]
}

test "five hundred bad schedules don't flood the expert" (seed: Int) {
  day = the_day()
  var rng = random.new(seed), answers = List<Answered>()
  while answers.size < 500 {
    hour = List.filled_by(8, _ => rng.between(9, 16))
    if hour[0] < min(hour[1], hour[2]) and (hour[3] - hour[4]).abs() == 1 and hour[6] < hour[7] {
      continue
    }

    answers.push(Answered {
      values: day.variables.map(talk => (talk.name, hour[talk.position])),
      answer: :refuse,
    })
  }

  Interview { report, questions } = interview(day, four_rules(day), given: Knowledge { answers })
  expect questions.size <= 150
  expect report.confirmed == four_rules(day) and report.gaps.is_empty()
}

test "earlier refusals with new values for a closed talk aren't narrowed, and aren't lost" {
  day = talks("a b", 0, 1439, three_relations)
  [a, b] = day.variables else panic("there are two")
  var answers = List.filled_by(300, n => refused("a={720 + n}, b=1439"))
  are_explained = each(true, false)
  if not are_explained { answers.push(accepted("a=0, b=1439")) }

  var learner = Learner.new_from(day, Knowledge { answers })
  loop {
    report = learner.report()
    expect report.confirmed.is_empty() and report.history.size <= 300 + 60

    // These are the two candidates that each of the refusals breaks.
    gaps = Set.of(texts(report.gaps))
    if report.eliminated.has(:pair(b, :before, a))
        and report.eliminated.has(:pair(a, :adjacent, b)) {
      for minute in 720..1020 {
        expect gaps.has("a={minute}") or gaps.has("a={minute}, b=1439")
      }
    }

    question = learner.question else break
    learner.answer(judge([:single(a, :at_most(719)), :single(b, :at_least(720))], question))
  }

  expect learner.report().gaps.count(gap => gap.entries().size == 2)
    == if are_explained { 0 } else { 295 }
}

test "a double check doesn't repeat a refusal that was left unnarrowed" {
  day = a_before_b(last_hour: 1)
  answers: List<Answered> = [refused("a=1, b=0"), refused("a=1, b=1"), refused("a=0, b=0")]
  Interview { report, questions } = interview(day, day.candidates, given: Knowledge { answers })
  expect texts(questions) == ["a=0", "b=0"] and report.confirmed == day.candidates
}

test "a refusal that was set aside is narrowed once its group is eliminated" {
  var day = a_before_b()
  c = day.add_variable("c", [0, 1])
  answers: List<Answered> = [refused("a=2, b=0, c=1"), refused("a=1, b=0")]
  report = acquire.learn_from(day, Knowledge { answers }, question => {
    if question.get(c) == 1 or "{question}".starts_with("a=1, b=0") { :refuse } else { :accept }
  })

  expect texts(report.gaps) == ["a=1, b=0", "c=1"]
}

fn expect_nothing_more_to_ask(
  pool: Pool,
  rules: [Constraint],
  first: Report,
  options: Options = Options {},
) {
  Interview { report, questions } =
    interview(pool, rules, options, given: Knowledge { answers: first.history })
  expect questions.is_empty() and report == first
}

test "resuming a finished day asks nothing" {
  day = the_day()
  expect_nothing_more_to_ask(
    day,
    four_rules(day),
    interview(day, four_rules(day), given: Knowledge {}).report,
  )
}

test "resuming twenty talks in one room asks nothing" {
  names = "a b c d e f g h i j k l m n o p q r s t"
  day = talks_in_dictionary_order(names, 0, 19, three_relations)
  first = interview(day, one_room(day), given: Knowledge {}).report
  expect first.history.size == 1602
  expect_nothing_more_to_ask(day, one_room(day), first)
}

test "resuming asks nothing, though one rule's double checks relied on another's confirmation" {
  var day = talks("a b", 0, 4, [:within(1)])
  day.add(:pair(day.variables[0], :not_after, day.variables[1]))

  // "Not after" is refused first and narrowed last. It has only four ways that obey "within 1".
  answers = ["a=1, b=0", "a=0, b=2", "a=0, b=3", "a=0, b=4", "a=1, b=3", "a=1, b=4"].map(refused)
    + ["a=0", "a=1, b=2", "b=3", "b=4"].map(accepted)
  first = interview(day, day.candidates, given: Knowledge { answers }).report
  expect first.confirmed == day.candidates
  expect_nothing_more_to_ask(day, day.candidates, first)
}

test "a search that just fit the limit still does when it starts with the later refusals too" {
  var day = a_before_b(last_hour: 99)
  [a, b] = copy day.variables else panic("there are two")
  for relation in [Relation.not_after, :different] { day.add(:pair(a, relation, b)) }
  (rules, options) = (day.candidates[..1], Options { search_limit: 9500 })
  first = interview(day, rules, options, given: Knowledge {}).report
  expect first.indistinguishable == day.candidates
  expect_nothing_more_to_ask(day, rules, first, options)
}
