// Checks the history, and interviews that start from what's already known.
import acquire {
  Answer, Answered, Constraint, Custom, Example, Knowledge, Learner, Options, Pool, Relation,
  Report,
}

// The candidates' order decides the exact numbers of questions.
fn talks(names: Str, first: Int, last: Int, relations: [Relation]) -> Pool {
  var pool = Pool.new()
  values = List.filled_by(last - first + 1, n => first + n)
  variables = names.words().map(name => pool.add_variable(name, values))
  for at, one in variables {
    for other in variables[at + 1..] { pool.add_pairs([one, other], relations) }
  }

  pool
}

fn the_day() -> Pool {
  talks("1 2 3 4 5 6 7 8", 9, 16, [:different, :before, :adjacent])
}

fn four_rules(day: Pool) -> List<Constraint> {
  talk = day.variables
  [
    :pair(talk[0], :before, talk[1]),
    :pair(talk[0], :before, talk[2]),
    :pair(talk[3], :adjacent, talk[4]),
    :pair(talk[6], :before, talk[7]),
  ]
}

fn one_room(day: Pool) -> List<Constraint> {
  day.candidates.filter(rule => rule is :pair(_, :different, _))
}

fn judge(rules: [Constraint], question: Example) -> Answer {
  if rules.any(rule => rule.is_broken_by(question)) { :refuse } else { :accept }
}

fn texts<T: Shown>(items: [T]) -> List<Text> { items.map(item => "{item}") }

data Interview { report: Report, questions: List<Example> }

fn interview(
  pool: Pool,
  given: Knowledge,
  rules: [Constraint],
  options: Options = Options {},
) -> Interview {
  var questions = List<Example>()
  report = acquire.learn_from(pool, given, options: options, ask: question => {
    questions.push(question)
    judge(rules, question)
  })

  Interview { report, questions }
}

test "every report has the answers so far, as names and values" {
  day = the_day()
  var session = Learner.new(day), heard = List<Answered>()
  expect session.report().history.is_empty()
  while session.question is some(question) {
    answer = judge(four_rules(day), question)
    values = day.variables.filter_map(talk => (talk.name, try question.get(talk)))
    heard.push(Answered { values, answer })
    session.answer(answer)
    expect session.report().history == heard
  }

  expect heard.size == 66
}

test "with nothing known, a day in one room takes 261 questions" {
  day = the_day()
  rules = four_rules(day) + one_room(day)
  expect acquire.learn(day, question => judge(rules, question)).history.size == 261
}

test "known rules are confirmed from the start, even one that isn't a candidate" {
  var day = talks("keynote panel", 9, 12, [])
  lunch = day.add_variable("lunch", [11, 12, 13])
  day.add_pairs(day.variables, [:different, :before, :adjacent])
  day.add(:single(lunch, :at_least(12)))
  rules: List<Constraint> = [
    :pair(day.variables[0], :before, day.variables[1]),
    :single(lunch, :at_most(12)),
  ]

  at_first = Learner.new_from(day, Knowledge { rules }).report()
  expect at_first.confirmed == rules and at_first.model == rules

  Interview { report, questions } = interview(day, Knowledge { rules }, rules)
  expect questions.all(question => judge(rules, question) == :accept)
  expect report.confirmed == rules and report.model == rules
  expect texts(report.indistinguishable) == ["keynote different from panel"]
  expect report.eliminated.size == 11
}

test "knowing that there's one room spares most of the questions, and a repeated rule counts once" {
  day = the_day()
  known = one_room(day) + [Constraint.pair(day.variables[5], :different, day.variables[2])]
  Interview { report, questions } =
    interview(day, Knowledge { rules: known }, four_rules(day) + known)

  expect questions.size <= 100 and questions.all(question => judge(known, question) == :accept)
  expect report.confirmed.size == 32 and report.eliminated.size == 80
  expect report.indistinguishable.is_empty() and report.undecided.is_empty()
}

fn totals_at_most(values: [Int], most: Int) -> Bool { values.sum() <= most }

fn failure(pool: Pool, given: Knowledge) -> Text? {
  _ = acquire.learn_from(pool, given, _ => panic("it shouldn't ask")) catch why { return "{why}" }
  none
}

test "a known rule needs variables, all from its own pool" {
  day = talks("a b", 0, 7, [:before])
  empty = Constraint.custom(Custom { name: "budget", variables: [], holds: totals_at_most(_, 1) })
  expect Learner.new_from(day, Knowledge { rules: [empty] }) fails :bad_rule(
    _,
    :no_variables("budget()"),
  )

  foreign = Constraint.pair(day.variables[0], :before, talks("a c", 0, 7, []).variables[1])
  expect failure(day, Knowledge { rules: [foreign] })
    == `the known rule "a before c" can't be used: the variable c belongs to another pool`
}

// These take an example as it prints, such as "a=1, b=2".
fn accepted(example: Str) -> Answered { Answered { values: parse(example), answer: :accept } }
fn refused(example: Str) -> Answered { Answered { values: parse(example), answer: :refuse } }

fn parse(example: Str) -> List<(Text, Int)> {
  example.words().map(word => {
    (name, value) = word.trim_suffix(",").cut('=')
    (copy name, value?.to_int() else panic("each name has a value"))
  })
}

fn a_before_b(last_hour: Int = 7) -> Pool {
  var day = talks("a b", 0, last_hour, [])
  day.add(:pair(day.variables[0], :before, day.variables[1]))
  day
}

test "an earlier answer has to show some of the variables, once each, with their own values" {
  (example, message) = each(
    ("c=1", "answer 2 shows c, which isn't one of the variables"),
    ("a=8", "answer 2 shows a=8, but a wasn't declared with that value"),
    ("a=1, a=2", "answer 2 shows a twice"),
    ("a=1, b=2, a=1", "answer 2 shows a twice"),
    ("", "answer 2 shows no variable"),
  )
  answers: List<Answered> = [accepted("b=7"), each(accepted(example), refused(example))]
  expect failure(a_before_b(), Knowledge { answers }) == message
}

test "an accepted example can't break a known rule" {
  day = a_before_b()
  expect failure(day, Knowledge { rules: day.candidates, answers: [accepted("a=3, b=1")] })
    == `answer 1 accepts an example that breaks the known rule "a before b"`
}

test "an accepted example can't contain a refused one, or equal it" {
  day = a_before_b()
  expect failure(day, Knowledge {
    answers: [refused("a=1"), accepted("b=5"), accepted("a=1, b=2")],
  }) == "answer 1 refuses an example, but answer 3 accepts one that contains it"

  expect Learner.new_from(day, Knowledge {
    answers: [accepted("a=1, b=2"), refused("b=2, a=1")],
  }) fails :contradiction(2, 1)
}
