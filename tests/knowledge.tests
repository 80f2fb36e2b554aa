// Checks the history, and interviews that start from what's already known.
import acquire { Answer, Answered, Constraint, Example, Learner, Pool, Relation }

// The candidates' order decides the exact numbers of questions.
fn talks(names: Str, first: Int, last: Int, relations: [Relation]) -> Pool {
  var pool = Pool.new()
  values = List.filled_by(last - first + 1, n => first + n)
  variables = names.words().map(name => pool.add_variable(name, values))
  for at, one in variables {
    for other in variables[at + 1..] { pool.add_pairs([one, other], relations) }
  }

  pool
}

fn the_day() -> Pool {
  talks("1 2 3 4 5 6 7 8", 9, 16, [:different, :before, :adjacent])
}

fn four_rules(day: Pool) -> List<Constraint> {
  talk = day.variables
  [
    :pair(talk[0], :before, talk[1]),
    :pair(talk[0], :before, talk[2]),
    :pair(talk[3], :adjacent, talk[4]),
    :pair(talk[6], :before, talk[7]),
  ]
}

fn one_room(day: Pool) -> List<Constraint> {
  day.candidates.filter(rule => rule is :pair(_, :different, _))
}

fn judge(rules: [Constraint], question: Example) -> Answer {
  if rules.any(rule => rule.is_broken_by(question)) { :refuse } else { :accept }
}

test "every report has the answers so far, as names and values" {
  day = the_day()
  var session = Learner.new(day), heard = List<Answered>()
  expect session.report().history.is_empty()
  while session.question is some(question) {
    answer = judge(four_rules(day), question)
    values = day.variables.filter_map(talk => (talk.name, try question.get(talk)))
    heard.push(Answered { values, answer })
    session.answer(answer)
    expect session.report().history == heard
  }

  expect heard.size == 66
}

test "with nothing known, a day in one room takes 261 questions" {
  day = the_day()
  rules = four_rules(day) + one_room(day)
  expect acquire.learn(day, question => judge(rules, question)).history.size == 261
}
