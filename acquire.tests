import ./tests/days { Interview, interview, judge, talks, texts, three_relations, totals_at_most }

test "each candidate ends up confirmed, eliminated or indistinguishable" {
  day = talks("a b c", 1, 4, three_relations)
  [a, b, c] = day.variables else panic("there are three")
  found = learn(day, question => judge([:pair(b, :before, a), :pair(b, :adjacent, c)], question))

  expect texts(found.confirmed) == ["b before a", "b adjacent to c"]
  expect texts(found.indistinguishable) == ["a different from b", "b different from c"]
  expect found.eliminated.size == 8 and found.undecided.is_empty() and found.gaps.is_empty()
  expect found.alternatives.is_empty() and found.model == found.confirmed
}

test "a candidate that only follows from a chain of rules is told apart by a partial example" {
  day = talks("a b c", 1, 3, [:before])
  [a, b, c] = day.variables else panic("there are three")
  found = learn(day, question => judge([:pair(a, :before, b), :pair(b, :before, c)], question))
  expect texts(found.confirmed) == ["a before b", "b before c"]
  expect found.eliminated.has(:pair(a, :before, c))
}

test "rules that can stand in for each other are reported as alternatives" {
  day = talks("a b", 1, 3, [:different, :not_after, :before])
  [a, b] = day.variables else panic("there are two")
  found = learn(day, question => judge([:pair(a, :before, b)], question))

  // The expert might as well have had the first two in mind as the third.
  expect found.confirmed.is_empty()
  expect texts(found.indistinguishable) == ["a different from b", "a not after b", "a before b"]
  expect found.alternatives.map(group => texts(group).join(" or ")).sorted()
    == ["a different from b or a before b", "a not after b or a before b"]
  expect texts(found.model) == ["a before b"]
}

test "rules that no full schedule can meet are still learned" {
  day = talks("a b c", 1, 2, [:different])
  expect learn(day, question => judge(day.candidates, question)).confirmed == day.candidates
}

test "a candidate that can't be broken is indistinguishable, and needs no question" {
  day = talks("a b", 1, 2, [:within(5)])
  learner = Learner.new(day)
  expect learner.question is none and learner.report().indistinguishable == day.candidates
}

test "an empty pool has nothing to ask" { expect Learner.new(Pool.new()).question is none }

test "a rule about one variable is reported as a gap, and isn't blamed on a pair" {
  day = talks("a b", 1, 2, [:before])
  [a, b] = day.variables else panic("there are two")
  found =
    learn(day, question => judge([:single(a, :other_than(1)), :pair(b, :before, a)], question))
  expect texts(found.gaps) == ["a=1"] and texts(found.confirmed) == ["b before a"]
}

test "a missing rule isn't mistaken for a candidate that it overlaps" {
  day = talks("a b", 1, 3, [:different])

  // The expert only objects to the two talks sharing one particular hour.
  clash = Learner.new(day).question else panic("the candidate can be broken")
  found = learn(day, question => if question == clash { :refuse } else { :accept })
  expect found.eliminated == day.candidates and found.gaps == [clash]

  hasty = Options { refusals_to_confirm: 1 }
  misled = learn(day, question => if question == clash { :refuse } else { :accept }, hasty)
  expect misled.confirmed == day.candidates and misled.gaps.is_empty()
}

// Learns from an expert who wants one of twenty talks after d, and at least 3 hours from another.
// The pool lacks the second rule.
fn learn_without_apart(first: Size, second: Size, options: Options) -> Report {
  day = talks("a b c d e f g h i j k l m n o p q r s t", 1, 8, [:different, :before])
  rules: List<Constraint> = [
    :pair(day.variables[3], :before, day.variables[second]),
    :pair(day.variables[first], :apart(3), day.variables[second]),
  ]
  learn(day, question => judge(rules, question), options)
}

test "among twenty talks, a missing 'at least 3 apart' is traced to its two" {
  (first, second) = (each(0, 7), each(8, 19))
  found = learn_without_apart(first, second, Options { refusals_to_confirm: Int.max_value() })

  // "Different" explains the refusals of equal hours, which leaves those that are 1 or 2 apart.
  (x, y) = (Char(u8(97 + first)), Char(u8(97 + second)))
  expect Set.of(texts(found.confirmed)) == Set.of(["d before {y}", "{x} different from {y}"])
  expect not found.gaps.is_empty()
  for gap in found.gaps {
    expect gap.entries() is [(a, a_hour), (b, b_hour)]
      and (a.position, b.position) == (first, second)
      and 1 <= (a_hour - b_hour).abs() <= 2
  }
}

test "by default, a missing rule can only be mistaken for a candidate on its own variables" {
  (first, second) = (each(0, 7), each(8, 19))
  found = learn_without_apart(first, second, Options {})

  known = "d before {Char(u8(97 + second))}"
  expect texts(found.confirmed).has(known)
  for rule in found.confirmed.filter(rule => "{rule}" != known) {
    expect rule.variables().map(variable => variable.position).sorted() == [first, second]
  }

  for gap in found.gaps {
    expect gap.entries().map(((variable, _)) => variable.position) == [first, second]
  }
}

// There are six ways to break the one rule.
fn refusals_until_confirmed(options: Options) -> Int {
  day = talks("a b", 1, 6, [:different])
  Interview { report: found, questions } = interview(day, day.candidates, options)
  expect found.confirmed == day.candidates
  questions.count(question => judge(day.candidates, question) == :refuse)
}

test "confirming takes just as many refusals as were asked for, or all that there are" {
  wanted = each(1, 2, 3, 5, 6, 7, Int.max_value())
  expect refusals_until_confirmed(Options { refusals_to_confirm: wanted }) == min(wanted, 6)
}

test "by default, confirming takes five refusals" {
  expect refusals_until_confirmed(Options {}) == 5
}

test "a rule about twelve variables is learned" {
  var hours = talks("a b c d e f g h i j k l", 0, 7, [])
  hours.add(:custom(Custom {
    name: "budget",
    variables: hours.variables,
    holds: totals_at_most(_, 48),
  }))

  expect learn(hours, question => judge(hours.candidates, question)).confirmed == hours.candidates
}

test "a talk with a fixed start isn't asked about at every other minute of the day" {
  var day = talks("a b", 0, 1439, [:different])
  [a, b] = copy day.variables else panic("there are two")
  for limit in [Limit.exactly(720), :at_least(720), :at_most(720)] { day.add(:single(a, limit)) }

  Interview { report: found, questions } =
    interview(day, [:single(a, :exactly(720)), :pair(a, :different, b)])
  expect texts(found.model) == ["a different from b", "a exactly 720"]
  expect questions.size <= 30
}

test "with no limit on double checks, a guess about one talk doesn't confirm a rule about two" {
  (usual, other) = (each(1..=6), each(1..=6))
  var day = talks("a b", 1, 6, [:different])
  [a, b] = copy day.variables else panic("there are two")
  for limit in [Limit.exactly(usual), :at_least(usual), :at_most(usual)] {
    day.add(:single(a, limit))
  }

  // The expert allows one more hour for a than the pool can say, and lets b share that one.
  found = learn(day, options: Options { refusals_to_confirm: Int.max_value() }, ask: question => {
    if question.get(a) == other { return :accept }
    judge([:single(a, :exactly(usual)), :pair(a, :different, b)], question)
  })

  expect found.eliminated.has(:pair(a, :different, b))
}

test "an interview that stops early reports what's still undecided" {
  day = talks("a b", 1, 2, [:different])
  var learner = Learner.new(day)
  learner.answer(:refuse)
  expect learner.report().undecided == day.candidates and learner.report().gaps.is_empty()

  // The next question shows one variable, and no candidate explains refusing it.
  part = learner.question else panic("the refusal is narrowed")
  learner.answer(:refuse)
  expect learner.report().gaps == [part]
}

test "the same answers lead to the same question and the same report" (answers: List<Answer>) {
  day = talks("a b c", 1, 3, [:different, :before])
  var first = Learner.new(day), second = Learner.new(day)
  for answer in answers {
    if first.question is not none { first.answer(answer) }
  }

  for answer in answers {
    if second.question is not none { second.answer(answer) }
  }

  expect second.question == first.question and second.report() == first.report()
}

test "an example doesn't show another pool's variable" {
  var lunches = Pool.new(), day = Pool.new()
  lunch = lunches.add_variable("lunch", [12])
  day.add(:single(day.add_variable("keynote", [9, 10]), :at_least(10)))

  question = Learner.new(day).question else panic("the candidate can be broken")
  expect "{question}" == "keynote=9" and question.get(lunch) is none
  expect not Constraint.single(lunch, :at_least(12)).is_broken_by(question)
}

data WentHome {}

test "a failure to get an answer reaches the caller" {
  expect learn(talks("a b", 1, 2, [:before]), _ => fail WentHome {}) fails WentHome {}
}
