// Checks interviews in which the caller offers drafts.
import acquire { Answer, Constraint, Example, Knowledge, Learner, Options, Pool, Report }
import ./days {
  a_before_b, accepted, asking, four_rules, judge, parse, refused, talks, texts, the_day,
  three_relations,
}

const days_draft = "1=9, 2=10, 3=11, 4=14, 5=15, 6=13, 7=12, 8=16"

fn finish(take learner: Learner, ask: fn(Example) -> Answer) -> Report {
  while learner.question is some(question) { learner.answer(ask(question)) }
  learner.report()
}

fn why_not(edit learner: Learner, draft: Str) -> Text? {
  learner.offer(parse(draft)) catch why { return "{why}" }
  none
}

test "a draft reopens an interview that had ended, and shows up a missing rule" {
  day = the_day()
  var learner = Learner.new(day)
  while learner.question is some(question) { learner.answer(fussy_expert(day, question)) }
  expect learner.report().gaps.is_empty()

  learner.offer(parse(days_draft))
  expect asking(learner) == days_draft and learner.report().indistinguishable.is_empty()
  asked_before = learner.report().history.size

  report = finish(learner, question => fussy_expert(day, question))
  expect report.history[asked_before] == refused(days_draft)
  expect report.confirmed == four_rules(day) and texts(report.gaps) == ["3=11, 6=13"]
  expect report.undecided.is_empty()
}

fn fussy_expert(day: Pool, question: Example) -> Answer {
  talk = day.variables
  if question.get(talk[2]) == 11 and question.get(talk[5]) == 13 { return :refuse }
  judge(four_rules(day), question)
}

test "an accepted draft eliminates what it breaks" {
  day = the_day()
  var learner = Learner.new(day)
  learner.offer(parse(days_draft))
  expect asking(learner) == days_draft

  learner.answer(:accept)
  expect learner.report().history == [accepted(days_draft)]
  expect learner.report().eliminated.size == 49

  report = finish(learner, question => judge(four_rules(day), question))
  expect report.confirmed == four_rules(day)
  expect report.eliminated.size == 104 and report.indistinguishable.size == 4
}

test "drafts come in the order offered, with just the values given" {
  var day = talks("keynote panel", 9, 12, [])
  lunch = day.add_variable("lunch", [11, 12, 13])
  day.add_pairs(day.variables, three_relations)
  day.add(:single(lunch, :at_least(12)))
  rules: List<Constraint> = [:pair(day.variables[0], :before, day.variables[1])]

  var learner = Learner.new(day)
  learner.offer(parse("panel=12, keynote=9"))
  learner.offer(parse("lunch=11"))
  for draft in ["keynote=9, panel=12", "lunch=11"] {
    expect asking(learner) == draft
    learner.answer(:accept)
  }

  expect texts(learner.report().eliminated)
    == ["panel before keynote", "keynote adjacent to panel", "lunch at least 12"]
  report = finish(learner, question => judge(rules, question))
  expect report.confirmed == rules and report.eliminated.size == 11
}

test "a draft waits for narrowing, even of an earlier refusal, and comes straight after" {
  day = talks("a b c", 9, 12, [])
  (first, second) = (refused("a=9, b=10, c=11"), accepted("a=12, b=12, c=12"))
  var learner = Learner.new(day)
  expect learner.question is none
  if each(true, false) {
    learner.offer(first.values)
    learner.answer(:refuse)
  } else {
    learner = Learner.new_from(day, Knowledge { answers: [first] })
  }

  waiting = asking(learner)
  learner.offer(second.values)
  expect asking(learner) == waiting

  report =
    finish(learner, question => judge([:single(day.variables[1], :other_than(10))], question))
  parts = report.history[1..report.history.size - 1]
  expect report.history == [first] + parts + [second] and texts(report.gaps) == ["b=10"]
  expect parts.all(part => part.values.all(value => first.values.has(value)))
}

test "a refused draft counts toward confirming a rule, and its history can be resumed" {
  (day, options) = (a_before_b(), Options { refusals_to_confirm: 1 })
  var learner = Learner.new(day, options)
  learner.offer(parse("a=5, b=2"))
  report = finish(learner, question => judge(day.candidates, question))
  expect report.history == [refused("a=5, b=2"), accepted("a=5"), accepted("b=2")]
  expect report.confirmed == day.candidates

  again = Learner.new_from(day, Knowledge { answers: report.history }, options)
  expect again.question is none and again.report() == report
}

test "a draft with faulty names or values is turned down, and changes nothing" {
  (draft, message) = each(
    ("c=1", "the draft shows c, which isn't one of the variables"),
    ("a=8", "the draft shows a=8, but a wasn't declared with that value"),
    ("a=1, a=2", "the draft shows a twice"),
    ("a=1, b=2, a=1", "the draft shows a twice"),
    ("", "the draft shows no variable"),
  )
  day = a_before_b()
  var learner = Learner.new(day)
  expect why_not(edit learner, draft) == message
  expect finish(learner, question => judge(day.candidates, question))
    == acquire.learn(day, question => judge(day.candidates, question))
}

test "a draft that breaks a known or a learned rule is turned down, and the interview stays ended" {
  day = a_before_b()
  var learner = Learner.new_from(day, each(Knowledge { rules: day.candidates }, Knowledge {}))
  while learner.question is some(question) { learner.answer(judge(day.candidates, question)) }
  expect why_not(edit learner, "a=5, b=2") == `the draft breaks the confirmed rule "a before b"`
  expect learner.question is none
}

test "a draft that's the same as the question isn't displaced by the next" {
  var learner = Learner.new(the_day())
  question = asking(learner) else panic("there are candidates")
  learner.offer(parse(question))
  learner.offer(parse(days_draft))
  expect asking(learner) == question
}

test "a waiting draft that the answers overtake is dropped with its reason, and the next is asked" {
  day = talks("a b", 9, 12, [])
  var learner = Learner.new(day, Options { gap_limit: 1 })
  for draft in ["a=9, b=10", "a=9", "a=11, b=10", "b=11", "a=12", "a=12"] {
    learner.offer(parse(draft))
  }

  while learner.question is some(question) {
    learner.answer(judge([:single(day.variables[1], :other_than(10))], question))
  }

  expect learner.report().history
    == [refused("a=9, b=10"), accepted("a=9"), refused("b=10"), accepted("a=12")]
  expect learner.dropped_drafts().map(dropped => "{dropped.draft}: {dropped.why}") == [
    "a=9: the expert has already accepted an example that contains the draft",
    "a=11, b=10: the draft has b=10, which the expert has already refused",
    "b=11: the draft has new values for b, where the gaps have already reached gap_limit",
    "a=12: the expert has already accepted an example that contains the draft",
  ]
}

test "a waiting draft can eliminate a candidate that was about to be confirmed" {
  day = a_before_b()
  var learner = Learner.new(day, Options { refusals_to_confirm: 1 })
  learner.offer(parse("a=3, b=2"))
  learner.offer(parse("a=7, b=0"))
  rule = Constraint.pair(day.variables[0], :apart(3), day.variables[1])
  report = finish(learner, question => judge([rule], question))
  expect report.eliminated == day.candidates and texts(report.gaps) == ["a=3, b=2"]
}

test "an earlier refusal whose group a draft eliminates is narrowed before the next draft" {
  var day = a_before_b()
  c = day.add_variable("c", [0, 1])
  answers = ["a=1", "b=0"].map(accepted) + ["a=2, b=0, c=1", "a=1, b=0"].map(refused)
  var learner = Learner.new_from(day, Knowledge { answers })
  learner.offer(parse("a=7, b=0"))
  learner.offer(parse("c=0"))
  expect asking(learner) == "a=7, b=0"

  report = finish(learner, question => judge([:single(c, :exactly(0))], question))
  expect texts(report.gaps) == ["a=1, b=0", "c=1"] and report.history.last() == accepted("c=0")
}

test "a displaced first question doesn't make the next one aim for fewer candidates" {
  var learner = Learner.new(the_day())
  expect learner.question?.entries().size == 8

  learner.offer(parse("8=16"))
  learner.answer(:refuse)
  expect learner.report().history == [refused("8=16")]

  // Only talk 8 is left out, since it has a gap and no accepted value.
  expect learner.question?.entries().size == 7
}

test "a draft with several faults is turned down for the first" {
  day = a_before_b()
  given = Knowledge { rules: day.candidates, answers: [refused("a=5")] }
  var learner = Learner.new_from(day, given, Options { gap_limit: 1 })
  expect learner.question is none and texts(learner.report().gaps) == ["a=5"]

  expect why_not(edit learner, "a=5, b=2") == `the draft breaks the confirmed rule "a before b"`
  expect why_not(edit learner, "a=5, b=7")
    == "the draft has a=5, which the expert has already refused"
  expect learner.offer(parse("a=8, c=1")) fails :undeclared_value("a", 8)
  expect learner.offer(parse("c=1, a=8")) fails :unknown_name("c")
}

test "a draft that the limit on gaps turns down is asked once the limit is raised" {
  day = a_before_b()
  given = Knowledge { rules: day.candidates, answers: [refused("a=5")] }
  var learner = Learner.new_from(day, given, Options { gap_limit: 1 })
  expect why_not(edit learner, "a=4, b=7")
    == "the draft has new values for a, where the gaps have already reached gap_limit"

  learner = Learner.new_from(day, given, Options { gap_limit: 2 })
  learner.offer(parse("a=4, b=7"))
  expect asking(learner) == "a=4, b=7"
}

test "a draft that breaks a mistaken rule is asked once the refusals behind it are left out" {
  day = a_before_b()
  acceptances = [accepted("a=7")] + List.filled_by(5, b => accepted("b={b}"))
  refusals = List.filled_by(5, b => refused("a=7, b={b}"))
  var learner = Learner.new_from(day, Knowledge { answers: acceptances + refusals })
  expect learner.question is none and learner.report().confirmed == day.candidates
  expect why_not(edit learner, "a=3, b=3") == `the draft breaks the confirmed rule "a before b"`

  learner = Learner.new_from(day, Knowledge { answers: acceptances })
  learner.offer(parse("a=3, b=3"))
  expect asking(learner) == "a=3, b=3"

  learner.answer(:accept)
  expect learner.question is none and learner.report().eliminated == day.candidates
}

test "resuming confirms a rule that was waiting for a draft, which is then turned down" {
  (day, options) = (a_before_b(), Options { refusals_to_confirm: 1 })
  var learner = Learner.new(day, options)
  learner.offer(parse("a=5, b=2"))
  learner.offer(parse("a=3, b=3"))
  for answer in [Answer.refuse, :accept, :accept] { learner.answer(answer) }

  report = learner.report()
  expect report.history == [refused("a=5, b=2"), accepted("a=5"), accepted("b=2")]
  expect asking(learner) == "a=3, b=3" and report.confirmed.is_empty()

  var resumed = Learner.new_from(day, Knowledge { answers: report.history }, options)
  expect resumed.question is none and resumed.report().confirmed == day.candidates
  expect why_not(edit resumed, "a=3, b=3") == `the draft breaks the confirmed rule "a before b"`
}
