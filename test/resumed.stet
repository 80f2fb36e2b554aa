// Starts problems of a real size from what's known, and checks the result, the number of questions
// and the time.
import acquire { Answered, Constraint, Knowledge, Pool, Report }
import random

data Problem { pool: Pool, rules: List<Constraint>, slot_count: Size }

// The talks are in one room, and each even one comes before the next.
fn conference(talk_count: Size, slot_count: Size) -> Problem {
  var pool = Pool.new()
  slots = List.filled_by(slot_count, slot => slot)
  talks = List.filled_by(talk_count, n => pool.add_variable("talk {n}", slots))
  pool.add_pairs(talks, [:different, :before, :adjacent])
  rules = pool.candidates.filter(rule => match rule {
    :pair(_, :different, _) => true
    :pair(a, :before, b) => a.position % 2 == 0 and b.position == a.position + 1
    else => false
  })

  Problem { pool, rules, slot_count }
}

// Each has its talks in order, except for two that share a slot.
fn bad_schedules(problem: Problem, count: Size) -> List<Answered> {
  var rng = random.new(1)
  talks = problem.pool.variables
  List.filled_by(count, _ => {
    var slots = rng.sample(List.filled_by(problem.slot_count, slot => slot), talks.size).sorted()
    clash = rng.sample(talks, 2)
    slots[clash[0].position] = slots[clash[1].position]
    Answered { values: talks.map(talk => (talk.name, slots[talk.position])), answer: :refuse }
  })
}

fn interview(name: Str, problem: Problem, given: Knowledge, question_limit: Int) -> Report {
  start = Clock.monotonic()
  report = acquire.learn_from(problem.pool, given, question => {
    if problem.rules.any(rule => rule.is_broken_by(question)) { :refuse } else { :accept }
  })

  elapsed = Clock.monotonic() - start
  question_count = report.history.size - given.answers.size
  Console.print(
    "{name}: {given.rules.size} known rules, {given.answers.size} earlier answers, {question_count} questions, {elapsed}"
  )
  if question_count > question_limit { panic("it took too many questions") }
  if elapsed > 10s { panic("it took too long") }

  // "Different" hides behind "before", unless it's known.
  standing = report.confirmed + report.indistinguishable
  if standing.size != problem.rules.size
      or not standing.all(rule => problem.rules.has(rule))
      or not report.gaps.is_empty() {
    panic("it didn't find just the rules")
  }

  report
}

fn main() {
  small = conference(40, 60)
  first = interview("from nothing", small, Knowledge {}, 8_000)
  _ = interview("from its history", small, Knowledge { answers: first.history }, 0)
  _ = interview(
    "from bad schedules",
    small,
    Knowledge { answers: bad_schedules(small, 2000) },
    8_800,
  )

  large = conference(100, 120)
  one_room = large.rules.filter(rule => rule is :pair(_, :different, _))
  _ = interview("from known rules", large, Knowledge { rules: one_room }, 1_200)
}
