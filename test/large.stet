// Learns problems of a real size, and checks the result and the number of questions.
import acquire { Constraint, Pool, Relation, Variable }
import random

const comparisons: List<Relation> = [:equal, :different, :before, :not_after]

data Problem { name: Text, pool: Pool, rules: List<Constraint>, question_limit: Int }

fn pool_of(count: Size, value_count: Size, relations: [Relation]) -> Pool {
  var pool = Pool.new()
  values = List.filled_by(value_count, value => value)
  pool.add_pairs(List.filled_by(count, n => pool.add_variable("v{n}", values)), relations)
  pool
}

fn share_a_unit(first: Variable, second: Variable) -> Bool {
  (a, b) = (first.position, second.position)
  a / 9 == b / 9 or a % 9 == b % 9 or (a / 27 == b / 27 and a % 9 / 3 == b % 9 / 3)
}

fn sudoku() -> Problem {
  pool = pool_of(81, 9, comparisons)
  rules = pool.candidates.filter(rule => rule is :pair(a, :different, b) and share_a_unit(a, b))
  Problem { name: "sudoku", pool, rules, question_limit: 11_000 }
}

// The rules are some of the candidates that one random schedule obeys.
fn schedule(
  name: Str,
  talk_count: Size,
  slot_count: Size,
  rule_count: Size,
  question_limit: Int,
) -> Problem {
  pool = pool_of(talk_count, slot_count, [:different, :before, :adjacent])
  var rng = random.new(1)
  slots = List.filled_by(talk_count, _ => rng.below(slot_count))
  obeyed = pool.candidates.filter(rule => match rule {
    :pair(a, :different, b) => slots[a.position] != slots[b.position]
    :pair(a, :before, b) => slots[a.position] < slots[b.position]
    :pair(a, :adjacent, b) => (slots[a.position] - slots[b.position]).abs() == 1
    else => false
  })

  Problem { name, pool, rules: rng.sample(obeyed, rule_count), question_limit }
}

// In these pools, only "different" can hide behind another rule on the same two variables.
fn is_discoverable(problem: Problem, rule: Constraint) -> Bool {
  if not problem.rules.has(rule) { return false }
  :pair(a, :different, b) = rule else return true
  stronger: List<Constraint> = [:pair(a, :before, b), :pair(b, :before, a), :pair(a, :adjacent, b)]
  not stronger.any(other => problem.rules.has(other))
}

fn is_learned(problem: Problem) -> Bool {
  start = Clock.monotonic()
  var question_count = 0
  report = acquire.learn(problem.pool, question => {
    question_count += 1
    if problem.rules.any(rule => rule.is_broken_by(question)) { :refuse } else { :accept }
  })

  sizes = "{problem.pool.candidates.size} candidates, {problem.rules.size} rules"
  Console.print("{problem.name}: {sizes}, {question_count} questions, {Clock.monotonic() - start}")

  report.gaps.is_empty()
    and report.confirmed == problem.pool.candidates.filter(rule => is_discoverable(problem, rule))
    and question_count <= problem.question_limit
}

fn main() -> u8 {
  problems = [
    schedule("a day", 8, 8, 6, 110),
    schedule("a conference", 100, 40, 100, 2_200),
    schedule("by the minute", 20, 1440, 20, 390),
    sudoku(),
  ]
  if problems.count(problem => not is_learned(problem)) == 0 { 0 } else { 1 }
}
