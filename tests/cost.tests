// Checks that an interview's cost doesn't grow with the number of ways to break a rule.
import acquire { Constraint, Custom, Knowledge, Learner, Limit, Options, Pool, Relation }
import random { Rng }
import ./days { Interview, are_all_different, interview, judge, totals_at_most }
import ./drawing { Few }

fn values_below(count: Int) -> List<Int> { List.filled_by(count, value => value) }

fn have_an_even_total(values: [Int]) -> Bool { values.sum() % 2 == 0 }

test "a rule with no rival is confirmed, however many variables it has" (
  seed: Int,
  more_refusals: Few,
) {
  var rng = random.new(seed), pool = Pool.new()
  variables = List.filled_by(24, n => pool.add_variable("v{n}", values_below(24)))
  shuffled = rng.sample(variables, variables.size)
  split = rng.between(2, 22)
  pool.add(:custom(Custom {
    name: "different",
    variables: shuffled[..split],
    holds: are_all_different,
  }))

  pool.add(:custom(Custom {
    name: "even",
    variables: shuffled[split..],
    holds: have_an_even_total,
  }))

  options = Options { refusals_to_confirm: 1 + more_refusals }
  expect interview(pool, pool.candidates, options).report.confirmed == pool.candidates
}

test "a rule with no rival is confirmed, however many values it has" {
  relation: Relation = each(:equal, :different, :before, :not_adjacent, :apart(900), :within(900))
  var pool = Pool.new()
  start = pool.add_variable("start", values_below(86_400))
  end = pool.add_variable("end", values_below(86_400))
  pool.add(:pair(start, relation, end))

  options = Options { refusals_to_confirm: 3 }
  expect interview(pool, pool.candidates, options).report.confirmed == pool.candidates
}

const value_count = 30

// Each of these rules means the same as its two halves together, so none of them can be confirmed.
fn add_ambiguous_rule(edit pool: Pool, edit rng: Rng) -> Constraint {
  [a, b] = rng.sample(pool.variables, 2) else panic("there are two")
  value = rng.below(value_count)
  candidates: List<Constraint> = match rng.below(3) {
    0 => [:single(a, :exactly(value)), :single(a, :at_least(value)), :single(a, :at_most(value))]
    1 => [:pair(a, :before, b), :pair(a, :different, b), :pair(a, :not_after, b)]
    else => [:pair(a, :adjacent, b), :pair(a, :different, b), :pair(a, :within(1), b)]
  }

  for candidate in candidates { pool.add(candidate) }
  candidates[0]
}

test "if every rule is in the pool, each candidate only takes a few questions" (
  seed: Int,
  more_refusals: Few,
) {
  var rng = random.new(seed), pool = Pool.new()
  variables = ["a", "b", "c"].map(name => pool.add_variable(name, values_below(value_count)))
  pool.add_pairs(variables, rng.sample([Relation.different, :before, :equal], rng.below(2)))
  pool.add(:custom(Custom { name: "different", variables, holds: are_all_different }))
  var rules = pool.candidates.filter(_ => rng.chance(0.3))
  for _ in 0..rng.between(1, 3) { rules.push(add_ambiguous_rule(edit pool, edit rng)) }

  // A candidate takes a refusal or an acceptance of its own, and then its double checks. Narrowing
  // a refusal of three values typically takes three more questions.
  expect interview(pool, rules, Options { refusals_to_confirm: 1 + more_refusals }).questions.size
    <= pool.candidates.size * (2 + more_refusals) * 4
}

type Order = rising | falling | shuffled

fn in_order(count: Int, order: Order, seed: Int) -> List<Int> {
  var values = values_below(count), rng = random.new(seed)
  match order {
    :rising => {}
    :falling => values.reverse()
    :shuffled => rng.shuffle(edit values)
  }

  values
}

fn thresholds(talk_count: Int, count: Int, order: Order, limit: fn(Int) -> Limit) -> Pool {
  var pool = Pool.new()
  for n in 0..talk_count {
    talk = pool.add_variable("t{n}", values_below(count))
    for value in in_order(count, order, seed: n) { pool.add(:single(talk, limit(value))) }
  }

  pool
}

test "a threshold for every minute takes a few dozen questions, in any order" {
  set_time_limit(120s)
  (is_lower, wanted, eliminated_count) = each((true, 540, 899), (false, 1020, 1020))
  pool = thresholds(1, 1440, each(Order.all), minute => bound(is_lower, minute))
  rule = Constraint.single(pool.variables[0], bound(is_lower, wanted))
  Interview { report, questions } = interview(pool, [rule])

  expect questions.size <= 40 and report.confirmed == [rule]
  expect report.eliminated.size == eliminated_count
  expect report.indistinguishable.size == 1439 - eliminated_count
}

fn bound(is_lower: Bool, value: Int) -> Limit {
  if is_lower { :at_least(value) } else { :at_most(value) }
}

test "eight talks with a threshold for every value take a few dozen questions each, in any order" {
  set_time_limit(120s)
  pool = thresholds(8, 288, each(Order.all), value => :at_least(value))
  rules = pool.variables.map(talk => Constraint.single(talk, :at_least(108)))
  Interview { report, questions } = interview(pool, rules)
  expect questions.size <= 250 and report.confirmed == rules
}

type Family = at_least | at_most | apart | within | total

fn member(family: Family, pool: Pool, n: Int) -> Constraint {
  [a, b] = pool.variables else panic("there are two")
  match family {
    :at_least => :single(a, :at_least(n))
    :at_most => :single(a, :at_most(n))
    :apart => :pair(a, :apart(n), b)
    :within => :pair(a, :within(n), b)
    :total =>
      :custom(Custom { name: "at most {n}", variables: [a, b], holds: totals_at_most(_, n) })
  }
}

test "candidates that each imply the next take a few refusals, whatever their kind and order" (
  seed: Int,
  family: Family,
  order: Order,
) {
  set_time_limit(120s)
  var rng = random.new(seed), pool = Pool.new()
  for name in ["a", "b"] { _ = pool.add_variable(name, values_below(64)) }
  for n in in_order(64, order, seed) { pool.add(member(family, pool, n)) }
  (rule, is_resumed) = (member(family, pool, rng.below(64)), rng.chance(0.2))

  var learner = Learner.new(pool, Options { refusals_to_confirm: 1 }), refusal_count = 0
  while learner.question is some(question) {
    if rule.is_broken_by(question) { refusal_count += 1 }
    learner.answer(judge([rule], question))
    if is_resumed {
      given = Knowledge { answers: learner.report().history }
      learner = Learner.new_from(pool, given, Options { refusals_to_confirm: 1 })
    }
  }

  // Halving would take six. Narrowing each may take two more questions, which are accepted.
  report = learner.report()
  expect refusal_count <= 18 and report.history.size <= 54
  expect report.undecided.is_empty() and report.confirmed.all(listed => listed == rule)
}

test "a window between two thresholds is found wherever it is, in any order" {
  set_time_limit(120s)
  var pool = thresholds(1, 288, each(Order.all), value => :at_least(value))
  talk = pool.variables[0]
  for value in in_order(288, each(Order.all), seed: 1) { pool.add(:single(talk, :at_most(value))) }
  first = each(10, 130, 250)
  rules: List<Constraint> = [:single(talk, :at_least(first)), :single(talk, :at_most(first + 24))]
  Interview { report, questions } = interview(pool, rules)
  expect questions.size <= 48 and report.confirmed == rules
}
