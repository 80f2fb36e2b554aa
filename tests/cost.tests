// Checks that a session's cost doesn't grow with the number of ways to break a rule.
import acquire { Constraint, Custom, Options, Pool, Relation, Report }
import random

type Few = Int where 0 <= it <= 3

fn values_below(count: Int) -> List<Int> { List.filled_by(count, value => value) }

fn are_all_different(values: [Int]) -> Bool { Set.of(values).size == values.size }

fn have_an_even_total(values: [Int]) -> Bool { values.sum() % 2 == 0 }

fn learn_from(pool: Pool, rules: [Constraint], refusals_to_confirm: Int) -> Report {
  acquire.learn(
    pool,
    question => if rules.any(rule => rule.is_broken_by(question)) { :refuse } else { :accept },
    Options { refusals_to_confirm },
  )
}

test "a rule with no rival is confirmed, however many variables it has" (
  seed: Int,
  more_refusals: Few,
) {
  var rng = random.new(seed), pool = Pool.new()
  variables = List.filled_by(24, n => pool.add_variable("v{n}", values_below(24)))
  shuffled = rng.sample(variables, variables.size)
  split = rng.between(2, 22)
  pool.add(:custom(Custom {
    name: "different",
    variables: shuffled[..split],
    holds: are_all_different,
  }))

  pool.add(:custom(Custom {
    name: "even",
    variables: shuffled[split..],
    holds: have_an_even_total,
  }))

  expect learn_from(pool, pool.candidates, 1 + more_refusals).confirmed == pool.candidates
}

test "a rule with no rival is confirmed, however many values it has" {
  relation: Relation = each(:equal, :different, :before, :not_adjacent, :apart(900), :within(900))
  var pool = Pool.new()
  start = pool.add_variable("start", values_below(86_400))
  end = pool.add_variable("end", values_below(86_400))
  pool.add(:pair(start, relation, end))

  expect learn_from(pool, pool.candidates, 3).confirmed == pool.candidates
}
