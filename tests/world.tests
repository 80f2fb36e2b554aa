// Small random problems, with a simulated expert who judges by definitions that are written out
// here. Nothing that decides what's right calls the package.
import acquire { Constraint, Custom, Example, Limit, Pool, Relation }
import random { Rng }

// An example as a plain list, with a place for each variable.
pub type Values = List<Int?>

pub data World {
  pool: Pool,
  rules: List<Constraint>,  // The expert's rules that are in the pool.
  forbidden: List<Values>,  // The expert also refuses whatever contains one of these.
  examples: List<Values>,   // Every example that there is, full or partial.
}

pub fn values_of(world: World, example: Example) -> Values {
  world.pool.variables.map(variable => example.get(variable))
}

pub fn contains(whole: Values, part: Values) -> Bool {
  for at, value in part {
    if value is not none and whole[at] != value { return false }
  }

  true
}

pub fn World.refuses(self, values: Values) -> Bool {
  @rules.any(rule => breaks(values, rule)) or @forbidden.any(part => contains(values, part))
}

pub fn breaks(values: Values, rule: Constraint) -> Bool {
  match rule {
    :pair(first, relation, second) => {
      a = values[first.position] else return false
      b = values[second.position] else return false
      match relation {
        :equal => a != b
        :different => a == b
        :before => a >= b
        :not_after => a > b
        :adjacent => a != b + 1 and b != a + 1
        :not_adjacent => a == b + 1 or b == a + 1
        :apart(least) => b - least < a < b + least
        :within(most) => a > b + most or b > a + most
      }
    }
    :single(variable, limit) => {
      value = values[variable.position] else return false
      match limit {
        :exactly(n) => value != n
        :other_than(n) => value == n
        :at_least(n) => value < n
        :at_most(n) => value > n
      }
    }
    :custom(custom) => {
      var total = 0
      for variable in custom.variables { total += values[variable.position] else return false }
      total % 3 == 0
    }
  }
}

fn is_not_a_multiple_of_three(values: [Int]) -> Bool { values.sum() % 3 != 0 }

const relations: List<Relation> = [
  :equal,
  :different,
  :before,
  :not_after,
  :adjacent,
  :not_adjacent,
  :apart(2),
  :within(1),
]

const limits: List<Limit> = [:exactly(1), :other_than(1), :at_least(1), :at_most(2)]

// Returns a world whose expert has `missing_count` more rules than the pool was given.
pub fn random_world(seed: Int, missing_count: Size) -> World {
  var rng = random.new(seed), pool = Pool.new(), examples: List<Values> = [[]]
  for n in 0..rng.between(2, 4) {
    domain = rng.sample([-1, 0, 1, 2, 3], Size(rng.between(1, 4)))
    _ = pool.add_variable("v{n}", domain)
    choices: Values = [none] + domain.map(value => some(value))
    examples = examples.flat_map(start => choices.map(choice => start + [choice]))
  }

  add_candidates(edit pool, edit rng)
  density = rng.choice([0.05, 0.2, 0.6]) else panic("there are three")
  rules = pool.candidates.filter(_ => rng.chance(density))
  forbidden = rng.sample(examples[1..], missing_count)  // The first example shows nothing.
  World { pool, rules, forbidden, examples }
}

fn add_candidates(edit pool: Pool, edit rng: Rng) {
  variables = copy pool.variables
  pool.add_pairs(variables, rng.sample(relations, Size(rng.between(0, 5))))
  for variable in variables {
    for limit in limits {
      if rng.chance(0.15) { pool.add(:single(variable, limit)) }
    }
  }

  for _ in 0..rng.below(3) {
    picked = List.filled_by(rng.between(1, 4), _ => variables[rng.below(variables.size)])
    pool.add(:custom(Custom { name: "sum", variables: picked, holds: is_not_a_multiple_of_three }))
  }
}
