// Random problems, with a simulated expert who judges by definitions that are written out
// here. Nothing that decides what's right calls the package.
import acquire { Answer, Answered, Constraint, Custom, Example, Limit, Pool, Relation, Variable }
import random { Rng }

// An example as a plain list, with a place for each variable.
pub type Values = List<Int?>

pub data World {
  pool: Pool,
  domains: List<List<Int>>,
  rules: List<Constraint>,               // The expert's rules that are in the pool.
  forbidden: List<Values>,               // The expert also refuses whatever contains one of these.
  missing_rules: List<Constraint> = [],  // Whole rules of the expert's that the pool lacks.

  // In a small world, this is every example that there is, full or partial. In a wide one, it's
  // every example that shows just the variables of one candidate.
  examples: List<Values>,
}

pub fn values_of(world: World, example: Example) -> Values {
  world.pool.variables.map(variable => example.get(variable))
}

pub fn values_in(world: World, given: Answered) -> Values {
  by_name = Map.of_pairs(given.values)
  world.pool.variables.map(variable => by_name.get(variable.name))
}

pub fn answered(world: World, values: Values, is_refused: Bool) -> Answered {
  Answered {
    values: world.pool.variables.filter_map(
      variable => (variable.name, try values[variable.position])
    ),
    answer: if is_refused { :refuse } else { :accept },
  }
}

pub fn contains(whole: Values, part: Values) -> Bool {
  for at, value in part {
    if value is not none and whole[at] != value { return false }
  }

  true
}

pub fn World.refuses(self, values: Values) -> Bool {
  @rules.any(rule => breaks(values, rule))
    or @missing_rules.any(rule => breaks(values, rule))
    or @forbidden.any(part => contains(values, part))
}

pub fn World.judge(self, question: Example) -> Answer {
  if @refuses(values_of(self, question)) { :refuse } else { :accept }
}

pub fn breaks(values: Values, rule: Constraint) -> Bool {
  match rule {
    :pair(first, relation, second) => {
      a = values[first.position] else return false
      b = values[second.position] else return false
      match relation {
        :equal => a != b
        :different => a == b
        :before => a >= b
        :not_after => a > b
        :adjacent => a != b + 1 and b != a + 1
        :not_adjacent => a == b + 1 or b == a + 1
        :apart(least) => b - least < a < b + least
        :within(most) => a > b + most or b > a + most
      }
    }
    :single(variable, limit) => {
      value = values[variable.position] else return false
      match limit {
        :exactly(n) => value != n
        :other_than(n) => value == n
        :at_least(n) => value < n
        :at_most(n) => value > n
      }
    }
    :custom(custom) => {
      var total = 0
      for variable in custom.variables { total += values[variable.position] else return false }
      if custom.name == "from 2" { total < 2 } else { total % 3 == 0 }
    }
  }
}

fn is_not_a_multiple_of_three(values: [Int]) -> Bool { values.sum() % 3 != 0 }

const relations: List<Relation> = [
  :equal,
  :different,
  :before,
  :not_after,
  :adjacent,
  :not_adjacent,
  :apart(2),
  :within(1),
]

const limits: List<Limit> = [:exactly(1), :other_than(1), :at_least(1), :at_most(2)]

// Returns a world whose expert has `missing_count` more rules than the pool was given.
pub fn random_world(seed: Int, missing_count: Size) -> World {
  var rng = random.new(seed)
  domains =
    List.filled_by(rng.between(2, 4), _ => rng.sample([-1, 0, 1, 2, 3], Size(rng.between(1, 4))))

  var world = world_of(domains, edit rng)

  // The first example shows nothing.
  world.forbidden = rng.sample(world.examples[1..], missing_count)
  world
}

// Returns a world of three variables, whose expert has `missing_count` whole rules that the pool
// lacks. Each of those forbids many values.
pub fn gappy_world(seed: Int, missing_count: Size) -> World {
  var rng = random.new(seed)
  domains = List.filled_by(3, _ => List.filled_by(rng.between(4, 9), value => value - 4))
  var world = world_of(domains, edit rng)
  world.missing_rules =
    List.filled_by(missing_count, _ => unlisted_rule(world.pool.variables, edit rng))
  world
}

// Returns a world whose rules are all in the pool. Some of its limits on one variable can't be told
// from their rivals, so a wider rule's double checks rest on groups of alternatives.
pub fn hazy_world(seed: Int) -> World {
  var rng = random.new(seed)
  domains = List.filled_by(3, _ => List.filled_by(rng.between(5, 8), value => value))
  var world = world_of(domains, edit rng)
  for variable in rng.sample(world.pool.variables, 3) {
    // The first two forbid the same values.
    world.pool.add(:single(variable, :at_least(2)))
    world.pool.add(:custom(Custom { name: "from 2", variables: [variable], holds: is_from_two }))
    world.pool.add(:single(variable, :other_than(4)))
    for rule in [Constraint.single(variable, :at_least(2)), :single(variable, :other_than(4))] {
      if rng.chance(0.6) { world.rules.push_unique(rule) }
    }
  }

  world
}

fn is_from_two(values: [Int]) -> Bool { values[0] >= 2 }

// Returns a world that lists all its examples, and whose rules are all in the pool.
fn world_of(domains: [List<Int>], edit rng: Rng) -> World {
  var pool = Pool.new(), examples: List<Values> = [[]]
  for n, domain in domains {
    _ = pool.add_variable("v{n}", domain)
    choices: Values = [none] + domain.map(value => some(value))
    examples = examples.flat_map(start => choices.map(choice => start + [choice]))
  }

  add_candidates(edit pool, edit rng)
  density = rng.choice([0.05, 0.2, 0.6]) else panic("there are three")
  rules = pool.candidates.filter(_ => rng.chance(density))
  World { pool, domains, rules, forbidden: [], examples }
}

fn add_candidates(edit pool: Pool, edit rng: Rng) {
  variables = copy pool.variables
  pool.add_pairs(variables, rng.sample(relations, Size(rng.between(0, 5))))
  for variable in variables {
    for limit in limits {
      if rng.chance(0.15) { pool.add(:single(variable, limit)) }
    }
  }

  for _ in 0..rng.below(3) {
    picked = List.filled_by(rng.between(1, 4), _ => variables[rng.below(variables.size)])
    pool.add(:custom(Custom { name: "sum", variables: picked, holds: is_not_a_multiple_of_three }))
  }
}

// Returns a world with too many variables to list its examples. Its expert has `missing_count`
// whole rules of kinds that the pool has none of, though they may overlap its candidates.
pub fn wide_world(seed: Int, missing_count: Size) -> World {
  var rng = random.new(seed), pool = Pool.new()
  domains = List.filled_by(
    rng.between(6, 14),
    _ => rng.sample([-1, 0, 1, 2, 3, 4, 5, 6, 7], Size(rng.between(4, 8))),
  )
  for n, domain in domains { _ = pool.add_variable("v{n}", domain) }
  pool.add_pairs(pool.variables, rng.sample(relations, Size(rng.between(1, 3))))

  rules = rng.sample(pool.candidates, rng.below(domains.size))
  missing_rules = List.filled_by(missing_count, _ => unlisted_rule(pool.variables, edit rng))
  World { pool, domains, rules, forbidden: [], missing_rules, examples: pairs_of_values(domains) }
}

fn unlisted_rule(variables: [Variable], edit rng: Rng) -> Constraint {
  picked = rng.sample(variables, Size(rng.between(3, 5)))
  match rng.below(5) {
    0 | 1 => :pair(picked[0], :apart(3), picked[1])
    2 => :pair(picked[0], :within(3), picked[1])
    3 => :single(picked[0], :at_least(2))
    else => :custom(Custom { name: "sum", variables: picked, holds: is_not_a_multiple_of_three })
  }
}

// Returns every example that shows exactly two variables.
fn pairs_of_values(domains: [List<Int>]) -> List<Values> {
  var examples = List<Values>()
  for second in 0..domains.size {
    for first in 0..second {
      var values = List<Int?>.filled(domains.size, none)
      for a in domains[first] {
        for b in domains[second] {
          (values[first], values[second]) = (a, b)
          examples.push(values)
        }
      }
    }
  }

  examples
}
