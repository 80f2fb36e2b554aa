// Checks that an interview takes at most two seconds for each candidate, however many combinations
// of values it has and however many rivals.
import acquire { Constraint, Custom, Pool }

// The rule limits the total of the variables to `budget`, and each rival allows a little more.
data Shape { variable_count: Size, value_count: Size, budget: Int, rival_count: Size }

const shapes: List<Shape> = [
  Shape { variable_count: 2, value_count: 86_400, budget: 86_399, rival_count: 1 },
  Shape { variable_count: 3, value_count: 1440, budget: 2158, rival_count: 1 },
  Shape { variable_count: 12, value_count: 8, budget: 42, rival_count: 1 },
  Shape { variable_count: 12, value_count: 8, budget: 42, rival_count: 15 },
  Shape { variable_count: 40, value_count: 2, budget: 20, rival_count: 3 },
  Shape { variable_count: 300, value_count: 8, budget: 2000, rival_count: 1 },
]

fn totals_at_most(values: [Int], most: Int) -> Bool { values.sum() <= most }

fn pool_of(shape: Shape) -> Pool {
  var pool = Pool.new()
  values = List.filled_by(shape.value_count, value => value)
  variables = List.filled_by(shape.variable_count, n => pool.add_variable("v{n}", values))
  for most in shape.budget..=shape.budget + shape.rival_count {
    pool.add(:custom(Custom {
      name: "at most {most}",
      variables: copy variables,
      holds: totals_at_most(_, most),
    }))
  }

  pool
}

fn ends_in_time(shape: Shape) -> Bool {
  pool = pool_of(shape)
  rule = pool.candidates[0]
  start = Clock.monotonic()
  report =
    acquire.learn(pool, question => if rule.is_broken_by(question) { :refuse } else { :accept })
  elapsed = Clock.monotonic() - start
  Console.print(
    "{shape}: {report.confirmed.size} confirmed, {report.undecided.size} undecided, {elapsed}"
  )

  elapsed <= 2s * pool.candidates.size
    and report.confirmed.all(listed => listed == rule)
    and report.eliminated.is_empty()
    and report.gaps.is_empty()
}

fn main() -> u8 {
  if shapes.count(shape => not ends_in_time(shape)) == 0 { 0 } else { 1 }
}
