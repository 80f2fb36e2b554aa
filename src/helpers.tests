import ./example { Example }
import ./pool { Pool }

// A pool with no candidates, whose variables are called a, b, c and so on.
pub fn pool_of(count: Size, values: [Int]) -> Pool {
  var pool = Pool.new()
  for position in 0..count { _ = pool.add_variable("{Char(u8(97 + position))}", values) }
  pool
}

pub fn example_of(pool: Pool, values: [Int?]) -> Example {
  var example = Example.blank(pool.variables)
  for position, value in values { example.set(position, value) }
  example
}
