import ./helpers { example_of, pool_of }

fn three_talks() -> Pool {
  var pool = pool_of(3, [1, 2])
  pool.add_pairs(pool.variables, [:different])
  pool
}

fn widened(pool: Pool, evidence: Evidence, values: [Int?], seed: Int) -> Text {
  var rng = random.new(seed)
  "{widen(pool, evidence, example_of(pool, values), pool.candidates.size, edit rng)}"
}

test "each variable gets the value that breaks the most" (seed: Int) {
  pool = three_talks()
  expect widened(pool, Evidence.new(pool.candidates), [2, 2], seed) == "a=2, b=2, c=2"
}

test "what has been learned is obeyed, and a variable that can't be fitted is left out" (
  seed: Int,
) {
  pool = three_talks()
  var evidence = Evidence.new(pool.candidates)
  evidence.add_cause(example_of(pool, [1, none, 1]))
  expect widened(pool, evidence, [2, 2], seed) == "a=2, b=2, c=1"

  evidence.add_cause(example_of(pool, [none, 1, 1]))
  expect widened(pool, evidence, [1, 2], seed) == "a=1, b=2"
}

test "a gap's variables only get values that have been accepted" (seed: Int) {
  var pool = pool_of(3, [1, 2, 3])
  pool.add_pairs(pool.variables, [:different])
  var evidence = Evidence.new(pool.candidates)
  evidence.add_cause(example_of(pool, [none, none, 1]))
  expect widened(pool, evidence, [2, 2], seed) == "a=2, b=2"

  evidence.accept(example_of(pool, [none, none, 3]))
  expect widened(pool, evidence, [2, 2], seed) == "a=2, b=2, c=3"
}

test "no variable is added once enough is broken" {
  var pool = pool_of(5, [1]), rng = random.new(0)
  pool.add_pairs(pool.variables, [:different])
  question = widen(pool, Evidence.new(pool.candidates), example_of(pool, [1, 1]), 3, edit rng)
  expect "{question}" == "a=1, b=1, c=1"
}
