import ./helpers { example_of, pool_of }
import ./pool { Pool }

// The candidates are "a different from b", "a before b" and "b before a".
fn two_talks() -> Pool {
  var pool = pool_of(2, [1, 2, 3])
  pool.add_pairs(pool.variables, [:different, :before])
  pool
}

test "an accepted example eliminates just what it breaks" {
  pool = two_talks()
  var evidence = Evidence.new(pool.candidates)
  evidence.accept(example_of(pool, [1, none]))
  expect evidence.statuses == [:undecided, :undecided, :undecided]
  evidence.accept(example_of(pool, [1, 2]))
  expect evidence.statuses == [:undecided, :undecided, :eliminated]
}

test "a cause loses its explanations as they're eliminated, until it's a gap" {
  pool = two_talks()
  var evidence = Evidence.new(pool.candidates)
  evidence.add_cause(example_of(pool, [2, 2]))
  expect evidence.causes[0].explanations == [0, 1, 2]

  evidence.accept(example_of(pool, [1, 2]))
  evidence.accept(example_of(pool, [2, 1]))
  expect evidence.causes[0].is_only_explained_by(0)

  evidence.accept(example_of(pool, [3, 3]))
  expect evidence.causes[0].is_gap()
}

test "the only explanation of a cause can be confirmed" {
  pool = two_talks()
  var evidence = Evidence.new(pool.candidates)
  evidence.add_cause(example_of(pool, [2, 1]))
  evidence.confirm(1)
  expect evidence.statuses == [:undecided, :confirmed, :undecided]
}
