import ./helpers { example_of, pool_of }

fn objection(
  pool: Pool,
  values: [Int?],
  evidence: Evidence,
  being_narrowed: Example? = none,
  gap_limit: Int = 5,
) -> Text? {
  objection_to(example_of(pool, values), evidence, being_narrowed, gap_limit).map(why => "{why}")
}

test "a draft has just the values given, in whatever order" {
  pool = pool_of(3, [1, 2, 3])
  expect read_draft(pool, [("c", 1), ("a", 2)]) == example_of(pool, [2, none, 1])
}

test "a draft may break a candidate until it's confirmed" {
  var pool = pool_of(2, [1, 2, 3])
  pool.add_pairs(pool.variables, [:before])
  expect objection(pool, [2, 1], Evidence.new(pool.candidates)) is none

  evidence = Evidence.new(pool.candidates, known: [0])
  expect objection(pool, [2, 1], evidence) == `the draft breaks the confirmed rule "a before b"`
  expect objection(pool, [1, 2], evidence) is none
}

test "a draft may contain an accepted example, but can't be a part of one" {
  pool = pool_of(3, [1, 2, 3])
  var evidence = Evidence.new([])
  evidence.accept(example_of(pool, [1, 2]))
  expect objection(pool, [1, each(some(2), none)], evidence)
    == "the expert has already accepted an example that contains the draft"
  expect objection(pool, [1, 2, 3], evidence) is none
}

test "a draft can't contain a refused example, however far that has been narrowed" {
  pool = pool_of(2, [1, 2, 3])
  refused = example_of(pool, [none, 2])
  var evidence = Evidence.new([]), being_narrowed: Example? = none
  match each(0..3) {
    0 => evidence.add_refusal(refused)
    1 => being_narrowed = refused
    else => evidence.add_cause(refused)
  }

  expect objection(pool, [each(some(1), none), 2], evidence, being_narrowed)
    == "the draft has b=2, which the expert has already refused"
  expect objection(pool, [2, 1], evidence, being_narrowed) is none
}

test "a draft can't give new values to closed variables" {
  pool = pool_of(3, [1, 2, 3])
  var evidence = Evidence.new([])
  evidence.accept(example_of(pool, [1, 1]))
  evidence.accept(example_of(pool, [2, 2]))
  evidence.add_cause(example_of(pool, [1, 2]))
  expect objection(pool, [2, 1, 3], evidence, gap_limit: 1)
    == "the draft has new values for a with b, where the gaps have already reached gap_limit"
  expect objection(pool, [2, 1, 3], evidence, gap_limit: 2) is none
  expect objection(pool, [2, 2, 3], evidence, gap_limit: 1) is none
  expect objection(pool, [3, none, 3], evidence, gap_limit: 1) is none
}
