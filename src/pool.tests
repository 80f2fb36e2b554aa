import ./constraint { Custom }

test "a variable needs a name of its own and some values" {
  var pool = Pool.new()
  expect pool.add_variable("a", []) fails :no_values("a")
  a = pool.add_variable("a", [3, 1, 3])
  expect pool.add_variable("a", [1]) fails :duplicate_name("a")
  expect pool.variables == [a] and pool.domains == [[3, 1]]
}

test "pairs are added in both directions only where the direction matters" {
  var pool = Pool.new()
  a = pool.add_variable("a", [1, 2])
  b = pool.add_variable("b", [1, 2])
  pool.add_pairs([a, b, a], [:different, :before])
  pool.add(:pair(b, :different, a))
  expect pool.candidates.map(each => "{each}") == ["a different from b", "a before b", "b before a"]
}

test "each relation is added both ways only if its direction matters" (relation: Relation) {
  var pool = Pool.new()
  a = pool.add_variable("a", [1, 2])
  b = pool.add_variable("b", [1, 2])
  pool.add_pairs([a, b], [relation])

  both_ways: List<Constraint> = [:pair(a, relation, b), :pair(b, relation, a)]
  expect pool.candidates
    == both_ways.first_items(if relation is :before | :not_after { 2 } else { 1 })
}

fn sums_to(values: [Int], total: Int) -> Bool { values.sum() == total }

test "custom candidates that only share a name are both kept" {
  var pool = Pool.new()
  a = pool.add_variable("a", [1, 2])
  for total in [1, 2, 1] {
    pool.add(:custom(Custom { name: "sum", variables: [a], holds: sums_to(_, total) }))
  }

  expect pool.candidates.size == 2
}

test "a candidate has to be about the pool's own variables" {
  var pool = Pool.new(), other = Pool.new()
  a = pool.add_variable("a", [1])
  b = pool.add_variable("b", [1])
  stranger = other.add_variable("stranger", [1])
  about_nothing = Custom { name: "sum", variables: [], holds: sums_to(_, 0) }

  expect pool.add(:pair(a, :before, stranger)) fails :unknown_variable("stranger")
  expect pool.add_pairs([a, b, stranger], [:before]) fails :unknown_variable("stranger")
  expect pool.add(:custom(about_nothing)) fails :no_variables("sum()")
  expect pool.candidates.is_empty()
}
