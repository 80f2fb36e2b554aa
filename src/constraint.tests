fn a() -> Variable { Variable.new(0, "a") }
fn b() -> Variable { Variable.new(1, "b") }

fn showing(first: Int?, second: Int?) -> Example {
  var example = Example.blank([a(), b()])
  example.set(0, first)
  example.set(1, second)
  example
}

// The values of a, from 1 to 5, that the relation allows when b is 3.
fn allowed(relation: Relation) -> List<Int> {
  [1, 2, 3, 4, 5].filter(n => not Constraint.pair(a(), relation, b()).is_broken_by(showing(n, 3)))
}

expect allowed(:equal) == [3]
expect allowed(:different) == [1, 2, 4, 5]
expect allowed(:before) == [1, 2]
expect allowed(:not_after) == [1, 2, 3]
expect allowed(:adjacent) == [2, 4]
expect allowed(:not_adjacent) == [1, 3, 5]
expect allowed(:apart(2)) == [1, 5]
expect allowed(:within(1)) == [2, 3, 4]

fn allowed_alone(limit: Limit) -> List<Int> {
  [1, 2, 3].filter(n => not Constraint.single(a(), limit).is_broken_by(showing(n, none)))
}

expect allowed_alone(:exactly(2)) == [2]
expect allowed_alone(:other_than(2)) == [1, 3]
expect allowed_alone(:at_least(2)) == [2, 3]
expect allowed_alone(:at_most(2)) == [1, 2]

fn is_double(values: [Int]) -> Bool { values[0] == 2 * values[1] }

fn b_doubles_a() -> Constraint {
  :custom(Custom { name: "double", variables: [b(), a()], holds: is_double })
}

test "a custom constraint gets its values in its own order" {
  expect not b_doubles_a().is_broken_by(showing(2, 4))
  expect b_doubles_a().is_broken_by(showing(4, 2))
}

test "an example that leaves out a variable doesn't break its constraint" (
  relation: Relation,
  limit: Limit,
  value: Int,
) {
  expect not Constraint.pair(a(), relation, b()).is_broken_by(showing(value, none))
  expect not Constraint.pair(a(), relation, b()).is_broken_by(showing(none, value))
  expect not Constraint.single(a(), limit).is_broken_by(showing(none, value))
  expect not b_doubles_a().is_broken_by(showing(value, none))
}

test "the furthest values are compared without overflow" {
  extremes = showing(Int.min_value(), Int.max_value())
  expect Constraint.pair(a(), :within(Int.max_value()), b()).is_broken_by(extremes)
  expect not Constraint.pair(a(), :apart(Int.max_value()), b()).is_broken_by(extremes)
}

test "constraints and examples print as a person would read them" {
  expect "{Constraint.pair(a(), :apart(2), b())}" == "a at least 2 from b"
  expect "{Constraint.single(b(), :other_than(7))}" == "b other than 7"
  expect "{b_doubles_a()}" == "double(b, a)"
  expect "{showing(1, 2)}" == "a=1, b=2" and "{showing(none, 2)}" == "b=2"
}
