// Checks that a variable is never taken for another, when a caller has more than one pool.
import acquire { Constraint, Custom, Learner, Pool }
import random { Rng }

// Some of the same few talks, in any order.
fn random_pool(edit rng: Rng) -> Pool {
  var pool = Pool.new()
  for name in rng.sample(["keynote", "panel", "lunch", "demo"], Size(rng.between(2, 4))) {
    _ = pool.add_variable(name, [9, 10, 11])
  }

  pool.add_pairs(pool.variables, [:different, :before])
  pool
}

fn never_holds(_values: [Int]) -> Bool { false }

test "an example has a value for just the variables that it lists" (seed: Int) {
  var rng = random.new(seed)
  var learner = Learner.new(random_pool(edit rng))
  variables = random_pool(edit rng).variables
  while learner.question is some(question) {
    listed = question.entries()
    for first in variables {
      value = listed.first_where(entry => entry.0 == first).map(entry => entry.1)
      expect question.get(first) == value

      // No values meet these constraints, so showing their variables is enough to break them.
      expect Constraint.single(first, :exactly(0)).is_broken_by(question) == (value is not none)
      for second in variables {
        are_listed = value is not none and listed.any(entry => entry.0 == second)
        custom = Custom { name: "never", variables: [first, second], holds: never_holds }
        expect Constraint.pair(first, :apart(9), second).is_broken_by(question) == are_listed
        expect Constraint.custom(custom).is_broken_by(question) == are_listed
      }
    }

    learner.answer(if rng.chance(0.5) { :accept } else { :refuse })
  }
}
