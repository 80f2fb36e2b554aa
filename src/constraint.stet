// The kinds of constraint, and what it takes to break one.
part proofs/constraint

import ./example { Example, Variable }

// How the first of two values stands to the second.
pub type Relation =
  | equal
  | different
  | before     // The first is less.
  | not_after  // The first is less, or they're equal.
  | adjacent   // They differ by exactly 1.
  | not_adjacent
  | apart(Int)   // They differ by at least this much.
  | within(Int)  // They differ by at most this much.

// What one value has to be.
pub type Limit = exactly(Int) | other_than(Int) | at_least(Int) | at_most(Int)

// A constraint of the caller's own. `holds` is given the values of `variables`, in that order.
pub data Custom { name: Text, variables: List<Variable>, holds: fn([Int]) -> Bool }

pub type Constraint = pair(Variable, Relation, Variable) | single(Variable, Limit) | custom(Custom)

Constraint is Shown {
  fn text(self) -> Text {
    match self {
      :pair(first, relation, second) => "{first} {relation.words()} {second}"
      :single(variable, limit) => "{variable} {limit.words()}"
      :custom(custom) => "{custom.name}({custom.variables.map(each => each.name).join(", ")})"
    }
  }
}

// An example breaks a constraint only if it shows all of that constraint's variables.
pub fn Constraint.is_broken_by(self, example: Example) -> Bool {
  claim result == (@is_about(example.variables) and @forbids(example))

  @is_broken_by_own(example) and @variables().all(variable => variable.is_among(example.variables))
}

// The same, for an example from the constraint's own pool. Comparing the variables' names would
// double the time that an interview takes.
internal fn Constraint.is_broken_by_own(self, example: Example) -> Bool {
  claim result == @forbids(example)

  match self {
    :pair(first, relation, second) => example.at(first.position) is some(a)
      and example.at(second.position) is some(b)
      and not relation.holds(a, b)
    :single(variable, limit) =>
      example.at(variable.position) is some(value) and not limit.holds(value)
    :custom(custom) => {
      values = custom.variables.filter_map(variable => example.at(variable.position))
      values.size == custom.variables.size and not custom.holds(values)
    }
  }
}

// What each kind of constraint means for an example from its own pool, written apart from the code
// that it checks. The package's claims are all stated in terms of this.
pub spec fn Constraint.forbids(self, example: Example) -> Bool {
  opaque

  match self {
    :pair(first, relation, second) => {
      a = example.at(first.position) else return false
      b = example.at(second.position) else return false
      match relation {
        :equal => a != b
        :different => a == b
        :before => a >= b
        :not_after => a > b
        :adjacent => a != b + 1 and b != a + 1
        :not_adjacent => a == b + 1 or b == a + 1
        :apart(least) => b - least < a < b + least
        :within(most) => a > b + most or b > a + most
      }
    }
    :single(variable, limit) => {
      value = example.at(variable.position) else return false
      match limit {
        :exactly(required) => value != required
        :other_than(forbidden) => value == forbidden
        :at_least(low) => value < low
        :at_most(high) => value > high
      }
    }
    :custom(custom) => custom.variables.all(variable => example.at(variable.position) is not none)
      and custom.verdict(custom.variables.map(variable => example.at(variable.position) else 0))
        == false
  }
}

pub spec fn breaks_any(example: Example, rules: [Constraint]) -> Bool {
  rules.any(rule => rule.forbids(example))
}

pub spec fn Constraint.means_the_same_as(self, other: Constraint) -> Bool {
  every example: Example { @forbids(example) == other.forbids(example) }
}

// Whether a pool may keep `other` in its place. Two stored functions can be equal and not
// identical.
pub spec fn Constraint.is_like(self, other: Constraint) -> Bool {
  opaque

  other == self or @means_the_same_as(other)
}

// A constraint may hold a function, so claims compare them by `identical` and not by `==`.
pub spec fn Constraint.is_one_of(self, constraints: [Constraint]) -> Bool {
  constraints.any(constraint => identical(constraint, self))
}

// To a proof, this is none if the caller's function panics, so `forbids` always has a value.
fn Custom.verdict(self, values: [Int]) -> Bool? { @holds(values) }

pub fn Constraint.variables(self) -> List<Variable> {
  match self {
    :pair(first, _, second) => [first, second]
    :single(variable, _) => [variable]
    :custom(custom) => custom.variables
  }
}

// Returns the positions of the constraint's variables, in order and without repeats.
internal fn Constraint.scope(self) -> List<Size> {
  claim every position: Size { result.has(position) == @mentions(position) }
  claim every j in 0..result.size {
    every i in 0..j { result[i] < result[j] }
  }

  var positions = @variables().map(variable => variable.position).sorted()
  positions.dedup()
  positions
}

// Whether each of the constraint's variables is one of a pool's.
pub spec fn Constraint.is_about(self, declared: [Variable]) -> Bool {
  opaque

  match self {
    :pair(first, _, second) => first.is_among(declared) and second.is_among(declared)
    :single(variable, _) => variable.is_among(declared)
    :custom(custom) => custom.variables.all(variable => variable.is_among(declared))
  }
}

internal spec fn Constraint.has_variables(self) -> Bool {
  opaque

  self is not :custom(custom) or not custom.variables.is_empty()
}

internal spec fn Constraint.mentions(self, position: Int) -> Bool {
  opaque

  match self {
    :pair(first, _, second) => position == first.position or position == second.position
    :single(variable, _) => position == variable.position
    :custom(custom) => custom.variables.any(variable => variable.position == position)
  }
}

// Returns the same constraint with its two variables swapped, if their order makes no difference.
internal fn Constraint.mirror(self) -> Constraint? {
  claim if result is some(twin) { @means_the_same_as(twin) }

  :pair(first, relation, second) = self else return none
  match relation {
    :before | :not_after => none
    :equal | :different | :adjacent | :not_adjacent | :apart(_) | :within(_) =>
      :pair(second, relation, first)
  }
}

fn Relation.holds(self, first: Int, second: Int) -> Bool {
  // Two Ints can be further apart than an Int can hold.
  distance = i128(max(first, second)) - i128(min(first, second))
  match self {
    :equal => first == second
    :different => first != second
    :before => first < second
    :not_after => first <= second
    :adjacent => distance == 1
    :not_adjacent => distance != 1
    :apart(least) => distance >= least
    :within(most) => distance <= most
  }
}

fn Relation.words(self) -> Text {
  match self {
    :equal => "equal to"
    :different => "different from"
    :before => "before"
    :not_after => "not after"
    :adjacent => "adjacent to"
    :not_adjacent => "not adjacent to"
    :apart(least) => "at least {least} from"
    :within(most) => "within {most} of"
  }
}

fn Limit.holds(self, value: Int) -> Bool {
  match self {
    :exactly(required) => value == required
    :other_than(forbidden) => value != forbidden
    :at_least(low) => value >= low
    :at_most(high) => value <= high
  }
}

fn Limit.words(self) -> Text {
  match self {
    :exactly(required) => "exactly {required}"
    :other_than(forbidden) => "other than {forbidden}"
    :at_least(low) => "at least {low}"
    :at_most(high) => "at most {high}"
  }
}
