// What the caller declares: variables, their values, and the candidate constraints.
import ./constraint { Constraint, Relation }
import ./example { Example, Variable }

pub type PoolError =
  | duplicate_name(Text)
  | no_values(Text)
  | unknown_variable(Text)
  | no_variables(Text)

PoolError is Shown {
  fn text(self) -> Text {
    match self {
      :duplicate_name(name) => "there's already a variable called {name}"
      :no_values(name) => "the variable {name} has no values"
      :unknown_variable(name) => "the variable {name} belongs to another pool"
      :no_variables(name) => "the constraint {name} has no variables"
    }
  }
}

pub type Pool {
  pub readonly variables: List<Variable>,
  pub readonly candidates: List<Constraint>,
  internal readonly domains: List<List<Int>>,  // Each variable's values, by its position.
  positions_by_name: Map<Text, Size>,
  ids_by_text: Map<Text, List<Size>>,  // Finds a repeated candidate without a scan.
}
  claim every candidate in @candidates { candidate.has_variables() }
  claim every candidate in @candidates { candidate.is_about(@variables) }
  claim @domains.size == @variables.size and @domains.all(values => not values.is_empty())
  claim every name, position in @positions_by_name {
    position < @variables.size and @variables[position].name == name
  }
  claim every position, variable in @variables { @positions_by_name.get(variable.name) == position }
  claim every _, alike in @ids_by_text { alike.all(id => id < @candidates.size) }

pub fn Pool.new() -> Pool {
  Pool { variables: [], candidates: [], domains: [], positions_by_name: Map(), ids_by_text: Map() }
}

// Declares a variable and the values that it can take. A repeated value counts once.
pub fn Pool.add_variable(edit self, name: Str, values: [Int]) -> Variable fails PoolError {
  // The new variable can take just these values, and the others keep theirs.
  claim if succeeds {
    @variables == old @variables + [result]
      and @domains[..result.position] == old @domains
      and every value: Int { @domains[result.position].has(value) == values.has(value) }
  }

  if values.is_empty() { fail :no_values(name) }
  if @positions_by_name.has(name) { fail :duplicate_name(name) }

  variable = Variable.new(@variables.size, name)
  @positions_by_name[name] = variable.position
  @variables.push(variable)
  @domains.push(Set.of(values).keys())
  variable
}

// Adds a candidate, unless the pool has it already. "b different from a" counts as a repeat of
// "a different from b", since no answer could ever confirm one of two such twins.
pub fn Pool.add(edit self, candidate: Constraint) fails PoolError {
  // A candidate is only left out if the pool has one that means the same, and none is ever lost.
  claim if succeeds {
    @candidates.any(kept => kept == candidate or candidate.means_the_same_as(kept))
  }

  claim identical(@candidates, old @candidates)
    or identical(@candidates, old @candidates + [candidate])

  _ = @include(candidate)
}

// Does the same, and returns where the candidate or its twin is among the candidates.
internal fn Pool.include(edit self, candidate: Constraint) -> Size fails PoolError {
  claim if succeeds {
    result < @candidates.size and candidate.is_like(@candidates[result])
  }

  claim identical(@candidates, old @candidates)
    or identical(@candidates, old @candidates + [candidate])

  variables = candidate.variables()
  if variables.is_empty() { fail :no_variables("{candidate}") }
  @check_declared(variables)

  if @find(candidate) is some(id) { return id }
  if candidate.mirror() is some(twin) and @find(twin) is some(id) { return id }

  id = @candidates.size
  @ids_by_text.get_or_insert("{candidate}", []).push(id)
  @candidates.push(candidate)
  id
}

// Adds each relation between each two of the variables, in both directions if those differ.
pub fn Pool.add_pairs(edit self, variables: [Variable], relations: [Relation]) fails PoolError {
  @check_declared(variables)

  for index, second in variables {
    for first in variables[..index] {
      if first == second { continue }
      for relation in relations {
        @add(:pair(first, relation, second))
        @add(:pair(second, relation, first))
      }
    }
  }
}

internal fn Pool.position_of(self, name: Str) -> Size? { @positions_by_name.get(name) }

// Whether this is the `earlier` pool, with perhaps some of these rules after its candidates.
pub spec fn Pool.only_adds(self, earlier: Pool, rules: [Constraint]) -> Bool {
  @variables == earlier.variables
    and @domains == earlier.domains
    and @candidates.size >= earlier.candidates.size
    and every id, candidate in @candidates {
      if id < earlier.candidates.size {
        identical(candidate, earlier.candidates[id])
      } else {
        candidate.is_one_of(rules)
      }
    }
}

// Whether each value that an example shows is one of those that its variable was declared with.
pub spec fn Pool.allows(self, example: Example) -> Bool {
  opaque

  every position: Size {
    if example.at(position) is some(value) {
      position < @domains.size and @domains[position].has(value)
    }
  }
}

fn Pool.find(self, candidate: Constraint) -> Size? {
  alike = try @ids_by_text.get("{candidate}")
  alike.first_where(id => @candidates[id] == candidate)
}

fn Pool.check_declared(self, variables: [Variable]) fails PoolError {
  for variable in variables {
    if not variable.is_among(@variables) { fail :unknown_variable(variable.name) }
  }
}
