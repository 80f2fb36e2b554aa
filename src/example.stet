// Variables, and the examples that give values to some or all of them.

// Something that an example gives a value to, such as the hour of a talk. `Pool.add_variable` makes
// one, and `position` counts the variables that were added before it.
pub type Variable { pub readonly position: Size, pub readonly name: Text }

Variable is Equal

Variable is Shown {
  fn text(self) -> Text { @name }
}

internal fn Variable.new(position: Size, take name: Text) -> Variable {
  Variable { position, name }
}

// Whether this is one of a pool's variables. Another pool may have a different one at its position.
internal fn Variable.is_among(self, declared: [Variable]) -> Bool {
  declared.get(@position) == self
}

// Values for some or all of a pool's variables. Both lists are indexed by a variable's position.
pub type Example { internal readonly variables: Frozen<List<Variable>>, values: List<Int?> }

Example is Equal

Example is Shown {
  fn text(self) -> Text {
    @entries().map(((variable, value)) => "{variable}={value}").join(", ")
  }
}

// Returns an example that shows none of these variables yet.
internal fn Example.blank(take variables: List<Variable>) -> Example {
  values = List<Int?>.filled(variables.size, none)
  Example { variables: Frozen.of(variables), values }
}

// Returns a variable's value, or none if the example leaves it out or it's another pool's.
pub fn Example.get(self, variable: Variable) -> Int? {
  // One variable is never given another's value.
  claim if result is some(value) {
    any position, own in @variables { own == variable and @at(position) == value }
  }

  if variable.is_among(@variables) { @at(variable.position) } else { none }
}

// Returns the variables that the example shows, with their values, in the order they were declared.
pub fn Example.entries(self) -> List<(Variable, Int)> {
  @variables.filter_map(variable => (variable, try @get(variable)))
}

internal fn Example.at(self, position: Int) -> Int? { try @values.get(position) }

internal fn Example.set(edit self, position: Size, value: Int?) { @values[position] = value }

// Returns the positions of the variables that the example shows, in order.
internal fn Example.shown(self) -> List<Size> {
  claim @shows_just(result)

  var positions = List<Size>()
  for position, value in @values {
    if value is not none { positions.push(position) }
  }

  positions
}

// Returns the part of the example that shows only these variables.
internal fn Example.only(self, positions: [Size]) -> Example {
  claim @contains(result) and result.variables == @variables
  claim every position: Size {
    result.shows(position) == (positions.has(position) and @shows(position))
  }

  var values = List<Int?>.filled(@values.size, none)
  for position in positions { values[position] = @values[position] }
  Example { variables: @variables, values }
}

// The same, for proofs.
internal spec fn Example.part_at(self, positions: [Size]) -> Example {
  claim @contains(result)
  claim every position: Size {
    result.at(position) == if positions.has(position) { @at(position) } else { none }
  }

  Example {
    variables: @variables,
    values: range_list(0, @values.size)
      .map(at => if positions.has(at) { @values[at] } else { none }),
  }
}

internal fn Example.agrees_with(self, other: Example, positions: [Size]) -> Bool {
  positions.all(position => @at(position) == other.at(position))
}

internal spec fn Example.shows(self, position: Size) -> Bool { @at(position) is not none }

internal spec fn Example.shows_something(self) -> Bool {
  any position: Size { @shows(position) }
}

internal spec fn Example.differs_only_at(self, other: Example, changed: Size) -> Bool {
  every position: Size { position == changed or @at(position) == other.at(position) }
}

// Whether these are the variables that the example shows, in order and without repeats.
internal spec fn Example.shows_just(self, positions: [Size]) -> Bool {
  opaque

  (every position: Size { positions.has(position) == @shows(position) })
    and every j in 0..positions.size {
      every i in 0..j { positions[i] < positions[j] }
    }
}

// Whether the example has each value that `part` shows.
pub spec fn Example.contains(self, part: Example) -> Bool {
  every position, value in part.values { value is none or value == @at(position) }
}

// The example that gives each of these variables the value that's listed beside its name, if any.
internal spec fn Example.named(variables: List<Variable>, listed: [(Text, Int)]) -> Example {
  Example {
    variables: Frozen.of(variables),
    values: variables.map(variable => value_named(variable.name, listed)),
  }
}

internal spec fn value_named(name: Text, listed: [(Text, Int)]) -> Int? {
  at = listed.find_where(entry => entry.0 == name) else return none
  listed[at].1
}
