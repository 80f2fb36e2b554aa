// What follows from a constraint's meaning.
part of constraint

internal proof fn some_variable_is_mentioned(constraint: Constraint) {
  require constraint.has_variables()

  claim any position: Size { constraint.mentions(position) }
}

// An example that leaves out one of a constraint's variables never breaks it.
internal proof fn breaking_shows_each_variable(constraint: Constraint, example: Example) {
  require constraint.forbids(example)

  claim every position: Size {
    if constraint.mentions(position) { example.at(position) is not none }
  }
}

// No other variable makes a difference.
internal proof fn only_its_variables_matter(constraint: Constraint, one: Example, other: Example) {
  require every position: Size {
    if constraint.mentions(position) { one.at(position) == other.at(position) }
  }

  claim constraint.forbids(one) == constraint.forbids(other)
}

// So showing more variables never mends a broken constraint.
internal proof fn whole_breaks_what_part_does(
  constraint: Constraint,
  whole: Example,
  part: Example,
) {
  require whole.contains(part) and constraint.forbids(part)

  claim constraint.forbids(whole)
}
