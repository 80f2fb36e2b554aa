// Makes a pool's own example from a caller's names and values.
import ./example { Example }
import ./pool { Pool }

internal type Fault = empty | unknown_name(Text) | repeated_name(Text) | undeclared_value(Text, Int)

// Whether there are some values, each for a different variable that was declared with it.
internal spec fn are_well_formed(values: [(Text, Int)], pool: Pool) -> Bool {
  opaque

  not values.is_empty() and every at, (name, value) in values {
    values[..at].all(earlier => earlier.0 != name) and any position, variable in pool.variables {
      variable.name == name and pool.domains[position].has(value)
    }
  }
}

// The example begins blank, so that many can share one list of variables.
internal fn fill_in(take example: Example, pool: Pool, values: [(Text, Int)]) -> Example
    fails Fault {
  proved require example == Example.blank(pool.variables)

  claim succeeds == are_well_formed(values, pool)
  claim if succeeds { result == Example.named(pool.variables, values) }
  claim if succeeds {
    result.shows_something() and result.variables == pool.variables
  }

  if values.is_empty() { fail :empty }
  for done, (name, value) in values {
    invariant example == Example.named(pool.variables, values[..done])

    position = pool.position_of(name) else fail :unknown_name(name)
    if example.at(position) is not none { fail :repeated_name(name) }
    if not pool.domains[position].has(value) { fail :undeclared_value(name, value) }
    example.set(position, value)
  }

  example
}
