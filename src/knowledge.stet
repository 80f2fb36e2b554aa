// What an interview may begin with, and why it may be refused.
import ./constraint { Constraint }
import ./example { Example }
import ./history { Answered }
import ./pool { Pool, PoolError }

pub data Knowledge {
  // These are confirmed from the start. One that isn't a candidate joins them, at the end.
  rules: List<Constraint> = [],

  // These count just as the interview's own do. A report's `history` is such a list.
  answers: List<Answered> = [],
}

// Where an earlier answer is in its list. The first is at 1.
pub type Place = Int where it >= 1

pub type KnowledgeError =
  | bad_rule(Constraint, PoolError)
  | empty_answer(Place)
  | unknown_name(Place, Text)
  | repeated_name(Place, Text)
  | undeclared_value(Place, Text, Int)
  | broken_rule(Place, Constraint)  // The answer accepts an example that breaks this known rule.
  | contradiction(Place, Place)  // The first refuses an example, and the second accepts all of it.

KnowledgeError is Shown {
  fn text(self) -> Text {
    match self {
      :bad_rule(rule, why) => "the known rule \"{rule}\" can't be used: {why}"
      :empty_answer(place) => "answer {place} shows no variable"
      :unknown_name(place, name) => "answer {place} shows {name}, which isn't one of the variables"
      :repeated_name(place, name) => "answer {place} shows {name} twice"
      :undeclared_value(place, name, value) =>
        "answer {place} shows {name}={value}, but {name} wasn't declared with that value"
      :broken_rule(place, rule) =>
        "answer {place} accepts an example that breaks the known rule \"{rule}\""
      :contradiction(refusal, acceptance) =>
        "answer {refusal} refuses an example, but answer {acceptance} accepts one that contains it"
    }
  }
}

// Makes each known rule a candidate, and returns their ids.
internal fn add_rules(edit pool: Pool, rules: [Constraint]) -> List<Size> fails KnowledgeError {
  var ids = Set<Size>()
  for rule in rules {
    ids.add(pool.include(rule) catch why { fail :bad_rule(rule, why) })
  }

  ids.keys()
}

// The earlier answers as a pool's own examples, each with the place where it first came.
internal data Earlier {
  accepted: Map<Example, Place> = Map(),
  refused: Map<Example, Place> = Map(),
}

// The known rules have to be on the pool's variables.
internal fn read_answers(pool: Pool, given: Knowledge) -> Earlier fails KnowledgeError {
  blank = Example.blank(pool.variables)
  var earlier = Earlier {}
  for at, answered in given.answers {
    place = at + 1
    example = fill_in(copy blank, pool, answered.values, place)
    if answered.answer == :refuse {
      _ = earlier.refused.get_or_insert(example, place)
    } else if given.rules.first_where(rule => rule.is_broken_by_own(example)) is some(rule) {
      fail :broken_rule(place, rule)
    } else {
      _ = earlier.accepted.get_or_insert(example, place)
    }
  }

  for part, refusal in earlier.refused {
    positions = part.shown()
    for whole, acceptance in earlier.accepted {
      if whole.agrees_with(part, positions) { fail :contradiction(refusal, acceptance) }
    }
  }

  earlier
}

fn fill_in(take example: Example, pool: Pool, values: [(Text, Int)], place: Place) -> Example
    fails KnowledgeError {
  if values.is_empty() { fail :empty_answer(place) }
  for (name, value) in values {
    position = pool.position_of(name) else fail :unknown_name(place, name)
    if example.at(position) is not none { fail :repeated_name(place, name) }
    if not pool.domains[position].has(value) { fail :undeclared_value(place, name, value) }
    example.set(position, value)
  }

  example
}
