// What an interview may begin with, and why it may be refused.
import ./constraint { Constraint }
import ./example { Example, Variable }
import ./history { Answer, Answered }
import ./naming { Fault, fill_in }
import ./pool { Pool, PoolError }

pub data Knowledge {
  // These are confirmed from the start. One that isn't a candidate joins them, at the end.
  rules: List<Constraint> = [],

  // These count just as the interview's own do. A report's `history` is such a list.
  answers: List<Answered> = [],
}

// Whether an earlier answer was about just this example of a pool's, going by the names.
pub spec fn Knowledge.says(self, pool: Pool, example: Example, answer: Answer) -> Bool {
  opaque

  has_answer(@answers, pool, example, answer)
}

spec fn has_answer(answers: [Answered], pool: Pool, example: Example, answer: Answer) -> Bool {
  answers.any(
    each => each.answer == answer and Example.named(pool.variables, each.values) == example
  )
}

internal spec fn Knowledge.last_refusal(self, variables: List<Variable>) -> Example? {
  last_refusal_in(@answers, variables)
}

spec fn last_refusal_in(answers: [Answered], variables: List<Variable>) -> Example? {
  last = answers.last() else return none
  if last.answer == :refuse { return Example.named(variables, last.values) }
  last_refusal_in(answers[..answers.size - 1], variables)
}

// Whether a candidate is one of the known rules, or says the same as one.
pub spec fn Knowledge.has_rule(self, candidate: Constraint) -> Bool {
  opaque

  @rules.any(rule => rule.is_like(candidate))
}

// Whether an example obeys each known rule, as the pool keeps it.
pub spec fn Knowledge.is_obeyed_by(self, example: Example) -> Bool {
  opaque

  every rule in @rules {
    any kept: Constraint { rule.is_like(kept) and not kept.forbids(example) }
  }
}

// Where an earlier answer is in its list. The first is at 1.
pub type Place = Int where it >= 1

pub type KnowledgeError =
  | bad_rule(Constraint, PoolError)
  | empty_answer(Place)
  | unknown_name(Place, Text)
  | repeated_name(Place, Text)
  | undeclared_value(Place, Text, Int)
  | broken_rule(Place, Constraint)  // The answer accepts an example that breaks this known rule.
  | contradiction(Place, Place)  // The first refuses an example, and the second accepts all of it.

KnowledgeError is Shown {
  fn text(self) -> Text {
    match self {
      :bad_rule(rule, why) => "the known rule \"{rule}\" can't be used: {why}"
      :empty_answer(place) => "answer {place} shows no variable"
      :unknown_name(place, name) => "answer {place} shows {name}, which isn't one of the variables"
      :repeated_name(place, name) => "answer {place} shows {name} twice"
      :undeclared_value(place, name, value) =>
        "answer {place} shows {name}={value}, but {name} wasn't declared with that value"
      :broken_rule(place, rule) =>
        "answer {place} accepts an example that breaks the known rule \"{rule}\""
      :contradiction(refusal, acceptance) =>
        "answer {refusal} refuses an example, but answer {acceptance} accepts one that contains it"
    }
  }
}

// Makes each known rule a candidate, and returns each one's id.
internal fn add_rules(edit pool: Pool, rules: [Constraint]) -> List<Size> fails KnowledgeError {
  claim pool.only_adds(old pool, rules)
  claim if succeeds {
    result.size == rules.size and every at, id in result {
      id < pool.candidates.size and rules[at].is_like(pool.candidates[id])
    }
  }

  var ids = List<Size>()
  for done, rule in rules {
    invariant ids.size == done and every at, id in ids {
      id < pool.candidates.size and rules[at].is_like(pool.candidates[id])
    }

    ids.push(pool.include(rule) catch why { fail :bad_rule(rule, why) })
  }

  ids
}

// The earlier answers as a pool's own examples, each with the place where it first came.
internal data Earlier {
  accepted: Map<Example, Place> = Map(),
  refused: Map<Example, Place> = Map(),
  last_refused: Example? = none,
}

internal spec fn Earlier.is_sound(self, pool: Pool, known: [Size]) -> Bool {
  (every example, _ in @accepted {
    every id in known {
      id < pool.candidates.size and not pool.candidates[id].forbids(example)
    }
  })
    and every example, _ in @refused {
      example.shows_something() and example.variables == pool.variables
    }
}

// `known` has each known rule's id in the pool.
internal fn read_answers(pool: Pool, given: Knowledge, known: [Size]) -> Earlier
    fails KnowledgeError {
  claim if succeeds {
    every example: Example {
      result.accepted.has(example) == given.says(pool, example, :accept)
        and result.refused.has(example) == given.says(pool, example, :refuse)
    }
  }

  claim if succeeds { result.is_sound(pool, known) }
  claim if succeeds { result.last_refused == given.last_refusal(pool.variables) }

  blank = Example.blank(pool.variables)
  var earlier = Earlier {}
  for at, answered in given.answers {
    invariant earlier.is_sound(pool, known)
    invariant earlier.last_refused == last_refusal_in(given.answers[..at], pool.variables)
    invariant every example: Example {
      earlier.accepted.has(example) == has_answer(given.answers[..at], pool, example, :accept)
        and earlier.refused.has(example) == has_answer(given.answers[..at], pool, example, :refuse)
    }

    place = at + 1
    example = fill_in(copy blank, pool, answered.values) catch fault { fail fault_at(place, fault) }
    if answered.answer == :refuse {
      _ = earlier.refused.get_or_insert(example, place)
      earlier.last_refused = example
    } else if known.find_where(id => pool.candidates[id].is_broken_by_own(example))
        is some(broken) {
      fail :broken_rule(place, given.rules[broken])
    } else {
      _ = earlier.accepted.get_or_insert(example, place)
    }
  }

  for part, refusal in earlier.refused {
    positions = part.shown()
    for whole, acceptance in earlier.accepted {
      if whole.agrees_with(part, positions) { fail :contradiction(refusal, acceptance) }
    }
  }

  earlier
}

fn fault_at(place: Place, fault: Fault) -> KnowledgeError {
  match fault {
    :empty => :empty_answer(place)
    :unknown_name(name) => :unknown_name(place, name)
    :repeated_name(name) => :repeated_name(place, name)
    :undeclared_value(name, value) => :undeclared_value(place, name, value)
  }
}
