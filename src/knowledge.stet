// What an interview may begin with, and why it may be refused.
import ./constraint { Constraint }
import ./pool { Pool, PoolError }

pub data Knowledge {
  // These are confirmed from the start. One that isn't a candidate joins them, at the end.
  rules: List<Constraint> = [],
}

pub type KnowledgeError = bad_rule(Constraint, PoolError)

KnowledgeError is Shown {
  fn text(self) -> Text {
    match self {
      :bad_rule(rule, why) => "the known rule \"{rule}\" can't be used: {why}"
    }
  }
}

// Makes each known rule a candidate, and returns their ids.
internal fn add_rules(edit pool: Pool, rules: [Constraint]) -> List<Size> fails KnowledgeError {
  var ids = Set<Size>()
  for rule in rules {
    ids.add(pool.include(rule) catch why { fail :bad_rule(rule, why) })
  }

  ids.keys()
}
