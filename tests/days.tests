// Small pools of talks, their experts, and examples written as text.
import acquire { Answer, Answered, Constraint, Example, Pool, Relation }

// The candidates' order decides the exact numbers of questions.
pub fn talks(names: Str, first: Int, last: Int, relations: [Relation]) -> Pool {
  var pool = Pool.new()
  values = List.filled_by(last - first + 1, n => first + n)
  variables = names.words().map(name => pool.add_variable(name, values))
  for at, one in variables {
    for other in variables[at + 1..] { pool.add_pairs([one, other], relations) }
  }

  pool
}

pub fn the_day() -> Pool {
  talks("1 2 3 4 5 6 7 8", 9, 16, [:different, :before, :adjacent])
}

pub fn four_rules(day: Pool) -> List<Constraint> {
  talk = day.variables
  [
    :pair(talk[0], :before, talk[1]),
    :pair(talk[0], :before, talk[2]),
    :pair(talk[3], :adjacent, talk[4]),
    :pair(talk[6], :before, talk[7]),
  ]
}

pub fn one_room(day: Pool) -> List<Constraint> {
  day.candidates.filter(rule => rule is :pair(_, :different, _))
}

pub fn judge(rules: [Constraint], question: Example) -> Answer {
  if rules.any(rule => rule.is_broken_by(question)) { :refuse } else { :accept }
}

pub fn texts<T: Shown>(items: [T]) -> List<Text> { items.map(item => "{item}") }

// These take an example as it prints, such as "a=1, b=2".
pub fn accepted(example: Str) -> Answered { Answered { values: parse(example), answer: :accept } }
pub fn refused(example: Str) -> Answered { Answered { values: parse(example), answer: :refuse } }

pub fn parse(example: Str) -> List<(Text, Int)> {
  example.words().map(word => {
    (name, value) = word.trim_suffix(",").cut('=')
    (copy name, value?.to_int() else panic("each name has a value"))
  })
}

pub fn a_before_b(last_hour: Int = 7) -> Pool {
  var day = talks("a b", 0, last_hour, [])
  day.add(:pair(day.variables[0], :before, day.variables[1]))
  day
}
