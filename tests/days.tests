// Small pools of talks, their experts, and examples written as text.
import acquire {
  Answer, Answered, Constraint, Example, Knowledge, Learner, Options, Pool, Relation, Report,
}

pub const three_relations: List<Relation> = [:different, :before, :adjacent]

// Each talk takes the hours from `first` to `last`. The pairs come as `add_pairs` orders them: ab,
// ac, bc, ad and so on.
pub fn talks(names: Str, first: Int, last: Int, relations: [Relation]) -> Pool {
  var pool = Pool.new()
  values = List.filled_by(last - first + 1, n => first + n)
  pool.add_pairs(names.words().map(name => pool.add_variable(name, values)), relations)
  pool
}

// The same candidates in dictionary order: ab, ac, ad, bc and so on. The order decides which
// questions are asked, so a test of an exact number can't swap this for `talks`.
pub fn talks_in_dictionary_order(names: Str, first: Int, last: Int, relations: [Relation]) -> Pool {
  var pool = talks(names, first, last, [])
  variables = copy pool.variables
  for at, one in variables {
    for other in variables[at + 1..] { pool.add_pairs([one, other], relations) }
  }

  pool
}

pub fn the_day() -> Pool {
  talks_in_dictionary_order("1 2 3 4 5 6 7 8", 9, 16, three_relations)
}

pub fn four_rules(day: Pool) -> List<Constraint> {
  talk = day.variables
  [
    :pair(talk[0], :before, talk[1]),
    :pair(talk[0], :before, talk[2]),
    :pair(talk[3], :adjacent, talk[4]),
    :pair(talk[6], :before, talk[7]),
  ]
}

pub fn one_room(day: Pool) -> List<Constraint> {
  day.candidates.filter(rule => rule is :pair(_, :different, _))
}

pub fn judge(rules: [Constraint], question: Example) -> Answer {
  if rules.any(rule => rule.is_broken_by(question)) { :refuse } else { :accept }
}

pub data Interview { report: Report, questions: List<Example> }

// Interviews an expert who has just these rules. It calls `learn_from` if anything is `given`, and
// otherwise `learn`.
pub fn interview(
  pool: Pool,
  rules: [Constraint],
  options: Options = Options {},
  given: Knowledge? = none,
) -> Interview {
  var questions = List<Example>()
  report = match given {
    none =>
      acquire.learn(pool, question => note_and_judge(rules, question, edit questions), options)
    some(known) => acquire.learn_from(
      pool,
      known,
      question => note_and_judge(rules, question, edit questions),
      options,
    )
  }

  Interview { report, questions }
}

fn note_and_judge(rules: [Constraint], question: Example, edit questions: List<Example>) -> Answer {
  questions.push(question)
  judge(rules, question)
}

pub fn totals_at_most(values: [Int], most: Int) -> Bool { values.sum() <= most }

pub fn are_all_different(values: [Int]) -> Bool { Set.of(values).size == values.size }

pub fn asking(learner: Learner) -> Text? { learner.question.map(question => "{question}") }

pub fn texts<T: Shown>(items: [T]) -> List<Text> { items.map(item => "{item}") }

// These take an example as it prints, such as "a=1, b=2".
pub fn accepted(example: Str) -> Answered { Answered { values: parse(example), answer: :accept } }
pub fn refused(example: Str) -> Answered { Answered { values: parse(example), answer: :refuse } }

pub fn parse(example: Str) -> List<(Text, Int)> {
  example.words().map(word => {
    (name, value) = word.trim_suffix(",").cut('=')
    (copy name, value?.to_int() else panic("each name has a value"))
  })
}

pub fn a_before_b(last_hour: Int = 7) -> Pool {
  var day = talks("a b", 0, last_hour, [])
  day.add(:pair(day.variables[0], :before, day.variables[1]))
  day
}
