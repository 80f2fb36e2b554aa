import ./constraint { Custom }
import ./helpers { example_of, pool_of }
import ./refusal { NarrowedBy }

const different = 0
const a_before_b = 1
const b_before_a = 2

fn two_talks() -> Pool {
  var pool = pool_of(2, [1, 2])
  pool.add_pairs(pool.variables, [:different, :before])
  pool
}

fn found(
  pool: Pool,
  evidence: Evidence,
  id: Size,
  novelty: Novelty,
  closed: [List<Size>] = [],
) -> Text? {
  var rng = random.new(0)
  match find_breaking(pool, evidence, id, novelty, closed, Int.max_value(), edit rng) {
    :found(example) => "{example}"
    :nothing => none
    :gave_up => panic("there's no limit")
  }
}

test "a predicted refusal is only asked about when that's wanted, and never twice" {
  pool = two_talks()
  var evidence = Evidence.new(pool.candidates)
  evidence.add_cause(example_of(pool, [1, 1]))
  expect found(pool, evidence, a_before_b, :unpredicted) == "a=2, b=1"
  expect found(pool, evidence, different, :unpredicted) is none
  expect found(pool, evidence, different, :unasked(Trust { width: 2 })) == "a=2, b=2"

  evidence.add_cause(example_of(pool, [2, 2]))
  expect found(pool, evidence, different, :unasked(Trust { width: 2 })) is none
}

test "a candidate isn't broken at the cost of a confirmed one" {
  pool = two_talks()
  var evidence = Evidence.new(pool.candidates)
  evidence.add_cause(example_of(pool, [2, 1]))
  evidence.confirm(a_before_b)
  novelty = each(Novelty.unpredicted, :unasked(Trust { width: 2 }))
  expect found(pool, evidence, different, novelty) is none
  expect found(pool, evidence, b_before_a, novelty) == "a=1, b=2"
}

test "a gap on fewer variables is avoided" {
  var pool = pool_of(2, [1, 2])
  pool.add_pairs(pool.variables, [:different])
  var evidence = Evidence.new(pool.candidates)
  evidence.add_cause(example_of(pool, [none, 1]))
  expect found(pool, evidence, different, each(Novelty.unpredicted, :unasked(Trust { width: 2 })))
    == "a=2, b=2"
}

test "closed variables only get values that one accepted example showed together" {
  var pool = pool_of(3, [1, 2, 3])
  pool.add(:pair(pool.variables[0], :different, pool.variables[1]))
  pool.add(:custom(Custom { name: "odd", variables: pool.variables, holds: is_not(_, [1, 3, 2]) }))
  var evidence = Evidence.new(pool.candidates)
  expect found(pool, evidence, different, :unpredicted, closed: [[1]]) is none

  evidence.accept(example_of(pool, [1, 2, none]))
  evidence.accept(example_of(pool, [2, 3, none]))
  expect found(pool, evidence, different, :unpredicted, closed: [[0], [1]]) == "a=2, b=2"
  expect found(pool, evidence, 1, :unpredicted, closed: [[0, 1]]) is none

  evidence.accept(example_of(pool, [1, 3, none]))
  expect found(pool, evidence, 1, :unpredicted, closed: [[0, 1]]) == "a=1, b=3, c=2"
}

fn is_not(values: [Int], forbidden: [Int]) -> Bool { values != forbidden }

test "the only way to break a candidate is found, wherever it is" {
  var pool = pool_of(4, [1, 2, 3])
  [a, b, _, d] = pool.variables else panic("there are four")
  (x, y, z) = (each(1..=3), each(1..=3), each(1..=3))
  forbidden: List<Int> = [z, x, y, x]
  pool.add(:custom(Custom { name: "odd", variables: [d, a, b, a], holds: is_not(_, forbidden) }))
  expect found(pool, Evidence.new(pool.candidates), 0, :unpredicted) == "a={x}, b={y}, d={z}"
}

test "a search only gives up if it has more combinations than the limit" {
  var pool = pool_of(2, List.filled_by(40, value => value)), rng = random.new(0)
  pool.add_pairs(pool.variables, [:within(40)])
  evidence = Evidence.new(pool.candidates)
  expect find_breaking(pool, evidence, 0, :unpredicted, [], 1600, edit rng) is :nothing

  // This one's cheap enough to finish on less.
  expect find_breaking(pool, evidence, 0, :unpredicted, [], 500, edit rng) is :nothing
  expect find_breaking(pool, evidence, 0, :unpredicted, [], 400, edit rng) is :gave_up
}

test "a cause that other answers narrowed is only charged to a search that reaches it" {
  var pool = pool_of(2, List.filled_by(40, value => value)), rng = random.new(0)
  pool.add_pairs(pool.variables, [:different])
  var evidence = Evidence.new(pool.candidates)

  // The first cause rules out every clash, so the others are never reached.
  narrowed_by = each(NarrowedBy.all)
  for value in 0..40 {
    evidence.add_cause(example_of(pool, [value, value]), narrowed_by)
  }

  outcome = find_breaking(pool, evidence, different, :unpredicted, [], 600, edit rng)
  expect if narrowed_by == :own_questions { outcome is :gave_up } else { outcome is :nothing }
}
