import ./helpers { example_of, pool_of }
import ./pool { Pool }

data Narrowed { cause: Example, question_count: Int }

fn narrow(pool: Pool, example: Example, is_refused: fn(Example) -> Bool) -> Narrowed {
  var evidence = Evidence.new(pool.candidates), refused = example, question_count = 0
  while next_part(evidence, refused) is some(part) {
    question_count += 1
    if is_refused(part) { refused = part } else { evidence.accept(part) }
  }

  Narrowed { cause: refused, question_count }
}

fn all_ones(pool: Pool) -> Example { example_of(pool, List<Int?>.filled(pool.variables.size, 1)) }

fn shows_all(example: Example, positions: [Size]) -> Bool {
  positions.all(position => example.at(position) is not none)
}

test "one pair among 190 is found by halving" {
  var pool = pool_of(20, [1, 2])
  pool.add_pairs(pool.variables, [:different])
  for second in 0..20 {
    for first in 0..second {
      narrowed = narrow(pool, all_ones(pool), part => shows_all(part, [first, second]))
      expect narrowed.cause.shown() == [first, second] and narrowed.question_count <= 12
    }
  }
}

test "a cause that isn't in the pool is found, whatever else is" (
  is_guilty: [Bool; 7],
  has_pairs: Bool,
) {
  var pool = pool_of(7, [1, 2]), guilty = List<Size>()
  if has_pairs { pool.add_pairs(pool.variables, [:different]) }
  for position, it_is in is_guilty {
    if it_is { guilty.push(position) }
  }

  if guilty.is_empty() { return }

  expect narrow(pool, all_ones(pool), part => shows_all(part, guilty)).cause.shown() == guilty
}

test "with no candidates to go by, the variables are halved" {
  pool = pool_of(26, [1])
  narrowed = narrow(pool, all_ones(pool), part => shows_all(part, [4, 19]))
  expect "{narrowed.cause}" == "e=1, t=1" and narrowed.question_count <= 10
}

test "an example with two causes is narrowed to one of them" {
  pool = pool_of(4, [1])
  narrowed =
    narrow(pool, all_ones(pool), part => shows_all(part, [0, 3]) or shows_all(part, [1, 2]))
  expect "{narrowed.cause}" == "b=1, c=1"
}
