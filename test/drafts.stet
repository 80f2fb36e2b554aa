// Offers thousands of drafts in a problem of a real size, and checks the result and the time.
import acquire { Constraint, Learner, Pool }
import random

const draft_count = 2000

fn finish(edit learner: Learner, rules: [Constraint]) {
  while learner.question is some(question) {
    learner.answer(if rules.any(rule => rule.is_broken_by(question)) { :refuse } else { :accept })
  }
}

fn main() {
  var pool = Pool.new(), rng = random.new(1)
  slots = List.filled_by(60, slot => slot)
  talks = List.filled_by(40, n => pool.add_variable("talk {n}", slots))
  pool.add_pairs(talks, [:different, :before, :adjacent])
  one_room = pool.candidates.filter(rule => rule is :pair(_, :different, _))

  // In every tenth draft, two talks share a slot. The same clash is only asked about once.
  start = Clock.monotonic()
  var learner = Learner.new(pool), expected = List<List<(Text, Int)>>()
  var clashes = Set<(List<Int>, Int)>()
  for n in 0..draft_count {
    var chosen = rng.sample(slots, talks.size)
    var is_new = true
    if n % 10 == 0 {
      pair = rng.sample(slots[..talks.size], 2).sorted()
      chosen[pair[0]] = chosen[pair[1]]
      is_new = clashes.add((pair, chosen[pair[0]]))
    }

    draft = talks.map(talk => (talk.name, chosen[talk.position]))
    learner.offer(draft)
    if is_new { expected.push(draft) }
  }

  finish(edit learner, one_room)
  (report, elapsed) = (learner.report(), Clock.monotonic() - start)
  Console.print("{draft_count} drafts: {report.history.size} questions, {elapsed}")

  drafts = Set.of(expected)
  if report.history.map(each => each.values).filter(values => drafts.has(values)) != expected
      or learner.dropped_drafts().size != draft_count - expected.size {
    panic("it didn't ask about each draft in order")
  }

  if report.confirmed != one_room or not report.gaps.is_empty() {
    panic("it didn't find just the rules")
  }

  if elapsed > 10s { panic("it took too long") }
}
