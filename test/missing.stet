// Checks that an interview whose pool lacks a rule takes at most twice as long as one that has it.
// The day has 288 slots, or 1,440 if the script is given "minutes", which takes over a minute.
import acquire { Constraint, Pool, Relation }

const talk_count = 20

// The expert wants every two talks at least `wanted` apart, and the pool has these distances.
fn time_taken(slot_count: Size, distances: [Int], wanted: Int) -> Duration {
  var pool = Pool.new()
  slots = List.filled_by(slot_count, slot => slot)
  talks = List.filled_by(talk_count, n => pool.add_variable("talk {n}", slots))
  pool.add_pairs(talks, [Relation.different, :before] + distances.map(n => Relation.apart(n)))
  rules = talks.flat_map(
    first => talks[first.position + 1..].map(other => Constraint.pair(first, :apart(wanted), other))
  )

  start = Clock.monotonic()
  report = acquire.learn(pool, question => {
    if rules.any(rule => rule.is_broken_by(question)) { :refuse } else { :accept }
  })

  elapsed = Clock.monotonic() - start
  Console.print("{distances}: {report.history.size} questions, {report.gaps.size} gaps, {elapsed}")
  if report.gaps.is_empty() != distances.has(wanted) { panic("the gaps don't match the pool") }
  elapsed
}

fn main() -> u8 {
  (slot_count, step): (Size, Int) = if Env.args() is ["minutes"] { (1440, 15) } else { (288, 3) }
  (distances, wanted) = ([step, 2 * step, 4 * step], 3 * step)

  // Other scripts run at the same time, so the two take turns, and the best of three counts.
  var with_rule = List<Duration>(), without = List<Duration>()
  for _ in 0..3 {
    with_rule.push(time_taken(slot_count, distances + [wanted], wanted))
    without.push(time_taken(slot_count, distances, wanted))
  }

  best = without.min() else panic("there are three")
  if with_rule.all(elapsed => best <= elapsed * 2) { 0 } else { 1 }
}
