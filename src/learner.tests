import ../tests/drawing { Few }
import ../tests/world { gappy_world, wide_world }

// Showing that no question can settle a candidate takes a full search, which is the slow part.
test "a finished candidate is only searched again if a cause on its own variables becomes a gap" (
  seed: Int,
  missing: Few,
) {
  set_time_limit(120s)
  world = each(gappy_world(seed, 1 + missing), wide_world(seed, 1 + missing))
  var learner = Learner.new(world.pool)
  while learner.question is some(question) {
    (finished, causes) =
      (learner.state.planner.progress.checked(), copy learner.state.evidence.causes)
    learner.answer(world.judge(question))

    var new_gaps = List<List<Size>>()
    for at, cause in causes {
      if not cause.is_gap() and learner.state.evidence.causes[at].is_gap() {
        new_gaps.push(cause.refusal.positions)
      }
    }

    for id in finished.difference(learner.state.planner.progress.checked()) {
      own = world.pool.candidates[id].variables().map(variable => variable.position)
      expect new_gaps.any(positions => positions.all(position => own.has(position)))
    }
  }
}
