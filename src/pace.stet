// Decides how many candidates a widened question should aim to break.
import ./evidence { Evidence }
import ./example { Example }

internal type Pace {
  latest: Widening? = none,
  answered: Widening? = none,  // What `latest` was before the current question was chosen.
}

// A widened question. `aim` is how many candidates it was meant to break, or did break if that's
// fewer, and `cause_count` is how many causes were known then.
data Widening { aim: Size, cause_count: Size }

internal fn Pace.new() -> Pace { Pace {} }

// An answer says the most when it could go either way, so this is twice as many as last time if
// that was accepted, and half as many if it was refused.
internal fn Pace.next_aim(self, evidence: Evidence) -> Size {
  match @latest {
    none => evidence.candidates.size
    some(last) if evidence.causes.size > last.cause_count => max(last.aim / 2, 1)
    some(last) => min(last.aim * 2, evidence.candidates.size)
  }
}

internal fn Pace.record(edit self, evidence: Evidence, question: Example, aim: Size) {
  @latest = Widening {
    aim: min(aim, evidence.broken_by(question).size),
    cause_count: evidence.causes.size,
  }
}

internal fn Pace.begin_question(edit self) { @answered = @latest }

internal fn Pace.withdraw_question(edit self) { @latest = @answered }
