// A session with the expert, one question at a time.
import ./constraint { Constraint }
import ./evidence { Evidence }
import ./example { Example }
import ./narrowing
import ./planner { Planner }
import ./pool { Pool }

pub type Answer = accept | refuse

pub type RefusalCount = Int where it >= 1

pub data Options {
  // How many refused examples have to break a candidate before it's confirmed, if there are that
  // many. One is enough if all the expert's rules are in the pool. More make it likelier that a
  // missing rule is reported as a gap, and not mistaken for a candidate on the same variables.
  refusals_to_confirm: RefusalCount = 3,
}

// Each candidate is in exactly one of the first four lists, in the pool's order.
pub data Report {
  confirmed: List<Constraint>,
  eliminated: List<Constraint>,
  indistinguishable: List<Constraint>,  // No question can confirm or eliminate these.
  undecided: List<Constraint>,          // This is empty once the questions have ended.
  gaps: List<Example>,                  // Refused examples that no remaining candidate explains.
}

pub type Learner {
  pub readonly question: Example?,  // This is none once there's nothing left to ask.
  pool: Pool,
  evidence: Evidence,
  planner: Planner,
  narrowing: Example?,  // The smallest refused example so far, while its cause is being sought.
}

pub fn Learner.new(take pool: Pool, options: Options = Options {}) -> Learner {
  evidence = Evidence.new(pool.candidates)
  planner = Planner.new(pool.candidates.size, options.refusals_to_confirm)
  var learner = Learner { question: none, pool, evidence, planner, narrowing: none }
  learner.choose_question()
  learner
}

// Records the expert's answer to `question`, and chooses the next one.
pub fn Learner.answer(edit self, answer: Answer) {
  require @question is not none

  asked = @question.take() else panic("there's a question to answer")
  match answer {
    :accept => {
      gaps_before = @evidence.causes.count(cause => cause.is_gap())
      @evidence.accept(asked)
      if @evidence.causes.count(cause => cause.is_gap()) > gaps_before { @planner.reopen() }
    }
    :refuse => @narrowing = asked
  }

  @choose_question()
}

fn Learner.choose_question(edit self) {
  if @narrowing is some(refused) {
    @question = narrowing.next_part(@evidence, refused)
    if @question is not none { return }
    @evidence.add_cause(refused)
    @narrowing = none
  }

  @question = @planner.next_question(@pool, edit @evidence)
}

// Returns what the answers so far have shown.
pub fn Learner.report(self) -> Report {
  var report = Report {
    confirmed: [],
    eliminated: [],
    indistinguishable: [],
    undecided: [],
    gaps: @gaps(),
  }

  for id, candidate in @evidence.candidates {
    match @evidence.statuses[id] {
      :confirmed => report.confirmed.push(candidate)
      :eliminated => report.eliminated.push(candidate)
      :undecided if @question is none => report.indistinguishable.push(candidate)
      :undecided => report.undecided.push(candidate)
    }
  }

  report
}

fn Learner.gaps(self) -> List<Example> {
  var gaps = @evidence.causes.filter(cause => cause.is_gap()).map(cause => cause.example)

  // A caller may stop before a refusal has been narrowed, and still has to hear of it.
  if @narrowing is some(refused) and @evidence.broken_by(refused).is_empty() { gaps.push(refused) }
  gaps
}
