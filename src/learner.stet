// A session with the expert, one question at a time.
import ./evidence { Evidence }
import ./example { Example }
import ./narrowing
import ./planner { Planner }
import ./pool { Pool }
import ./report { Report, summarize }

pub type Answer = accept | refuse

pub type RefusalCount = Int where it >= 1

pub data Options {
  // How many refused examples have to break a candidate before it's confirmed, if there are that
  // many. One is enough if all the expert's rules are in the pool. More make it likelier that a
  // missing rule is reported as a gap, and not mistaken for a candidate on the same variables.
  refusals_to_confirm: RefusalCount = 3,
}

pub type Learner {
  pub readonly question: Example?,  // This is none once there's nothing left to ask.
  pool: Pool,
  evidence: Evidence,
  planner: Planner,
  narrowing: Example?,  // The smallest refused example so far, while its cause is being sought.
}

pub fn Learner.new(take pool: Pool, options: Options = Options {}) -> Learner {
  evidence = Evidence.new(pool.candidates)
  planner = Planner.new(pool.candidates.size, options.refusals_to_confirm)
  var learner = Learner { question: none, pool, evidence, planner, narrowing: none }
  learner.choose_question()
  learner
}

// Records the expert's answer to `question`, and chooses the next one.
pub fn Learner.answer(edit self, answer: Answer) {
  require @question is not none

  asked = @question.take() else panic("there's a question to answer")
  match answer {
    :accept => {
      gaps_before = @evidence.causes.count(cause => cause.is_gap())
      @evidence.accept(asked)
      if @evidence.causes.count(cause => cause.is_gap()) > gaps_before { @planner.reopen() }
    }
    :refuse => @narrowing = asked
  }

  @choose_question()
}

fn Learner.choose_question(edit self) {
  if @narrowing is some(refused) {
    @question = narrowing.next_part(@evidence, refused)
    if @question is not none { return }
    @evidence.add_cause(refused)
    @narrowing = none
  }

  @question = @planner.next_question(@pool, edit @evidence)
}

// Returns what the answers so far have shown.
pub fn Learner.report(self) -> Report {
  summarize(@evidence, @narrowing, is_finished: @question is none)
}
