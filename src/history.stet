// Answers in a form that outlasts their pool.
import ./example { Example }

pub type Answer = accept | refuse

// An example, as the names and values of the variables that it shows, and the answer to it.
pub data Answered { values: List<(Text, Int)>, answer: Answer }

internal fn Answered.of(example: Example, answer: Answer) -> Answered {
  Answered { values: example.entries().map(((variable, value)) => (variable.name, value)), answer }
}
