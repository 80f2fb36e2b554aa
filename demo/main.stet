// You're the expert. Think of some rules for a morning's three talks, and answer y or n, or u to
// take back your last answer.
import acquire { Answer, Example, Knowledge, Learner, Pool, Report }
import io

fn morning() -> Pool {
  var pool = Pool.new()
  talks = ["keynote", "panel", "workshop"].map(name => pool.add_variable(name, [9, 10, 11, 12]))
  pool.add_pairs(talks, [:different, :before, :adjacent])
  pool
}

type Reply = answer(Answer) | undo | other

// Returns none if the input has ended. The last answer may be a slip too, so the end has a prompt.
fn ask(question: Example?, edit input: io.Reader) -> Reply? {
  Console.print(match question {
    some(example) => "{example}. Is that acceptable? (y/n)"
    none => "That was the last question. Press Enter for the report, or u to take your answer back."
  })

  line = try input.read_line()
  match line.utf8_lossy().trim().lower_ascii() {
    "y" | "yes" => :answer(:accept)
    "n" | "no" => :answer(:refuse)
    "u" | "undo" => :undo
    else => :other
  }
}

// Starts again from every answer but the last.
fn undo(edit learner: Learner) {
  var answers = learner.report().history
  slip = answers.pop() else {
    Console.print("There's no answer to take back.")
    return
  }

  shown = slip.values.map(((name, value)) => "{name}={value}").join(", ")
  Console.print("Took back your answer about {shown}.")
  learner = Learner.new_from(morning(), Knowledge { answers })
}

fn print_list<T: Shown>(title: Str, items: [T]) {
  if items.is_empty() { return }
  Console.print("{title}:")
  for item in items { Console.print("  {item}") }
}

fn print_report(report: Report) {
  print_list("Your rules", report.confirmed)
  print_list("Your answers would be the same with or without", report.indistinguishable)
  print_list("Not settled yet", report.undecided)
  print_list("Refused for a reason that isn't in the pool", report.gaps)
  Console.print("Eliminated: {report.eliminated.size.with_noun("candidate", "candidates")}")
}

fn main() {
  Console.print(
    "Think of rules for three talks: at different hours, one before another, or adjacent."
  )
  Console.print("If an example leaves a talk out, judge only the talks that it shows.")
  Console.print("Type u to take back your last answer.")

  var learner = Learner.new(morning()), input = io.stdin()
  while ask(learner.question, edit input) is some(reply) {
    match reply {
      :undo => undo(edit learner)
      _ if learner.question is none => break
      :answer(answer) => learner.answer(answer)
      :other => {}
    }
  }

  print_report(learner.report())
}
