// You're the expert. Think of some rules for a morning's three talks, and answer y or n.
import acquire { Answer, Example, Learner, Pool, Report }
import io

fn morning() -> Pool {
  var pool = Pool.new()
  talks = ["keynote", "panel", "workshop"].map(name => pool.add_variable(name, [9, 10, 11, 12]))
  pool.add_pairs(talks, [:different, :before, :adjacent])
  pool
}

// Returns none if the input ends first.
fn ask(question: Example, edit input: io.Reader) -> Answer? {
  loop {
    Console.print("{question}. Is that acceptable? (y/n)")
    line = try input.read_line()
    match line.utf8_lossy().trim().lower_ascii() {
      "y" | "yes" => return :accept
      "n" | "no" => return :refuse
      else => {}
    }
  }
}

fn print_list<T: Shown>(title: Str, items: [T]) {
  if items.is_empty() { return }
  Console.print("{title}:")
  for item in items { Console.print("  {item}") }
}

fn print_report(report: Report) {
  print_list("Your rules", report.confirmed)
  print_list("Your answers would be the same with or without", report.indistinguishable)
  print_list("Not settled yet", report.undecided)
  print_list("Refused for a reason that isn't in the pool", report.gaps)
  Console.print("Eliminated: {report.eliminated.size.with_noun("candidate", "candidates")}")
}

fn main() {
  Console.print(
    "Think of rules for three talks: at different hours, one before another, or adjacent."
  )
  Console.print("If an example leaves a talk out, judge only the talks that it shows.")

  var learner = Learner.new(morning()), input = io.stdin()
  while learner.question is some(question) { learner.answer(ask(question, edit input) else break) }
  print_report(learner.report())
}
