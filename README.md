# acquire

An expert can tell a good schedule from a bad one, but can't write down the rules. This Stet package works them out in an *interview*, which shows the expert examples and asks whether each is acceptable.

You give it a *pool*. That has the variables, such as the hour of each talk, and the *candidates*, which are constraints that might be the expert's rules. You get back a report on which of them are.

## A first interview
Add the package to your project with `stet add PATH/TO/THIS/FOLDER local/acquire`. Then put this in src/main.stet, and run `stet run src/main.stet`.

```stet
import local/acquire { Answer, Example, Pool, Variable }

// This stands in for a person, who wants the keynote before the panel.
fn expert(example: Example, keynote: Variable, panel: Variable) -> Answer {
  first = example.get(keynote) else return :accept
  second = example.get(panel) else return :accept
  if first < second { :accept } else { :refuse }
}

fn main() {
  var pool = Pool.new()
  keynote = pool.add_variable("keynote", [9, 10, 11, 12])
  panel = pool.add_variable("panel", [9, 10, 11, 12])
  lunch = pool.add_variable("lunch", [11, 12, 13])
  pool.add_pairs([keynote, panel, lunch], [:different, :before, :adjacent])
  pool.add(:single(lunch, :at_least(12)))

  report = acquire.learn(pool, example => expert(example, keynote, panel))
  Console.print("confirmed: {report.confirmed}")
  Console.print("indistinguishable: {report.indistinguishable}")
  Console.print("eliminated: {report.eliminated.size}")
}
```
```text
confirmed: [keynote before panel]
indistinguishable: [keynote different from panel]
eliminated: 11
```

**An example may leave variables out.** The expert should refuse it only if the values that it shows already break a rule.

To play the expert yourself, run `stet build demo/main.stet -o tmp/demo && tmp/demo` in this folder.

### What the answers lead to
When the expert accepts an example, every candidate that it breaks is *eliminated*.

When the expert refuses one, the interview *narrows* it by asking about smaller parts. That ends with a *cause*: values that are refused together, and accepted without any one of them. The remaining candidates that a refusal breaks are said to *explain* it. If there are none, the refusal is a *gap*, which shows that the pool lacks a rule.

A candidate that's the only explanation of a cause could still be taking the blame for a missing rule. So the interview *double-checks* it, by asking about other ways to break it. It's *confirmed* once five causes break it, or no way is left that would say anything about it.

### The report
| Field | What it lists |
|-|-|
| `confirmed` | The candidates that were found to be rules, and any rules that you gave as known. |
| `eliminated` | The candidates that an accepted example breaks. |
| `indistinguishable` | The candidates that no question can settle. Above, "different" can't be broken without breaking "before". |
| `undecided` | The candidates that a [limit](#the-two-limits) kept from being settled or double-checked. Until the questions end, it has all that aren't settled yet. |
| `gaps` | The refusals that no remaining candidate explains. |
| `alternatives` | Groups of unconfirmed candidates. At least one in each group is a rule, but the answers don't say which. |
| `model` | What to give a solver: the confirmed constraints, and one from each group. If anything is undecided, it may lack a rule or have a guess. |
| `history` | Every answer in order, as names and values. Save it to [resume](#resuming) later. |

## Candidates
Values are Ints. A candidate that the pool already has is ignored.

| Constraint | Kinds |
|-|-|
| `:pair(a, relation, b)` | `:equal`, `:different`, `:before`, `:not_after`, `:adjacent`, `:not_adjacent`, `:apart(n)` (at least n apart) and `:within(n)` (at most n apart). `add_pairs` adds these for every two variables, in both directions. |
| `:single(a, limit)` | `:exactly(n)`, `:other_than(n)`, `:at_least(n)` and `:at_most(n)` |
| `:custom(Custom { name, variables, holds })` | Your own, on any number of variables. `holds` is a named `fn([Int]) -> Bool`, which gets their values in order. |

**A custom candidate is only broken once all of its variables are shown.** Take "at most three talks in an hour", on twelve talks. If the expert refuses on seeing just four talks in one hour, that's a gap, and the candidate is soon left undecided. So tell the expert to ignore such a rule until every one of its variables is shown.

## One question at a time
`learn` runs a whole interview. If the answers arrive as events, or the expert may leave early, use a `Learner`. Show its `question` and call `answer`, until the question is none. Answering after that panics. You can call `report` at any time.

A `Learner` can also ask about a *draft*, which is an example of your own. You can `offer` one at any point, even after the questions have ended.

```stet
import local/acquire { Example, Learner, Pool }

// This person won't have the panel at 10, which no candidate says.
fn is_refused(example: Example) -> Bool {
  example.entries().any(((talk, hour)) => talk.name == "panel" and hour == 10)
}

fn main() {
  var pool = Pool.new()
  for name in ["keynote", "panel", "lunch"] { _ = pool.add_variable(name, [9, 10, 11, 12]) }

  var learner = Learner.new(pool)
  learner.offer([("keynote", 9), ("panel", 10), ("lunch", 12)])
  while learner.question is some(question) {
    learner.answer(if is_refused(question) { :refuse } else { :accept })
  }

  Console.print("gaps: {learner.report().gaps}")
  learner.offer([("keynote", 11), ("panel", 10)]) catch why { Console.print("{why}") }
}
```
```text
gaps: [panel=10]
the draft has panel=10, which the expert has already refused
```

The same pool, options, answers and offers always lead to the same questions, though another version of this package may ask different ones.

## When the pool lacks a rule
No question is asked just to look for a missing rule. One is only noticed if some question happens to break it, so a report with no gaps doesn't show that the pool is complete. To try a schedule that you care about, offer it as a draft.

A missing rule can also be mistaken for a candidate on the same variables, as when "at least 3 apart" is taken for "before". Then `confirmed`, `indistinguishable`, `alternatives` and `model` may all be wrong. Double checks make that less likely, but five refusals may all happen to break the wrong candidate.

To ask for another number than five, pass `Options { refusals_to_confirm: n }` as the last argument of the call that starts the interview. Use 1 if you trust the pool. `Int.max_value()` rules the mistake out, at the price of a question for each way to break a rule.

## The two limits
Two more fields of `Options` keep an interview from running too long. Each can be any number from 1 up.

**`gap_limit`, which is 5 by default,** spares the expert from going through every value that a missing rule forbids. It counts narrowed gaps, in two ways:
- Once that many show exactly the same variables, those are *closed*. Except to finish narrowing, a question then only shows all of them with values that one accepted example showed together.
- Once that many each show two or more of a candidate's variables, but not all of them and no others, the candidate is *stopped*, unless they all show the same ones. No more questions are asked to settle it, but a draft may still show its variables. This can only happen to a custom candidate on three or more variables.

**`search_limit`, which is 2,500,000 by default,** bounds the search for a way to break a candidate. One with at most that many combinations of values, such as two variables with 1,440 values each, is always searched in full. Any other search gives up once it has read ten times that many values. That takes a few tenths of a second, unless a custom `holds` is slow, and the clock plays no part. Even an easy rule can be left undecided with no question asked, as a limit on the total of 16 variables with 1,440 values is.

A candidate that either limit keeps from being settled or double-checked is `undecided`. An accepted example can still eliminate it, and the rest of the pool is still worked out. **It may or may not be a rule,** even if it's in the `model`. To settle it:
- If it's a custom candidate, and the gaps are parts of examples that would break it, tell the expert to wait for all of its variables. Then [start again](#starting-from-whats-known) without the refusals that didn't wait.
- If there are other gaps on its variables, add the missing rule to the pool and start again. Raising `gap_limit` may settle it too, but can cost a question for each value that the rule forbids.
- Otherwise it, or a candidate on some of its variables, was too large to search. Raise `search_limit`, give those variables fewer values, or split it into candidates on fewer variables.
- Or show the expert the candidate itself, and ask whether it's a rule.

## Starting from what's known
`learn_from` and `Learner.new_from` take a `Knowledge { rules, answers }` after the pool. Either field may be left out.

```stet
import json { Json }
import local/acquire { Answer, Answered, Example, Knowledge, Pool }

data Saved { answers: List<Answered> }

Saved is Json

// This person wants the keynote in the morning.
fn expert(example: Example) -> Answer {
  is_late = example.entries().any(((talk, hour)) => talk.name == "keynote" and hour > 11)
  if is_late { :refuse } else { :accept }
}

fn main() {
  var pool = Pool.new()
  keynote = pool.add_variable("keynote", [9, 10, 11, 12, 13, 14])
  panel = pool.add_variable("panel", [9, 10, 11, 12, 13, 14])
  pool.add_pairs([keynote, panel], [:different, :before])
  first = acquire.learn(pool, expert)
  Console.print("gaps: {first.gaps}")
  saved = json.encode(Saved { answers: first.history })  // This text could go in a file.

  // Later, the pool gains the rule that it lacked, and lunch, whose rule is known.
  pool.add(:single(keynote, :at_most(11)))
  lunch = pool.add_variable("lunch", [11, 12, 13])
  given = Knowledge {
    rules: [:single(lunch, :exactly(12))],
    answers: json.decode<Saved>(saved).answers,
  }

  Console.print("confirmed: {acquire.learn_from(pool, given, expert).confirmed}")
}
```
```text
gaps: [keynote=13]
confirmed: [keynote at most 11, lunch exactly 12]
```

**Known rules** are confirmed from the start, and no question breaks one. One that isn't a candidate joins them, at the end. A repeated rule counts once.

**Earlier answers** count just as the interview's own do, and a repeated one counts once. They can come from a `history`, or you can write one, as in `Answered { values: [("panel", 14)], answer: :accept }`. Variables are matched by name, so the new pool may have other candidates, more variables or another order. To withdraw a slip, leave that answer out.

An earlier refusal only counts toward double checks and `gap_limit` once it has been narrowed. It's *set aside*, with no questions, if it contains a smaller refusal, breaks a confirmed constraint or a whole group of alternatives, or gives new values to closed variables. So a second fault in a bad schedule may go unnoticed. The last earlier refusal is narrowed first, since its narrowing may have been cut short. That one is only set aside if it contains a smaller refusal, breaks a known rule, or has a smaller part that breaks a confirmed constraint.

If what you give is at fault, the call fails with a `KnowledgeError`, which prints as a sentence. An answer's `place` counts from 1.

| Failure | What's wrong |
|-|-|
| `:bad_rule(rule, why)` | A known rule has no variables, or another pool's. |
| `:empty_answer(place)` | An answer shows no variable. |
| `:unknown_name(place, name)` | It shows a name that the pool doesn't have. |
| `:repeated_name(place, name)` | It shows a name twice. |
| `:undeclared_value(place, name, value)` | It shows a value that the variable wasn't declared with. |
| `:broken_rule(place, rule)` | It accepts an example that breaks a known rule. |
| `:contradiction(refusal, acceptance)` | The answer at the first place refuses an example, and the one at the second accepts one that contains it. |

### Resuming
To *resume* is to start again from a report's `history`, with the same pool, known rules and options. A server can do that after each answer. Narrowing that was cut short is finished and counts as it would have, unless that would show the expert something that breaks a confirmed constraint. There may be more questions: twenty talks in one room take 2,683 in place of 1,590, if they're resumed after each answer. Each resume also repeats the full searches made so far, so keep the `Learner` if those are slow.

If the pool has every rule and neither interview reaches a limit, resuming keeps every confirmed rule, and resuming a finished interview asks nothing. Otherwise no answer is lost, but a rule that was confirmed with fewer than `refusals_to_confirm` refusals can become undecided again, so that a question or a draft may break it. To keep such a rule, give it as a known rule.

## More about drafts
A draft becomes the question at once, with just the values given. It only waits for narrowing, and for the drafts that were offered before it. Its answer counts as any other does, and a question that it displaces may come up later.

A draft that can't be used is *turned down*. Then `offer` changes nothing, and fails with a `DraftError`, which prints as a sentence.

| Failure | What's wrong |
|-|-|
| `:empty` | The draft shows no variable. |
| `:unknown_name(name)` | It shows a name that the pool doesn't have. |
| `:repeated_name(name)` | It shows a name twice. |
| `:undeclared_value(name, value)` | It shows a value that the variable wasn't declared with. |
| `:broken_rule(rule)` | It breaks a known rule, or another confirmed constraint. |
| `:already_refused(part)` | It contains an example that the expert refused, or equals it. |
| `:already_accepted` | An example that the expert accepted contains it, or equals it. |
| `:enough_gaps(variables)` | It gives new values to closed variables. |

To get a draft past a mistaken rule, start again without the refusals that break that rule, or without the rule if you gave it as known. To get one past `:enough_gaps`, add the missing rule to the pool or raise `gap_limit`, and start again.

A waiting draft is judged again when its turn comes. If it's turned down then, `dropped_drafts()` lists it with the reason. An unanswered draft isn't in the `history`, so offer it again if you resume. It may then be turned down, since resuming confirms the rules that were only waiting for its answer.

## Cost
These are whole interviews, from test/large.stet.

| Problem | Variables | Values each | Candidates | Rules | Questions | Time |
|-|-:|-:|-:|-:|-:|-:|
| A day | 8 | 8 | 112 | 6 | 78 | under 1 ms |
| A day, by the minute | 20 | 1,440 | 760 | 20 | 311 | 0.3 s |
| A conference | 100 | 40 | 19,800 | 100 | 1,743 | 0.4 s |
| Sudoku | 81 | 9 | 19,440 | 810 | 8,903 | 1.6 s |

- Narrowing has no limit, so a rule on many variables takes many questions: about 100 for a total of twelve, and 500 for one of forty. Giving bad schedules as earlier answers doesn't shorten an interview, since they have to be narrowed too.
- Showing that a candidate is indistinguishable takes a full search of its variables' values, at a few seconds for each hundred million combinations.
- With "at least m" for every minute of the day, in any order, a talk takes about 15 questions, and with "at most m" too, about 30. A narrow window takes more, since some value in it has to be found first.
- A missing rule usually adds little time. It can take a few times longer if it's mistaken for other rules, which leaves more candidates to search in full.
- Each draft is compared with the answers so far. With forty talks, 2,000 drafts take 0.2 s, but 100,000 take half a minute and 1.4 GB.

## What's proved
These hold for a `Learner`, whatever the answers, known rules and drafts are.
- Each candidate is in exactly one of the report's first four lists. It's eliminated exactly when an accepted example breaks it, and no answer changes one that's eliminated or confirmed.
- No question is empty, breaks a confirmed constraint or contains a refused example. None gives new values to closed variables, except to finish narrowing. A draft is checked for all this before it's asked.
- Known rules are confirmed from the start. Any other confirmed candidate is the only explanation of a cause, and has had its double checks.
- An indistinguishable candidate has had its double checks too, even if a limit was reached. Whatever breaks it breaks a known rule, contains a cause, or breaks every explanation of one.
- A refused question is narrowed until it, or a part of it, is a cause. By the end, each earlier refusal has been narrowed or set aside.
- A refusal is kept unless a part of it is refused in its place. The gaps are exactly the kept refusals that no remaining candidate explains.
- When the questions end, nothing is undecided unless some variables are closed, a candidate is stopped, or one has more combinations than `search_limit`.
- The `model` has the confirmed constraints, a member of each group, and nothing from outside those. No accepted example breaks it.
- The `history` begins with the earlier answers, and each answer adds one entry.
- `offer` fails exactly when a fault in its table applies, and then changes nothing. Drafts keep their order, and each waits until it's answered or listed as dropped.
- `is_broken_by` matches a separate definition of each kind of constraint. A pool gives a variable just its declared values, and only ignores a candidate that repeats another.

For `learn` and `learn_from` themselves, it's proved that the report lists each candidate once, and that `eliminated`, `gaps` and `undecided` follow from what `ask` answered in the same way. `learn_from` also confirms each known rule, and never shows `ask` an example that breaks one or contains an earlier refusal.

**More is proved of all three if the pool has all of the expert's rules,** the expert never slips, and any known rules and earlier answers are true. Then only the expert's rules are confirmed, none of them is eliminated, each group of alternatives has one, and there are no gaps. If the questions end with nothing undecided, the `model` judges every example of the declared values as the expert would.

The proofs are about calls that return. They don't show that an interview ends or never panics, or say how long it takes, or which candidates a limit leaves undecided. They don't cover your own `ask` and `holds`, and a `holds` that panics ends the interview. To have a claim proved for those, state it on your function that calls the package.

Some things are checked on every call, and panic if they fail: indexes and sums are in range, a candidate that's being confirmed is the only explanation of a cause, and an earlier refusal that's taken up for narrowing still needs a question.

## What's only tested
Most of these are checked against brute force, over whole interviews with random pools and experts (tests/rules.tests).
- The questions end without a panic, use only declared values, and never ask about part of an accepted example.
- `learn` asks just what a `Learner` would, and passes on any failure of `ask`.
- The `history` has the names and values that were asked about.
- Resuming does what's described above.
- A faulty pool or `Knowledge` makes the call fail, and each failure gives the right reason.
- With `refusals_to_confirm: Int.max_value()`, no confirmed or indistinguishable candidate forbids an example that the expert would accept, even if the pool lacks a rule.
- A candidate is stopped, and a search gives up, just when they should. The limit on gaps only leaves undecided the candidates that it blocks.
- The numbers of questions and the times stay within bounds. The scripts in test/ and slow/ run large problems, and the examples on this page.
- The defaults, `add_pairs`, and the printing of examples and constraints are as described.

To run the proofs and the tests, use `stet prove` and `stet test --scripts`.
