# acquire

An expert can tell a good schedule from a bad one, but can't write down the rules. This Stet package works them out by asking. You declare variables and a pool of candidate constraints. It builds examples that obey what it has learned and break some undecided candidates, asks whether each is acceptable, and narrows each refusal to its cause with smaller examples.

Add it to a project with `stet add PATH/TO/THIS/FOLDER local/acquire`.

```stet
import local/acquire { Answer, Example, Pool, Variable }

// This stands in for a person, who wants the keynote before the panel.
fn expert(example: Example, keynote: Variable, panel: Variable) -> Answer {
  first = example.get(keynote) else return :accept
  second = example.get(panel) else return :accept
  if first < second { :accept } else { :refuse }
}

fn main() {
  var pool = Pool.new()
  keynote = pool.add_variable("keynote", [9, 10, 11, 12])
  panel = pool.add_variable("panel", [9, 10, 11, 12])
  lunch = pool.add_variable("lunch", [11, 12, 13])
  pool.add_pairs([keynote, panel, lunch], [:different, :before, :adjacent])
  pool.add(:single(lunch, :at_least(12)))

  report = acquire.learn(pool, example => expert(example, keynote, panel))
  Console.print("{report.confirmed}")          // [keynote before panel]
  Console.print("{report.indistinguishable}")  // [keynote different from panel]
  Console.print("{report.eliminated.size} eliminated, {report.gaps.size} gaps")  // 11 eliminated, 0 gaps
}
```

**An example may leave variables out.** The expert should refuse it only if the values that it shows already break a rule.

To play the expert yourself, run `stet build demo/main.stet -o tmp/demo && tmp/demo`. Type `u` to take back your last answer.

## Candidates
Values are Ints. A candidate that the pool already has is ignored.

| Constraint | Kinds |
|-|-|
| `:pair(a, relation, b)` | `:equal`, `:different`, `:before`, `:not_after`, `:adjacent`, `:not_adjacent`, `:apart(n)` (at least n apart) and `:within(n)` (at most n apart). `add_pairs` adds these for every two variables, in both directions. |
| `:single(a, limit)` | `:exactly(n)`, `:other_than(n)`, `:at_least(n)` and `:at_most(n)` |
| `:custom(Custom { name, variables, holds })` | Any number of variables. `holds` is a named `fn([Int]) -> Bool`, which gets their values in order. |

**A custom candidate is only broken once all of its variables are shown.** Take "at most three talks in an hour", on twelve talks. An expert who refuses on seeing just four in one hour gives a refusal that it can't explain. That's a gap, and [the limit on gaps](#the-two-limits) soon leaves the candidate undecided. So tell such an expert to apply that rule only when every one of its variables is shown, and to ignore it until then.

## The report
| Field | What it lists |
|-|-|
| `confirmed` | Known rules, and candidates that are the only explanation of some refusal. |
| `eliminated` | Candidates that an accepted example breaks. |
| `indistinguishable` | Candidates that no question can settle. Above, "different" can't be broken without breaking "before". |
| `undecided` | Candidates that a [limit](#the-two-limits) kept from being settled, or from getting their double checks. Before the questions end, it's all that isn't settled yet. |
| `gaps` | Refused examples that no remaining candidate explains, so the pool lacks a rule. |
| `alternatives` | Groups of unconfirmed candidates, of which at least one is a rule. If the pool also had `:not_after`, the expert above might mean "before", or both "different" and "not after". |
| `model` | What to give a solver: the confirmed constraints, and one from each group. If anything is undecided, it may lack a rule or have a guess. |
| `history` | Every answer, as names and values: the earlier ones as they were given, then the interview's own in order. |

## One question at a time
`learn` runs a whole session. If answers arrive as events, or the expert may leave early, use `Learner.new(pool)`. Show its `question` until that's none, call `answer(:accept)` or `answer(:refuse)` for each, and call `report()` at any time, as the demo does. The same pool, options, answers and offers always lead to the same questions. Another version of this package may ask different ones, so to resume a session, save its `history`.

## Offering a draft
`Learner.offer` puts your own example to the expert, at any point, even after the questions have ended. A draft is names and values, and may leave variables out.

```stet
import local/acquire { Example, Learner, Pool }

// This person won't have the panel at 10, which no candidate says.
fn is_refused(example: Example) -> Bool {
  example.entries().any(((talk, hour)) => talk.name == "panel" and hour == 10)
}

fn main() {
  var pool = Pool.new()
  for name in ["keynote", "panel", "lunch"] { _ = pool.add_variable(name, [9, 10, 11, 12]) }

  var learner = Learner.new(pool)
  learner.offer([("keynote", 9), ("panel", 10), ("lunch", 12)])
  while learner.question is some(question) {
    learner.answer(if is_refused(question) { :refuse } else { :accept })
  }

  Console.print("{learner.report().gaps}")  // [panel=10]
  learner.offer([("keynote", 11), ("panel", 10)]) catch why {
    Console.print("{why}")  // the draft has panel=10, which the expert has already refused
  }
}
```

The draft becomes the `question`, with just the values given. A question that it displaces counts as never asked, and may come up later. While refusals are being narrowed, earlier ones included, the draft waits, and comes straight after. Several drafts come in the order offered. The answer to one counts as any other does, and goes in the `history`. An unanswered draft isn't there, so offer it again if you [resume](#resuming). It may then be turned down, since resuming confirms rules that were only waiting for the draft's answer.

**A draft that can't be used is turned down.** `offer` then changes nothing, and fails with a `DraftError`, which prints as a sentence. The last four keep the promises that are made of every question.

| Failure | What's wrong |
|-|-|
| `:empty` | The draft shows no variable. |
| `:unknown_name(name)` | It shows a name that the pool doesn't have. |
| `:repeated_name(name)` | It shows a name twice. |
| `:undeclared_value(name, value)` | It shows a value that the variable wasn't declared with. |
| `:broken_rule(rule)` | It breaks a known rule, or another confirmed constraint. |
| `:already_refused(part)` | It contains an example that the expert refused, or equals it. |
| `:already_accepted` | An example that the expert accepted contains it, or equals it. |
| `:enough_gaps(variables)` | It gives new values to variables that have had [their share of gaps](#the-two-limits). |

**A draft is exempt from neither confirmed rules nor the limit on gaps.** To get one past them, start again from the `history`:
- If it breaks a rule that was confirmed by mistake, leave out the answers behind that rule, which are the refusals that break it. If it was given as a known rule, leave it out of those.
- If it fails with `:enough_gaps`, add the missing rule to the pool, or raise `gap_limit`.

The answers that are given while a draft waits may make it unusable too. It's then passed over when its turn comes, and `dropped_drafts()` lists it from then on, as a `DroppedDraft { draft, why }`.

## Starting from what's known
`learn_from` and `Learner.new_from` take a `Knowledge { rules, answers }` after the pool. Either field may be left out.

```stet
import json { Json }
import local/acquire { Answer, Answered, Example, Knowledge, Pool }

data Saved { answers: List<Answered> }

Saved is Json

// This person wants the keynote in the morning, and the panel in the afternoon.
fn expert(example: Example) -> Answer {
  for (talk, hour) in example.entries() {
    if talk.name == "keynote" and hour > 11 { return :refuse }
    if talk.name == "panel" and hour < 12 { return :refuse }
  }

  :accept
}

fn main() {
  var pool = Pool.new()
  keynote = pool.add_variable("keynote", [9, 10, 11, 12, 13, 14])
  panel = pool.add_variable("panel", [9, 10, 11, 12, 13, 14])
  pool.add_pairs([keynote, panel], [:different, :before])
  first = acquire.learn(pool, expert)
  Console.print("{first.gaps.size} gaps")  // 6 gaps

  // This text has only names, values and answers, and could go in a file.
  saved = json.encode(Saved { answers: first.history })

  // Later, the pool gains the two rules that it lacked, and lunch, whose rule is known.
  pool.add(:single(keynote, :at_most(11)))
  pool.add(:single(panel, :at_least(12)))
  lunch = pool.add_variable("lunch", [11, 12, 13])
  var answers = json.decode<Saved>(saved).answers
  answers.push(Answered { values: [("lunch", 12), ("panel", 14)], answer: :accept })
  given = Knowledge { rules: [:single(lunch, :exactly(12))], answers }

  second = acquire.learn_from(pool, given, expert)
  Console.print("{second.confirmed}")  // [keynote at most 11, panel at least 12, lunch exactly 12]
  Console.print("{second.history.size - given.answers.size} new questions")  // 0 new questions
}
```

**Known rules** are confirmed from the start, with no refusal or double check, and no question breaks one. One that isn't a candidate joins them, at the end. Repeats count once, as in a pool.

**Earlier answers** count just as the interview's own do, and a repeated one counts once. Each is an `Answered`, which has an example as names and values, and may leave variables out. Variables are matched by name, so a `history` can begin an interview whose pool has other candidates, more variables, or another order. To withdraw a slip, leave that answer out, as the demo does. If the pool has every rule and neither interview reaches a limit, starting again from a finished one's history, with the same pool, known rules and options, asks nothing and sorts the candidates the same way.

An earlier refusal is narrowed to its cause, and only then counts toward double checks and `gap_limit`. No questions are spent on one that contains a smaller refusal, that breaks a confirmed constraint or a whole group of alternatives, or that gives new values to variables that have had their share of gaps. So a second fault in a bad schedule may go unnoticed. If no remaining candidate explains it, it's listed as a gap as it stands, or a part of it is.

The last earlier refusal is the exception, since a [resume](#resuming) may have cut its narrowing short. It's narrowed first, whoever brought it, unless it contains a smaller refusal, breaks a known rule, or has a smaller part that breaks a confirmed constraint.

**The interview doesn't begin** if what was given is at fault. It fails with a `KnowledgeError`, which prints as a sentence. An answer's `place` counts from 1.

| Failure | What's wrong |
|-|-|
| `:bad_rule(rule, why)` | A known rule has no variables, or another pool's. |
| `:empty_answer(place)` | An answer shows no variable. |
| `:unknown_name(place, name)` | It shows a name that the pool doesn't have. |
| `:repeated_name(place, name)` | It shows a name twice. |
| `:undeclared_value(place, name, value)` | It shows a value that the variable wasn't declared with. |
| `:broken_rule(place, rule)` | It accepts an example that breaks a known rule. |
| `:contradiction(refusal, acceptance)` | The answer at the first place refuses an example, and the one at the second accepts one that contains it. |

## Resuming
To resume is to start again from a report's `history`, with the same pool, known rules and options. A server can do that after each answer. Narrowing that a resume cuts short is finished, and counts as it would have, unless that would show the expert something that breaks a confirmed rule. The questions may differ, and there may be more: resumed after each answer, four talks in one room take 74 in place of 70, and twenty take 2,683 in place of 1,590. Each resume also repeats the [full searches](#cost) made so far, so keep the `Learner` if those are slow.

If the pool has every rule and neither interview reaches a limit, resuming at any point keeps every confirmed rule.

Otherwise no answer is lost, but a confirmation can be. That only happens to a rule with fewer than `refusals_to_confirm` refusals, which was confirmed because no way to break it was left. Some ways may have been skipped as bound to be refused for another reason, which later answers have put in doubt. Or a limit may now keep it from being shown that none is left. The rule is then undecided again, and a question or a draft may break it. To keep such a rule, give it as a known rule.

## When the pool lacks a rule
No question is asked just to look for a missing rule. One is only noticed if some question happens to break it, so a report with no gaps doesn't show that the pool is complete. To try a schedule that you care about, [offer it](#offering-a-draft). A missing rule can also be mistaken for a candidate on the same variables, as when "at least 3 apart" is taken for "before". Then `confirmed`, `indistinguishable`, `alternatives` and `model` may all be wrong. To make that less likely, a candidate isn't confirmed until it has been broken in five refused examples, or in every way that's left. Those *double checks* can still be fooled, since five refusals may all happen to break the wrong candidate. `Options { refusals_to_confirm: n }`, the last argument of each call that starts an interview, changes that. Use 1 if you trust the pool. `Int.max_value()` rules the mistake out, at the price of a question for each way to break a rule.

## The two limits
Both are fields of `Options`, and can be any number from 1 up.

| Option | Default | What it limits |
|-|-:|-|
| `gap_limit` | 5 | A gap doesn't end the session. But once this many narrowed ones show exactly the same variables, a question only shows all of those with values that one accepted example showed together. A refusal that's being narrowed is still narrowed to its cause. It also stops a wide candidate, as below. |
| `search_limit` | 2,500,000 | A candidate with at most this many combinations of values is always searched in full, as one on two variables with 1,440 values each is. Any other search gives up once it has read ten times this many values. That takes a few tenths of a second, unless a custom `holds` is slow. The clock plays no part. |

**The limit on gaps also stops a candidate whose parts keep being refused.** Count the narrowed gaps that show two or more of its variables, but not all of them, and no others. Once there are `gap_limit` of those, and they don't all show the same variables, no more questions are asked to settle it. That counts as reaching the limit. It can only happen to a custom candidate on three or more variables, and it turns down no draft.

A candidate that either limit keeps from being settled, or from getting its double checks, is listed as `undecided`. An accepted example that breaks it still eliminates it. The rest of the pool is still worked out, so a report may have both undecided and indistinguishable candidates.

**An undecided candidate may or may not be a rule,** even if it's in the `model`. To settle it:
- If it's a custom candidate, and the gaps are parts of examples that would break it, tell the expert to [wait for all of its variables](#candidates). Then start again, and leave out the refusals that didn't wait.
- If there are other gaps on its variables, add the missing rule to the pool and ask again. Raising `gap_limit` may settle it too, but can cost a question for each value that the rule forbids.
- Otherwise it, or a candidate on some of its variables, was too large to search. Raise `search_limit`, give those variables fewer values, or split it into candidates on fewer variables.
- Or show the expert the candidate itself, and ask whether it's a rule.

## Cost
These are from test/large.stet. The time is for the whole session.

| Problem | Variables | Values each | Candidates | Rules | Questions | Time |
|-|-:|-:|-:|-:|-:|-:|
| A day | 8 | 8 | 112 | 6 | 78 | under 1 ms |
| A day, by the minute | 20 | 1,440 | 760 | 20 | 311 | 0.3 s |
| A conference | 100 | 40 | 19,800 | 100 | 1,743 | 0.4 s |
| Sudoku | 81 | 9 | 19,440 | 810 | 8,903 | 1.6 s |

In test/resumed.stet, forty talks in one room take 6,457 questions, and starting again from that history takes 0.3 s. Bad schedules alone don't shorten an interview, since narrowing one takes questions: with 2,000 of them, the same problem takes about 7,100.

In test/missing.stet, twenty talks take about as long when the pool lacks their rule as when it has it: 0.6 s with 288 values each, and 12 s by the minute. It can take a few times longer if the missing rule is mistaken for others, and leaves more candidates to search in full.

In test/drafts.stet, an interview with 2,000 drafts of forty talks takes 0.2 s. Each draft is compared with the answers so far, so 100,000 take half a minute and 1.4 GB.

Thresholds are searched roughly by halving, in whatever order they were added. With "at least m" for every minute of the day, a talk takes about 15 questions, and with "at most m" too, about 30. A narrow window takes more, since some value in it has to be found first.

Showing that no question can settle a candidate means trying every combination of its own variables' values, unless it's the only explanation of a refusal. That takes a few seconds for each hundred million, which is why `search_limit` cuts it short. Narrowing has no limit, so a rule on many variables takes many questions: about 100 for a total of twelve, and 500 for one of forty.

## What's proved
**Constraints.** `is_broken_by` matches a separate definition of each kind, for any Ints. An example only breaks a constraint if it shows all of its variables, and no other variable matters. Another pool's variable is never given a value, unless it has the same name and position in both pools. The claims all use that definition, `Constraint.forbids`.

**A `Pool`.** A variable gets just the values that it was declared with. `add` only leaves a candidate out if the pool has an equal one, or one that forbids the same examples.

**A `Learner`, whatever the answers are.** A *cause* is a refused example that has been narrowed. Earlier answers count as answers.
- If `new_from` succeeds, each known rule is confirmed, or else the candidate that it repeats is, and only known rules join the candidates. It has every earlier acceptance, every earlier refusal or a refused part of it, and no other answer, with each value given to the variable of that name.
- The `history` begins as the earlier answers, and each answer adds one entry at its end.
- Apart from the last, narrowing by questions never begins on an earlier refusal of [the three kinds above](#starting-from-whats-known). The last isn't left waiting, unless it contains a smaller refusal, breaks a known rule, or has a smaller part that breaks a confirmed constraint. When the questions end, every refusal that isn't of the three kinds has been narrowed.
- No question breaks a known rule or another confirmed constraint, is empty, or contains a refused example. A draft is checked for this before it's asked. The interview's own questions need no such check.
- Once `gap_limit` narrowed gaps show exactly the same variables, a question only shows all of those with values that one accepted example had, unless it's a part of the refusal that's being narrowed.
- A candidate is reported as eliminated exactly when an accepted example breaks it, and no answer changes one that's eliminated or confirmed.
- A confirmed candidate that isn't a known rule is the only remaining one that some cause breaks. Either `refusals_to_confirm` different causes break it, or, when it was confirmed, each way to break it contained a cause or an earlier refusal, broke another confirmed constraint, or broke every explanation of a cause with fewer variables.
- A cause with several values has been accepted without each one of them.
- No refusal is dropped, unless a part of it is refused in its place. The gaps are exactly the kept refusals that no remaining candidate explains.
- Each candidate is in exactly one of the report's first four lists. `indistinguishable` is empty until the questions end.
- When they end, `undecided` is empty, unless some variables have had their share of gaps, a share is [spread over one candidate's variables](#the-two-limits), or a search gave up. A search only gives up if some candidate has more than `search_limit` combinations of values.
- An indistinguishable candidate isn't the only explanation of any cause, and whatever breaks it breaks a known rule, contains a cause or breaks every explanation of one. It has had its double checks, just as a confirmed one has. That holds when a limit is reached too, so stopping a candidate never settles it.
- The `alternatives` are exactly the explanations of the causes that aren't gaps and that no confirmed constraint explains.
- The `model` has every confirmed constraint and a member of each group, and nothing from outside those. No accepted example breaks it, and every cause that isn't a gap does.

**Drafts.** All of that holds whatever drafts are offered, and a draft counts as a question. So an accepted one eliminates what it breaks.
- `offer` succeeds exactly when none of the faults in its table applies. If it fails, the `Learner` is just as it was. If it succeeds, nothing is confirmed or eliminated, and no answer or narrowing changes. An interview that had ended is open again, so its indistinguishable candidates are listed as undecided until it ends.
- A draft that's taken joins the end of the line, with each value given to the variable of that name. Whenever no refusal is being narrowed, the first in line is the question. An offer never displaces a draft or a question that's narrowing a refusal.
- Drafts keep their order, and one only leaves the line when it's answered or listed as dropped. It's only dropped if one of the last four faults applies when its turn comes.
- A refused question, draft or not, goes on being narrowed until it, or a refused part of it, is a cause.

**`learn`, in terms of what `ask` answered** (acquire.stet). It lists each candidate once. It leaves none undecided, unless `gap_limit` of its gaps show exactly the same variables or are spread over one candidate's, or some candidate has more than `search_limit` combinations. It eliminates exactly those that an accepted example breaks. Each gap is a refusal that only eliminated candidates explain, and each such refusal contains a gap. The same holds for `learn_from`, with the earlier answers counted too. It also never shows `ask` an example that breaks a known rule or contains an earlier refusal.

**If all of an expert's rules are in the pool.** Suppose too that they never slip: they refuse an example exactly when the values that it shows break a rule. Then only their rules are confirmed, none of them is eliminated, each group of alternatives has one, and there are no gaps. That holds for `learn` and `learn_from`, and for a `Learner` whenever they stop (src/proved.stet), if any known rules and earlier answers are true too. If the questions end with nothing undecided, the `model` judges every example as they do, including those that they were never shown.

**Where the proofs stop.** They're about calls that return, so they don't show that a session ends or never panics. A custom `holds` that panics will end it. They say nothing of how many questions or how much time it takes. Once either limit is reached, they don't say which candidates are left undecided, or how many. "Every example" means those that use the declared values. The proofs here don't cover your own `ask` and `holds`. To have a claim proved for those, state it on your function that calls the package.

**Checked at run time:** `answer` is only called when there's a question, and indexes and sums are in range. `Evidence.confirm` also tests, each time, that the candidate is the only explanation of a cause. An earlier refusal that's taken up for narrowing is tested to still need a question. Each of these panics if it fails.

**Only tested,** mostly over whole sessions in random worlds (tests/rules.tests). Small worlds are checked against every example. Wide ones have up to 14 variables, and whole rules that are missing from the pool.
- The questions end without a panic, use only declared values, and never ask about part of an accepted example, earlier ones included.
- Which starts are refused, and what the failure says.
- Which reason is given for turning a draft down, and that a displaced question doesn't steer the next one (tests/drafts.tests). The random sessions are run with random drafts too.
- The history's own entries have the names and values that were asked about, and starting again from a finished one asks nothing.
- Resuming keeps the confirmed rules as described, and however often it's done, each of the interview's own refusals is narrowed (tests/resuming.tests too).
- A wide candidate whose parts are refused is stopped after its share of gaps, and ends undecided (tests/limits.tests).
- An earlier refusal becomes a cause as soon as other answers have narrowed it, and many bad schedules don't flood the expert (tests/knowledge.tests).
- `learn` shows `ask` just the questions that a `Learner` would, and passes its answers and failures on unchanged.
- If the pool has every rule, each candidate only takes a few questions, in pools that mix candidates of one, two and three variables (tests/cost.tests).
- Candidates that each imply the next, such as thresholds, take a few dozen questions in any order.
- A rule that has no rival and is easy to break is confirmed quickly. That's tested for "all different" and "an even total" on up to 22 variables, and for two variables with 86,400 values. A limit on a total can be left undecided with no question asked, as one on 16 variables with 1,440 values is.
- A missing rule's gaps show just that rule's variables, and with `refusals_to_confirm: Int.max_value()`, no confirmed or indistinguishable candidate forbids an example that the expert would accept, even if a limit is reached.
- The limit on gaps only leaves undecided the candidates that it blocks, and the rest of the pool is still worked out.
- A new gap only reopens the candidates that have all of its variables (src/learner.tests).
- A search gives up only after the work described above, and isn't repeated at every question. Sessions with wide candidates take at most two seconds for each (tests/limits.tests and test/wide.stet).
- `gap_limit` and `refusals_to_confirm` are five by default, and a lone candidate takes no more refusals than `refusals_to_confirm` asks for.
- What a pool refuses, which repeats it notices, `add_pairs`, reading, listing and printing an example's values, printing a constraint, replaying answers, and the numbers of questions above.
