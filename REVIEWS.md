# Reviews

## 2027-01-08, at ebcd113
I read the code and its claims, and called the package from another project. I tried README.md's
three examples; odd names and extreme Ints through JSON and a restart; drafts after the end and
across a resume; 20,000 bad schedules; budgets on 3 to 200 variables; and days by the minute, with
and without a missing rule, and with the candidates in either order. The demo got 1,500 random
experts who slip and undo, and empty, invalid and huge input. I saw no panic, no lost answer, and no
wrong report when the pool had every rule. Both bugs are about cost.

Below, options are the defaults, talks are t0, t1 and so on, and "by the minute" means the values 0
to 1,439. Times are from `stet build`, with up to four runs at once on four cores.

### Bug 1: the expert is led through every forbidden minute, if the candidates are in rising order
- **Input:** eight talks by the minute. For each talk in turn, and each m from 0 up to 1,439, add
  `:single(talk, :at_least(m))`. The expert wants every talk at 540 or later, so the pool has every
  rule.
- **Right answer:** a few dozen questions for each talk at most, in seconds. The same candidates,
  added from 1,439 down to 0, take **141 questions and 5 s**. Rising order is the usual way to write
  that loop, nothing warns against it, and nobody would sit through the questions below.
- **What it did:** **4,334 questions and 256 s**, to confirm the same eight rules. It asks t0=0,
  t0=1, t0=2 and so on, and each is refused. Neither limit stops it.
- **Smaller:** one talk takes 541 questions and 25 s, against 15 and 0.8 s. Eight talks with the
  values 0 to 287, and a rule of 108 or later, take 878 questions against 108.

### Bug 2: a missing rule turns an interview of seconds into one of minutes
- **Input:** twenty talks by the minute, with `add_pairs` of
  `[:different, :before, :apart(15), :apart(30), :apart(60)]`. The expert wants every two at least 45
  apart, which the pool lacks.
- **Right answer:** about the time that it takes with `:apart(45)` in the pool too, which is **38 s**
  for 1,908 questions, and at most 0.12 s for one `answer`. README.md's "a few seconds for each
  hundred million" combinations comes to about that, for the 443 candidates that end up
  indistinguishable. A pool that lacks a rule is one of SPEC.md's own cases.
- **What it did:** **493 s** for 1,931 questions, and a single `answer` took 17 s.
- **Smaller:** the same talks with `[:different, :before, :adjacent]`, and an expert who wants every
  two in order and at least 30 apart, take 108 s. With `:apart(30)` in the pool they take 23 s. With
  `:not_after` added instead, twelve talks take 87 s, and twenty hadn't ended after nine minutes.

### For the owner to decide
README.md or NOTES.md allows each of these, but each could hurt a user.

1. **Should a draft be exempt from `gap_limit`?** Take eight talks with the hours 0 to 23, and
   `[:different, :before, :adjacent]`. The expert wants them all different, and from 9 to 16. The
   questions end with 40 gaps and nothing confirmed. Then 100 out of 100 random schedules that the
   expert would accept were turned down with `:enough_gaps`. So drafts stop working just when the
   pool lacks a rule, which is what they're for.
2. **Should a draft be able to challenge a learned rule?** Take twenty talks by the minute, with
   those three relations, and an expert who only wants every two at least 20 apart. "t12 before t5"
   and "t13 before t9" are confirmed, and neither is a rule. Any draft that would show that is
   turned down with `:broken_rule`.
3. **Should resuming keep the place of a waiting draft?** Two talks take 0 to 7, the only candidate
   is "t0 before t1", and the real rule is "not after". Offer t0=7 with each t1 from 0 to 4, and
   then t0=3, t1=3. Uninterrupted, the last draft eliminates the candidate. Resume from the history
   just before answering it, and offer it again as README.md says: the false rule has been
   confirmed, and the draft is turned down.
4. **Should a search give up on a rule that half of all examples break?** Sixteen talks by the
   minute have one candidate, that their total is at most 11,512. No question is asked, and it's
   left undecided. So it is for 17 to 22 talks, and for 50 variables with the values 0 to 7 and a
   total of at most 175. For the sixteen, a hundred times the `search_limit` settles it. README.md
   said that such a rule is confirmed quickly, and now gives this exception.
5. **Should a report warn that a rule may be missing, though it has no gaps?** Eight talks take 0 to
   59, with the same three relations, and the expert wants every two at least 2 apart. The report
   confirms 28 "different" rules, with no gap and nothing undecided, so its `model` allows schedules
   that the expert refuses. Likewise, an earlier refusal that breaks a known rule and a missing one
   gives no question and no gap.
6. **Does narrowing need a limit, or to be faster?** One total of 120 variables with the values 0 to
   7 takes 3,570 questions and 166 s, and one of 200 hadn't ended after nine minutes. One of forty
   takes 1 s.

## 2027-01-08, second review, at fe756e8
I looked where the first review didn't, calling the package from another project. I tried resuming
in the middle of an interview, once and repeatedly; experts who judge a partial example by a wide
rule; 4,950 known rules; 20,000 good schedules; 1,000 variables; drafts after a day by the minute;
and `stet prove deps` from the caller. I ran 60,000 random interviews that mix drafts, known rules,
resumes and custom candidates, 40,000 of them with every rule in the pool. In those I saw no panic,
no repeated question, and no breach of rule 17.

I found three more bugs, numbered on from the two above, which are still open. Options are the
defaults, and "the three relations" are `add_pairs` of `[:different, :before, :adjacent]`. To
"resume" is to call `Learner.new_from` with the same pool and `report().history`, as README.md says
to. Times are from `stet build`, with up to four runs at once on four cores.

### Bug 3: resuming unconfirms rules, and the expert can then be shown an example that breaks one
- **Input:** keynote and panel take the hours 9 to 14, and lunch takes 9 to 13. The pool has the
  three relations for all three, and then "lunch at least 12". The expert wants that and "keynote
  before panel", and never slips. After 16 answers, "keynote before panel" is confirmed. Resume
  there, and offer keynote=14, panel=9.
- **Right answer:** the rule is still confirmed, and the draft is turned down with `:broken_rule`,
  as it is without the resume. Earlier answers "count just as the interview's own do", and SPEC.md
  says that no question violates a constraint that has already been confirmed.
- **What it did:** `confirmed` is **empty**, the rule is listed as undecided, and **the draft becomes
  the question**. Accepting it eliminates the rule. If the expert never slips, the rule is confirmed
  again later.
- **Larger:** eight talks take 0 to 23. The pool has the three relations, and then "at least 9" and
  "at most 16" for each talk in turn. The expert wants those limits, and every two different.
  Resuming loses a confirmed rule at 64 of the 349 places. After answer 335, **41 become 13**.

### Bug 4: resuming after each answer leads the expert through every way to break a rule
- **Input:** two talks by the minute, the three relations, and an expert who wants them different.
  Resume after each answer, as a server would that saves the history between requests.
- **Right answer:** about the **17 questions** that it takes without resuming. The pool has every
  rule, and README.md says that five refusals confirm one.
- **What it did:** **1,444 questions**. It asks t0=61, t1=61, then t0=817, t1=817, and so on, until
  all 1,440 minutes have been refused. Neither limit stops it.
- **Larger:** four such talks, all different, take 70 questions and 0.1 s without resuming. Resumed
  after every second answer, they take 3,874 and 81 s. Resumed after each, they hadn't ended after
  5,433 questions and nine minutes. Resuming after every fifth does little harm, at 84.
- **One resume can also lose a gap.** Two talks take 0 to 7, with the three relations. The expert
  wants them different, and won't have t0=2. The seventh question, t0=2, t1=2, is refused, and the
  interview goes on to report the gap t0=2. Resumed just after that refusal, it ends with no gap and
  nothing undecided. Rule 15 allows that for a bad schedule that the caller brings, but this was the
  interview's own question, and its narrowing had begun.

### Bug 5: a limit on talks per hour takes tens of thousands of questions, in spite of `gap_limit`
- **Input:** twelve talks take the hours 0 to 3. The pool has the three relations, and one `:custom`
  on all twelve, that no hour has more than three talks. The expert has just that rule, and refuses
  as soon as an example shows four talks in one hour. That's how a person would take README.md's
  "only if the values that it shows already break a rule".
- **Right answer:** a few hundred questions. To the package, such a refusal is a gap, so it may
  fairly stop with some gaps and the candidate undecided. The same expert takes **143 questions**
  without that candidate. With it, one who waits to see all twelve talks takes 174.
- **What it did:** **20,058 questions** and 1,757 gaps, and the candidate was still undecided.
- **Larger:** sixteen talks with eight hours take 31,208 questions and 44 s. Twenty hadn't ended
  after 85,739 questions and 400 s, against 480 questions and 12 ms without the candidate.
- **Smaller:** eight talks, four hours, at most two in each, and no other candidate take 1,537
  questions. The expert's only rule is then called indistinguishable.

### For the owner to decide
7. **Should a custom candidate be able to explain a partial example?** It's only broken once all of
   its variables are shown, but a person refuses as soon as a budget is spent or two talks clash.
   Four variables take 0 to 7, and the only candidate and rule is a total of at most 14. With such an
   expert, it's left undecided, with 13 gaps. "All different" on eight variables with eight values
   is left undecided, with 88. README.md then advises adding the missing rule, which the user
   believes is there already, and it only mentions all the variables under "What's proved".
