# Notes

## Open questions
None.

## What must always hold
"I" am the expert, and README.md explains the other terms. These rules cover earlier answers, known
rules and drafts too. Those that suppose that all my rules are in the pool also suppose that what
was given is true.

1. A candidate that an example I accepted breaks is eliminated for good, and no other is.
2. I'm never shown an example that breaks a confirmed constraint, and a known rule is confirmed from
   the start.
3. No refusal is lost. In every report, either a remaining candidate explains it, or it or a part of
   it is a gap. Nothing else is a gap.
4. If all my rules are in the pool, nothing is confirmed that isn't one of them, and none of them
   is eliminated.
5. Each refusal that I give in the interview, of a draft too, is narrowed to its cause: values that
   I refuse together, and accept without any one of them. That's so however often I resume, unless
   it would show me something that breaks a confirmed constraint.
6. An earlier refusal is narrowed too, unless it's set aside, and narrowing by questions never
   begins on one that is. It's set aside if it contains a smaller refusal, breaks a confirmed
   constraint or a whole group of alternatives, or gives new values to closed variables. The last
   one is only set aside if it contains a smaller refusal, breaks a known rule, or has a smaller
   part that breaks a confirmed constraint.
7. The questions come to an end, and I'm never asked about part of an example that I accepted, or
   about one that contains an example that I refused.
8. A candidate is called indistinguishable only if no question could settle it. A missing rule can
   mislead this, just as it can a confirmation.
9. A candidate isn't confirmed until I've refused as many different ways to break it as the caller
   asked for, or there's no other way that could count. A way doesn't count if I'm expected to
   refuse fewer of its values for another reason. A known rule needs no refusals.
10. The report lists each candidate exactly once, and its history has the earlier answers as given,
    and then my own in order. Its model allows every example that I accepted. If all my rules are in
    the pool and nothing is undecided, the model judges every example as I do.
11. Once `gap_limit` gaps show exactly the same variables, those are closed, and I'm asked about no
    new values for them together, except to finish narrowing. A candidate is stopped once that many
    gaps each show two or more of its variables, but not all and no others, unless they all show the
    same ones.
12. Reaching a limit never gets a candidate confirmed, eliminated or called indistinguishable that
    the answers don't justify, so one that's stopped is left undecided. If neither limit is reached,
    nothing is undecided when the questions end.
13. If all my rules are in the pool and neither interview reaches a limit, resuming never unconfirms
    a rule. Resuming a finished interview then asks nothing, and sorts the candidates the same way.
14. Drafts are put to me in the order offered, with just the values given, as soon as no refusal is
    being narrowed. One is only turned down if its names or values are at fault, or if asking it
    would break rule 2, 7 or 11. The caller is told why, and an offer that's turned down leaves the
    interview just as it was.

## Other rules
- A candidate is confirmed once it's the only explanation of one cause, and rule 9 is met. Refusals
  that another candidate explains too count toward that number.
- A variable needs a name of its own and at least one value. A repeated value counts once.
- A candidate needs at least one variable, all from its own pool. A call that fails leaves the pool
  as it was.
- An example doesn't show another pool's variable, and so doesn't break a constraint about one. Two
  pools only share a variable if it has the same name and the same position in both.
- "b different from a" is a repeat of "a different from b", and so for each symmetric relation. A
  report lists a known rule as the pool has it, and a failure quotes it as it was given.
- A question shows at least one variable. The first breaks as many candidates as it readily can,
  and later ones aim for more after an acceptance and for fewer after a refusal. A question that a
  draft displaces has no part in that.
- Where many candidates could explain a refusal, the next question aims to split them evenly,
  whatever their order in the pool.
- A question obeys each confirmed constraint whose variables it shows, but there may be no way to
  finish it. So a candidate that only follows from a chain of rules, as "a before c" does from
  "a before b" and "b before c", is eliminated unless the expert refuses it on its own. Known rules
  that no full schedule can meet are allowed.
- A candidate that no values can break is indistinguishable.
- Each refused set of values is a gap of its own, so one missing rule may be listed several times.
  A gap that's still being narrowed when the report is made is listed as it stands.
- More gaps than `gap_limit` may show the same variables, since a cause becomes a gap when its last
  explanation is eliminated.
- A stopped candidate is still settled if the answers have left nothing to ask about it.
- A candidate's double checks may skip ways that are expected to be refused for fewer values. If a
  limit leaves every explanation of that refusal undecided, so is the candidate.
- A search that gave up is only tried again if its candidate becomes the only explanation of a
  refusal, or if a refusal on its variables alone loses its last explanation, and then only once
  the rest is done.
- An earlier refusal counts as narrowed as soon as it has been accepted without each one of its
  values, even if it was set aside. It only counts toward `search_limit` when a search gets as far
  as testing it.
- Earlier refusals are narrowed before any other question: the last one first, and then the rest in
  the order given. One that was set aside for a group of alternatives, which may have just one
  member, is taken up again if the whole group is eliminated.
- A way to break a candidate that's an unnarrowed refusal isn't one of its double checks, and can't
  be asked again. If only such ways are left, the candidate has had all the checks that it can.
- An interview that starts from earlier answers first confirms all that they settle. So resuming may
  confirm a rule sooner than carrying on would have.
- A failure to begin names the first fault that's found.
- A draft with several faults is turned down for one reason: its first faulty name or value, or else
  the first in README.md's table.
- Nothing is confirmed while a draft is waiting or being asked, so it can still eliminate a
  candidate that has had its double checks.
- A draft reopens an interview that had ended, so its indistinguishable candidates are listed as
  undecided until it ends again.
