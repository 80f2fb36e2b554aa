# Notes

## Open questions
None.

## What must always hold
These cover earlier answers, known rules and drafts too. Those that suppose that all my rules are in
the pool also suppose that what was given is true.

1. A candidate that an example I accepted breaks is eliminated for good, and no other is.
2. I'm never shown an example that breaks a confirmed constraint.
3. A refusal that no remaining candidate explains is reported as a gap, and nothing else is.
4. If all my rules are in the pool, nothing is confirmed that isn't one of them, and none of them
   is eliminated.
5. Each refusal is narrowed to its cause: values that I refuse together, and accept without any
   one of them. Only an earlier refusal may stay unnarrowed, under rules 15 and 22.
6. The questions come to an end, and I'm never asked about part of an example that I accepted, or
   about one that contains an example that I refused.
7. A candidate is called indistinguishable only if no question could settle it. A missing rule can
   mislead this, just as it can a confirmation.
8. A candidate isn't confirmed until I've refused as many different ways to break it as the caller
   asked for, or there's no other way that could count. A way doesn't count if I'm expected to
   refuse fewer of its values for another reason. A known rule needs no refusals.
9. The report lists each candidate exactly once. Its model allows every example that I accepted,
   and if all my rules are in the pool and nothing is undecided, it judges every example as I do.
10. Once some variables have had their share of gaps, I'm asked about no new values for them
    together, except to finish narrowing. The limit on gaps also stops a candidate, once a share of
    them each show two or more of its variables, but not all and no others, unless they all show
    the same ones.
11. Reaching a limit never gets a candidate confirmed, eliminated or called indistinguishable that
    the answers don't justify.
12. If neither limit is reached, nothing is left undecided.
13. A known rule is confirmed from the start, and I'm never shown an example that breaks it.
14. No earlier answer is lost: an acceptance eliminates what it breaks, and in every report, a
    refusal is explained by a remaining candidate, or it or a part of it is a gap.
15. Narrowing by questions never begins on an earlier refusal that contains a smaller refusal, that
    breaks a confirmed constraint or a whole group of alternatives, or that gives new values to
    variables that have had their share of gaps. The last earlier refusal is the exception. It's
    only passed over if it contains a smaller one, breaks a known rule, or has a smaller part that
    breaks a confirmed constraint.
16. Every report's history has the earlier answers as given, and then my own in order.
17. If all my rules are in the pool and no limit was reached, starting again from a finished
    interview's history, with the same pool, known rules and options, asks nothing and sorts the
    candidates the same way.
18. A draft that I accept eliminates what it breaks, and one that I refuse is narrowed to its cause.
19. An offer that's turned down leaves the interview just as it was.
20. Drafts are put to me in the order offered, with just the values given, as soon as no refusal is
    being narrowed. One is only turned down if its names or values are at fault, or if asking it
    would break rule 2, 6, 10 or 13, and the caller is told why.
21. If all my rules are in the pool and no limit is reached, resuming never unconfirms one.
22. However often I resume, each refusal that I give in the interview is narrowed to its cause,
    unless that would show me something that breaks a confirmed rule.
23. A candidate that the limit on gaps stops is undecided, and never confirmed or called
    indistinguishable for that reason.

## Other rules
- A candidate is confirmed once it's the only explanation of one refusal, and rule 8 is met.
  Refusals that another candidate explains too count toward that number.
- A variable needs a name of its own and at least one value. A repeated value counts once.
- A candidate needs at least one variable, all from its own pool. A call that's refused leaves the
  pool as it was.
- An example doesn't show another pool's variable, and so doesn't break a constraint about one. Two
  pools only share a variable if it has the same name and the same position in both.
- "b different from a" is a repeat of "a different from b", and so for each symmetric relation.
- A question shows at least one variable. The first breaks as many candidates as it readily can,
  and later ones aim for more after an acceptance and for fewer after a refusal.
- Where many candidates could explain a refusal, the next question aims to split them evenly,
  whatever their order in the pool.
- A question obeys each confirmed constraint whose variables it shows, but there may be no way to
  finish it. So a candidate that only follows from a chain of rules, as "a before c" does from
  "a before b" and "b before c", is eliminated unless the expert refuses it on its own.
- A candidate that no values can break is indistinguishable.
- Each refused set of values is a gap of its own, so one missing rule may be listed several times.
  A gap that's still being narrowed when the report is made is listed as it stands.
- More gaps than `gap_limit` may show the same variables, since an earlier refusal becomes a gap
  when its last explanation is eliminated.
- A stopped candidate closes no variables, so drafts and earlier refusals may still show all of its
  own. It's still settled if the answers have left nothing to ask about it.
- A candidate's double checks may skip ways that are expected to be refused for fewer values. If a
  limit leaves every explanation of that refusal undecided, so is the candidate.
- A search that gave up is only tried again if its candidate becomes the only explanation of a
  refusal, or if a refusal on its variables alone loses its last explanation, and then only once
  the rest is done.
- An earlier refusal counts as narrowed as soon as it has been accepted without each one of its
  values, even if rule 15 kept questions from it.
- Earlier refusals are narrowed before any other question: the last one first, and then the rest in
  the order given. One that was passed over for a group of alternatives, which may have just one
  member, is taken up again if the whole group is eliminated.
- A way to break a candidate that's an unnarrowed refusal isn't one of its double checks, and can't
  be asked again. If only such ways are left, the candidate has had all the checks that it can.
- `search_limit` binds an interview that starts again too, so rules 17 and 21 mean that neither
  interview reaches it. A search is only charged for the earlier answers' causes that it gets as far
  as.
- An interview that starts from earlier answers first confirms all that they settle. So resuming may
  confirm a rule sooner than carrying on would have.
- A failure to begin names the first fault that's found, and counts the answers' places from 1.
- A draft is judged when it's offered, on the answers so far, and again when its turn comes. Only
  one reason is given: its first faulty name or value, or else the first in README.md's table.
- Nothing is confirmed while a draft is waiting or being asked, so it can still eliminate a
  candidate that has had its double checks.
- A question that a draft displaces has no part in how many candidates later ones aim to break.
- Answering when there's no question is the caller's mistake, and panics.
