# Notes

## Open questions
None.

## What must always hold
1. A candidate that an example I accepted breaks is eliminated for good, and no other is.
2. I'm never shown an example that breaks a confirmed constraint.
3. A refusal that no remaining candidate explains is reported as a gap, and nothing else is.
4. If all my rules are in the pool, nothing is confirmed that isn't one of them, and none of them
   is eliminated.
5. Each refusal is narrowed to its cause: values that I refuse together, and accept without any
   one of them.
6. The questions come to an end, and I'm never asked about part of an example that I accepted, or
   about one that contains an example that I refused.
7. A candidate is called indistinguishable only if no question could settle it. A missing rule can
   mislead this, just as it can a confirmation.
8. A candidate isn't confirmed until I've refused as many different ways to break it as the caller
   asked for, or there's no other way that could count. A way doesn't count if I'm expected to
   refuse fewer of its values for another reason.
9. The report lists each candidate exactly once. Its model allows every example that I accepted,
   and if all my rules are in the pool and nothing is undecided, it judges every example as I do.
10. Once some variables have had their share of gaps, I'm asked about no new values for them
    together, except to finish narrowing.
11. Reaching a limit never gets a candidate confirmed, eliminated or called indistinguishable that
    the answers don't justify.
12. If neither limit is reached, nothing is left undecided.

## Other rules
- A candidate is confirmed once it's the only explanation of one refusal, and rule 8 is met.
  Refusals that another candidate explains too count toward that number.
- A variable needs a name of its own and at least one value. A repeated value counts once.
- A candidate needs at least one variable, all from its own pool. A call that's refused leaves the
  pool as it was.
- An example doesn't show another pool's variable, and so doesn't break a constraint about one. Two
  pools only share a variable if it has the same name and the same position in both.
- "b different from a" is a repeat of "a different from b", and so for each symmetric relation.
- A question shows at least one variable. The first breaks as many candidates as it readily can,
  and later ones aim for more after an acceptance and for fewer after a refusal.
- A question obeys each confirmed constraint whose variables it shows, but there may be no way to
  finish it. So a candidate that only follows from a chain of rules, as "a before c" does from
  "a before b" and "b before c", is eliminated unless the expert refuses it on its own.
- A candidate that no values can break is indistinguishable.
- Each refused set of values is a gap of its own, so one missing rule may be listed several times.
  A gap that's still being narrowed when the report is made is listed as it stands.
- More gaps than `gap_limit` may show the same variables, since an earlier refusal becomes a gap
  when its last explanation is eliminated.
- A candidate's double checks may skip ways that are expected to be refused for fewer values. If a
  limit leaves every explanation of that refusal undecided, so is the candidate.
- A search that gave up is only tried again if its candidate becomes the only explanation of a
  refusal, or if some refusal loses its last explanation, and then only once the rest is done.
- Answering when there's no question is the caller's mistake, and panics.
