# Notes

## Open questions
- **How does the expert judge a partial example?** The spec doesn't say. We take it that they refuse
  it only if the values shown already break a rule, and not because it would be hard to finish.
- **When is a candidate confirmed?** One refusal is enough if every rule is in the pool. But if one
  is missing, an innocent candidate takes the blame, and no later question may break it to find
  out. So a candidate has to be the only explanation of a refusal, and is broken a few more times
  before it's confirmed. The caller chooses how many.
- **Does a gap end the questions?** We take it that it doesn't. It's reported, and the rest of the
  pool is still worked out.

## What must always hold
1. A candidate that an example I accepted breaks is eliminated for good, and no other is.
2. I'm never shown an example that breaks a confirmed constraint.
3. A refusal that no remaining candidate explains is reported as a gap, and nothing else is.
4. If all my rules are in the pool, nothing is confirmed that isn't one of them, and none of them
   is eliminated.
5. Each refusal is narrowed to its cause: values that I refuse together, and accept without any
   one of them.
6. The questions come to an end, and I'm never asked about part of an example that I accepted, or
   about one that contains an example that I refused.
7. A candidate is called indistinguishable only if no question could settle it.
