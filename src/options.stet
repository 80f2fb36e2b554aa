// What a caller may change about an interview.

pub type RefusalCount = Int where it >= 1
pub type GapCount = Int where it >= 1
pub type SearchSize = Int where it >= 1

pub data Options {
  // How many refused examples have to break a candidate before it's confirmed, if there are that
  // many. Asking for them is *double-checking* it. One is enough if all the expert's rules are in
  // the pool. More make it likelier that a missing rule is reported as a gap, and not mistaken for
  // a candidate on the same variables.
  refusals_to_confirm: RefusalCount = 5,

  // Once this many gaps show exactly the same variables, those are closed: a question only shows
  // all of them with values that have been accepted together. A candidate that needs other values
  // is left undecided. So is one that this many gaps on just some of its variables have stopped, as
  // README.md describes.
  gap_limit: GapCount = 5,

  // A candidate with at most this many combinations of values is always searched in full. Any other
  // search gives up once it has read ten times this many values, and leaves its candidate
  // undecided.
  search_limit: SearchSize = 2_500_000,
}
