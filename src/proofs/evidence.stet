// What follows from the evidence's claims.
part of evidence

// A cause shows just the variables of each candidate that explains it. If it showed another, it
// would have been accepted without that one, and the candidate would have been eliminated.
internal proof fn explanation_spans_cause(evidence: Evidence, at: Size, id: Size) {
  require at < evidence.causes.size and evidence.causes[at].explanations.has(id)

  claim every position: Size {
    evidence.candidates[id].mentions(position)
      == evidence.causes[at].refusal.positions.has(position)
  }

  cause = evidence.causes[at]
  candidate = evidence.candidates[id]
  prove every earlier in evidence.accepted {
    any position: Size {
      candidate.mentions(position) and earlier.at(position) != cause.refusal.example.at(position)
    }
  } by {
    only_its_variables_matter(candidate, earlier, cause.refusal.example)
  }
}
