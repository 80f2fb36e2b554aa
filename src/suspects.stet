// Finds the *suspects*, which are the undecided candidates that explain some cause.
import ./evidence { Evidence, is_singled_out }

// How many refusals a candidate explains, and whether one of them has no other explanation.
internal data Suspicion { refusals: Int = 0, is_only_explanation: Bool = false }

internal spec fn is_marked(suspects: Map<Size, Suspicion>, id: Size) -> Bool {
  suspects.get(id) is some(suspicion) and suspicion.is_only_explanation
}

internal fn find_suspects(evidence: Evidence) -> Map<Size, Suspicion> {
  claim every id, suspicion in result {
    id < evidence.statuses.size
      and evidence.statuses[id] == :undecided
      and suspicion.refusals <= evidence.refusal_count(evidence.candidates[id])
  }

  claim every id, status in evidence.statuses {
    if status == :undecided and is_singled_out(id, evidence.causes) { is_marked(result, id) }
  }

  var suspects = Map<Size, Suspicion>()
  for done, cause in evidence.causes {
    invariant every id, suspicion in suspects {
      id < evidence.statuses.size
        and evidence.statuses[id] == :undecided
        and suspicion.refusals <= evidence.causes[..done].count(
          earlier => evidence.candidates[id].forbids(earlier.refusal.example)
        )
    }

    invariant every id, status in evidence.statuses {
      if status == :undecided and is_singled_out(id, evidence.causes[..done]) {
        is_marked(suspects, id)
      }
    }

    for at, id in cause.explanations {
      invariant every suspect, suspicion in suspects {
        suspect < evidence.statuses.size
          and evidence.statuses[suspect] == :undecided
          and suspicion.refusals
            <= evidence.causes[..done].count(
              earlier => evidence.candidates[suspect].forbids(earlier.refusal.example)
            ) + Int(cause.explanations[..at].has(suspect))
      }

      invariant every suspect, status in evidence.statuses {
        if status == :undecided
            and (is_singled_out(suspect, evidence.causes[..done])
              or (cause.explanations[..at].has(suspect) and cause.is_only_explained_by(suspect))) {
          is_marked(suspects, suspect)
        }
      }

      if evidence.statuses[id] != :undecided { continue }
      edit suspicion = suspects.get_or_insert(id, Suspicion {})
      suspicion.refusals += 1
      if cause.is_only_explained_by(id) { suspicion.is_only_explanation = true }
    }
  }

  suspects
}

// A double check trusts what's known about fewer variables, so those suspects come first. Among the
// same number, confirming first saves checking the weaker candidates that are implied.
internal fn in_checking_order(
  evidence: Evidence,
  suspects: Map<Size, Suspicion>,
) -> Map<Size, Suspicion> {
  claim every id: Size { result.get(id) == suspects.get(id) }

  Map.of_pairs(
    suspects.into_list().sorted_by(
      ((id, suspicion)) => (evidence.candidates[id].scope().size, not suspicion.is_only_explanation)
    )
  )
}

// Looks at the causes on only some of a candidate's variables, and returns the explanations of
// those that have none but doubtful ones.
internal fn in_doubt(evidence: Evidence, id: Size, is_doubtful: fn(Size) -> Bool) -> Set<Size> {
  claim every doubted in result { doubted < evidence.candidates.size and is_doubtful(doubted) }

  scope = evidence.candidates[id].scope()
  var doubted = Set<Size>()
  for cause in evidence.causes {
    if cause.refusal.positions.size < scope.size
        and cause.refusal.is_within(scope)
        and cause.explanations.all(is_doubtful) {
      doubted.extend(cause.explanations)
    }
  }

  doubted
}
