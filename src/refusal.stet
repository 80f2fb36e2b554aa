// Refused examples, before and after they're narrowed.
import ./example { Example }

// A refused example, and the positions of the variables that it shows.
internal type Refusal {
  internal readonly example: Example,
  internal readonly positions: List<Size>,
}
  claim @example.shows_just(@positions)

internal fn Refusal.of(take example: Example) -> Refusal {
  claim result.example == old example

  positions = example.shown()
  Refusal { example, positions }
}

internal fn Refusal.is_part_of(self, whole: Example) -> Bool {
  claim result == whole.contains(@example)

  whole.agrees_with(@example, @positions)
}

// Whether it shows no variable outside `scope`.
internal fn Refusal.is_within(self, scope: [Size]) -> Bool {
  @positions.all(position => scope.has(position))
}

// Whether a search that fills in `scope` in order has all of its variables once it gets to
// `position`, and no sooner.
internal fn Refusal.ends_at(self, position: Size, scope: [Size]) -> Bool {
  @positions.last() == position and @is_within(scope)
}

// A refusal that has been narrowed as far as it goes.
internal data Cause {
  refusal: Refusal,
  explanations: List<Size>,  // The remaining candidates that it breaks.
  narrowed_by: NarrowedBy,
}

// An earlier refusal needs no questions of its own if other answers happen to narrow it. A search
// counts its work differently for the two, so this has a part in when one gives up.
internal type NarrowedBy = own_questions | other_answers

internal fn Cause.is_gap(self) -> Bool { @explanations.is_empty() }

internal fn Cause.is_only_explained_by(self, id: Size) -> Bool {
  @explanations.has(id) and @explanations.all(other => other == id)
}
