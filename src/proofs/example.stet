// What follows from the meaning of `contains`.
part of example

internal proof fn agreeing_is_containing(part: Example, positions: [Size]) {
  require part.shows_just(positions)

  claim every whole: Example {
    whole.contains(part) == every position in positions { whole.at(position) == part.at(position) }
  }
}
