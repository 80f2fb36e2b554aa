// Why each question about a refusal is a smaller part of it.
part of narrowing

proof fn some_value_is_left_out(refused: Example, shown: [Size], positions: [Size]) {
  require refused.shows_just(shown) and positions.size < shown.size

  claim any position: Size { refused.shows(position) and not positions.has(position) }

  if shown.all(position => positions.has(position)) {
    pigeonhole(shown, position => position, positions)
  }
}
