fn dots_of(places: [(u8, u8)]) -> List<Dot> { places.map(((x, y)) => Dot { x, y }) }

test "a straight run keeps its ends, and a corner stays" {
  drawn = dots_of([(0, 0), (10, 1), (20, 0), (30, 0), (30, 15), (30, 30)])
  expect simplified(drawn) == dots_of([(0, 0), (30, 0), (30, 30)])
}

test "every dot that was drawn is within a step of the thinned line" (drawn: [Dot]) {
  kept = simplified(drawn).map(mark_of)
  for dot in drawn {
    strays = List.filled_by(
      kept.size,
      i => distance_to_segment(mark_of(dot), kept[max(i - 1, 0)], kept[i]),
    )
    expect strays.any(stray => stray <= 1.0)
  }
}
