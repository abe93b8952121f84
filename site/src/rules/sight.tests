const north = Heading { east: 0, north: 65 }
const east = Heading { east: 65, north: 0 }

fn standing(x: Int, y: Int, heading: Heading) -> Viewpoint {
  Viewpoint { spot: Spot { east: x, north: y }, heading }
}

expect headings.size == 36

test "a mark up and to the right, seen facing east, hangs to the south and overhead" {
  point = standing(100, 0, east).point_at(Mark { across: 250, up: 500 }, 400)
  expect point == Point { east: 500 * 65_000, north: -100 * 65_000, height: 360 * 65_000 }
}

test "wedges side by side are apart until their far corners touch" {
  // A wedge is 912 cm wide at its far end.
  expect are_apart(standing(0, 0, north), standing(913, 0, north))
  expect not are_apart(standing(0, 0, north), standing(912, 0, north))
}

test "wedges that cross aren't apart, though neither viewpoint is in the other's wedge" {
  expect not are_apart(standing(0, 0, north), standing(-400, 300, east))
}

test "a viewpoint looks past a tree behind it, but not one that leans into its wedge" {
  viewpoint = standing(0, 0, north)
  expect viewpoint.looks_past(Spot { east: 0, north: -200 }, 150)
  expect viewpoint.looks_past(Spot { east: 350, north: 500 }, 50)
  expect not viewpoint.looks_past(Spot { east: 350, north: 500 }, 150)
}
