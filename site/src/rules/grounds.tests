const north = sight.Heading { east: 0, north: 65 }

fn at(east: Int, up: Int) -> Spot { Spot { east, north: up } }

test "nobody walks in the pond or the hedge" {
  var grounds = Grounds(1200)
  expect grounds.add_feature(Feature { kind: :pond, spot: at(0, 0) })
  expect not grounds.is_walkable(at(259, 0)) and grounds.is_walkable(at(260, 0))
  expect grounds.is_walkable(at(0, 1159)) and not grounds.is_walkable(at(0, 1160))
  expect not grounds.add_viewpoint(Viewpoint { spot: at(100, 0), heading: north })
}

test "a flower bed may grow under a picture, but a tree may not" {
  var grounds = Grounds(1200)
  expect grounds.add_viewpoint(Viewpoint { spot: at(0, 0), heading: north })
  expect not grounds.add_feature(Feature { kind: :tree, spot: at(0, 500) })
  expect grounds.add_feature(Feature { kind: :flower_bed, spot: at(0, 500) })
}

test "a viewpoint may not look through another's scraps" {
  var grounds = Grounds(1200)
  expect grounds.add_viewpoint(Viewpoint { spot: at(0, 0), heading: north })
  expect not grounds.add_viewpoint(Viewpoint { spot: at(0, -400), heading: north })
  expect grounds.add_viewpoint(Viewpoint { spot: at(0, -400), heading: north.opposite() })
}
