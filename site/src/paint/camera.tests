import ../rules/garden
import ../rules/secret { Secret }
import ../rules/stamps { Stamp }

// How far each corner of a picture's scraps is drawn from its place on the sheet, in pixels.
fn misses(index: Int, sidestep: F64) -> List<F64> {
  grown = garden.grow(Secret { seed: 3, clues: [Stamp.boat.clue()], message: "Sail away?" })
  exact = Pose.at(grown.viewpoint(index))
  camera = Camera(exact.moved(exact.facing + 1.57, sidestep), 1600.0, 1000.0, 0.0)
  grown.pictures[index].scraps.flat_map(scrap => scrap.corners).map(corner => {
    seen = camera.project(Place.of(grown.place_of(index, corner)))
    (x, y) = (800.0 + 0.72 * F64(corner.mark.across), 603.6 - 0.72 * F64(corner.mark.up))
    (seen.x - x).hypot(seen.y - y)
  })
}

test "scraps are drawn joined from the viewpoint, and scattered from a step beside it" {
  index = each(0, 1)
  expect misses(index, 0.0).all(miss => miss < 0.001)
  beside = misses(index, 70.0)
  expect beside.any(miss => miss < 60.0) and beside.any(miss => miss > 150.0)
}

test "a polygon is cut where it passes the camera" {
  camera = Camera(Pose { east: 0.0, north: 0.0 }, 1600.0, 1000.0, 0.0)
  corners =
    [(0.0, -100.0), (-100.0, 100.0), (100.0, 100.0)].map(((east, north)) => Place { east, north })
  expect camera.outline(corners).map(seen => seen.x.round()) == [-1360.0, 80.0, 1520.0, 2960.0]
}

test "a tap on the lawn finds the place that's drawn there" {
  camera = Camera(Pose { east: 50.0, north: -20.0, facing: 0.7 }, 390.0, 800.0, 0.0)
  seen = camera.project(Place { east: 300.0, north: 500.0 })
  expect camera.ground_at(seen.x, seen.y).distance_to(Pose { east: 300.0, north: 500.0 }) < 0.001
}

// With seed 312, the paper for the widest line comes within 6 of the sheet's edge.
test "from its viewpoint, all of the widest and tallest picture is on any screen" {
  message = each("💍".repeat(20), "💍".repeat(70), "W\nW\nW\nW\nW\nW")
  grown = garden.grow(Secret { seed: each(1, 312), clues: [Stamp.star.clue()], message })
  screens = [(280.0, 900.0), (390.0, 844.0), (768.0, 860.0), (844.0, 300.0), (3440.0, 1440.0)]
  for index, picture in grown.pictures {
    for (width, height) in screens {
      for zoom in [0.0, 0.5, 1.0] {
        camera = Camera(Pose.at(grown.viewpoint(index)), width, height, zoom)
        for corner in picture.scraps.flat_map(scrap => scrap.corners) {
          seen = camera.project(Place.of(grown.place_of(index, corner)))
          expect 0.0 <= seen.x <= width and 0.0 <= seen.y <= height
        }
      }
    }
  }
}
