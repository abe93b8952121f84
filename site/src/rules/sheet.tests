import ./secret { Dot, Stroke }
import ./sight { Heading }

const facing_east = Viewpoint {
  spot: Spot { east: 100, north: 100 },
  heading: Heading { east: 65, north: 0 },
}

fn shaft_toward(east: Int, north: Int) -> List<(Int, Int)> {
  arrow(facing_east, Spot { east, north })[1].marks.map(mark => (mark.across, mark.up))
}

test "the arrow points the way from where the picture is seen" {
  expect shaft_toward(900, 100) == [(0, -60), (0, 80)]
  expect shaft_toward(100, -700) == [(-70, 10), (70, 10)]
  expect shaft_toward(-200, 500) == [(56, 52), (-56, -32)]
}

test "a drawing is centered and enlarged, the right way up" {
  stroke = Stroke { paper: :fern, dots: [Dot { x: 0, y: 0 }, Dot { x: 125, y: 50 }] }
  expect enlarged(Drawing { strokes: [stroke] }) == [
    Trace { paper: :fern, marks: [Mark { across: -250, up: 500 }, Mark { across: 250, up: 300 }] },
  ]
}
