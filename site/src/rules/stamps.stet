// Ready-made clues, for anyone who would rather not draw, or has no pointer to draw with.
import math { tau }
import ./secret { Clue, Dot, Drawing, Paper, Stroke }

pub table Stamp | label: Str {
  cup           | "Coffee cup"
  house         | "House"
  boat          | "Sailboat"
  music         | "Music"
  star          | "Star"
  heart         | "Heart"
  ring          | "Ring"
}

pub fn Stamp.clue(self) -> Clue { Clue { drawing: @drawing() } }

pub fn Stamp.drawing(self) -> Drawing {
  strokes: List<Stroke> = match self {
    :cup => [
      path(:lagoon, [
        (40, 105), (170, 105), (165, 160), (135, 198), (75, 198), (45, 160), (40, 105),
      ]),
      arc(:lagoon, 175, 142, 27, from: -0.27, to: 0.32),
      path(:iris, [(30, 215), (180, 215)]),
      path(:rose, [(82, 82), (72, 64), (90, 44), (80, 24)]),
      path(:rose, [(128, 82), (118, 64), (136, 44), (126, 24)]),
    ]
    :house => [
      path(:lagoon, [(50, 105), (50, 210), (190, 210), (190, 105)]),
      path(:rose, [(22, 125), (120, 30), (218, 125)]),
      path(:rose, [(180, 82), (180, 42)]),
      path(:marigold, [(98, 210), (98, 145), (142, 145), (142, 210)]),
    ]
    :boat => [
      path(:lagoon, [(25, 170), (215, 170), (180, 212), (60, 212), (25, 170)]),
      path(:rose, [(115, 170), (115, 22), (195, 138), (45, 138), (115, 50)]),
    ]
    :music => [
      path(:iris, [(90, 185), (90, 55), (200, 28), (200, 160)]),
      path(:iris, [(90, 95), (200, 68)]),
      arc(:rose, 62, 185, 28),
      arc(:rose, 172, 160, 28),
    ]
    :star => [star()]
    :heart => [heart()]
    :ring => [
      arc(:marigold, 120, 158, 66),
      path(:lagoon, [(72, 45), (95, 16), (145, 16), (168, 45), (120, 92), (72, 45), (168, 45)]),
    ]
  }

  Drawing { strokes }
}

fn path(paper: Paper, places: [(Int, Int)]) -> Stroke {
  Stroke { paper, dots: places.map(((x, y)) => Dot.nearest(F64(x), F64(y))) }
}

// `from` and `to` are in turns, clockwise from three o'clock.
fn arc(paper: Paper, x: Int, y: Int, radius: Int, from: F64 = 0.0, to: F64 = 1.0) -> Stroke {
  dots = List.filled_by(21, step => {
    angle = tau * (from + (to - from) * F64(step) / 20.0)
    Dot.nearest(F64(x) + F64(radius) * angle.cos(), F64(y) + F64(radius) * angle.sin())
  })

  Stroke { paper, dots }
}

fn star() -> Stroke {
  dots = List.filled_by(11, step => {
    (angle, radius) = (tau * F64(step) / 10.0, if step % 2 == 0 { 108.0 } else { 48.0 })
    Dot.nearest(120.0 + radius * angle.sin(), 130.0 - radius * angle.cos())
  })

  Stroke { paper: :marigold, dots }
}

// This is the well-known heart curve.
fn heart() -> Stroke {
  dots = List.filled_by(41, step => {
    t = tau * F64(step) / 40.0
    up = 13.0 * t.cos() - 5.0 * (2.0 * t).cos() - 2.0 * (3.0 * t).cos() - (4.0 * t).cos()
    Dot.nearest(120.0 + 100.0 * t.sin().powi(3), 105.0 - 6.3 * up)
  })

  Stroke { paper: :rose, dots }
}
