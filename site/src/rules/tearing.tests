import random
import ./lettering
import ./secret { Clue, Dot, Drawing, Stroke }
import ./sight { Spot, Viewpoint, headings }

// The point is nudged off the whole numbers, so that it's never exactly on an edge.
pub fn covers(piece: Piece, across: Int, up: Int) -> Bool {
  (x, y) = (F64(across) + 0.01237, F64(up) + 0.00071)
  for index, a in piece.corners {
    b = piece.corners[(index + 1) % piece.corners.size]
    side = F64(b.across - a.across) * (y - F64(a.up)) - F64(b.up - a.up) * (x - F64(a.across))
    if side < 0.0 { return false }
  }

  true
}

test "all of a clue's ink is on exactly one piece" (seed: u16, from: Dot, to: Dot) {
  var dice = random.new(seed)
  viewpoint = Viewpoint { spot: Spot { east: 0, north: 0 }, heading: headings[seed % 36] }
  drawing = Drawing { strokes: [Stroke { paper: :iris, dots: [from, to] }] }
  whole = sheet.for_clue(Clue { drawing }, viewpoint, Spot { east: 700, north: 0 })
  pieces = tear(whole, edit dice)
  for line in whole.traces {
    (a, b) = (line.marks[0], line.marks[1])
    for step in 0..=20 {
      across = a.across + (b.across - a.across) * step / 20 + dice.between(-4, 4)
      up = a.up + (b.up - a.up) * step / 20 + dice.between(-4, 4)
      expect pieces.count(piece => covers(piece, across, up)) == 1
    }
  }
}

test "all of the room for a message's letters is on exactly one piece" {
  var dice = random.new(each(0..3))
  lines = lettering.set_lines(each("?", "Will you marry me?", "💍".repeat(80), "a\nb\nc\nd\ne\nf"))
  pieces = tear(Sheet { lines }, edit dice)
  for line in lines {
    for column in -10..=10 {
      for row in -2..=2 {
        (across, up) = (line.width * column / 20, line.up + line.height() * row / 4)
        expect pieces.count(piece => covers(piece, across, up)) == 1
      }
    }
  }
}

test "blank paper is thrown away" {
  var dice = random.new(1)
  expect tear(Sheet {}, edit dice).is_empty()
}
