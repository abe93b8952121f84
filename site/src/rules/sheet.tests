import ./secret { Dot, Field, Stroke }
import ./sight { Heading }

const facing_east = Viewpoint {
  spot: Spot { east: 100, north: 100 },
  heading: Heading { east: 65, north: 0 },
}

fn shaft_toward(east: Int, north: Int) -> List<(Int, Int)> {
  arrow(facing_east, Spot { east, north })[1].marks.map(mark => (mark.across, mark.up))
}

test "the arrow points the way from where the picture is seen" {
  expect shaft_toward(900, 100) == [(0, -60), (0, 80)]
  expect shaft_toward(100, -700) == [(-70, 10), (70, 10)]
  expect shaft_toward(-200, 500) == [(56, 52), (-56, -32)]
}

test "a drawing is centered and enlarged, the right way up" {
  stroke = Stroke { paper: :fern, dots: [Dot { x: 0, y: 0 }, Dot { x: 125, y: 50 }] }
  expect enlarged(Drawing { strokes: [stroke] }, 500) == [
    Trace { paper: :fern, marks: [Mark { across: -250, up: 500 }, Mark { across: 250, up: 300 }] },
  ]
}

// From the top down come the drawing, each line and the arrow, with a gap between their ink.
fn expect_stacked(clue: Clue) {
  // This arrow points straight up, so none is taller.
  whole = for_clue(clue, facing_east, Spot { east: 900, north: 100 })
  var ceiling = 660
  for mark in whole.traces[..clue.drawing.strokes.size].flat_map(it => it.marks) {
    expect mark.up + 8 <= 660 and mark.across.abs() <= 250
    ceiling = min(ceiling, mark.up - 30)
  }

  for line in whole.lines {
    expect line.up + line.height() / 2 <= ceiling and line.width <= 840 and line.size >= 50
    ceiling = line.up - line.height() / 2
  }

  expect whole.traces[clue.drawing.strokes.size..]
    .flat_map(it => it.marks)
    .all(mark => mark.up + 30 <= ceiling)
}

const characters: List<Text> = ["a", "W", " ", "結", "i", "e\u{301}", "💍", "ب"]

test "a drawing, its words and its arrow never overlap" (drawing: Drawing, runs: [(u8, u8)]) {
  var typed = runs.flat_map(((kind, length)) => List.filled(length % 20, characters[kind % 8]))
  typed.truncate(40)
  expect_stacked(Clue { drawing, words: typed.join("") })
  typed.grow_by(40 - typed.size, "💍")
  expect_stacked(Clue { drawing, words: typed.join("") })
}

test "words in any script keep clear of the drawing and the arrow" (clue: Clue) {
  if Field.words(1).problem_with(clue.words) is none { expect_stacked(clue) }
}

fn square(words: Str) -> Clue {
  dots: List<Dot> = [Dot { x: 0, y: 0 }, Dot { x: 239, y: 239 }]
  Clue { drawing: Drawing { strokes: [Stroke { paper: :fern, dots }] }, words }
}

fn sheet_for(clue: Clue) -> Sheet { for_clue(clue, facing_east, Spot { east: 0, north: 0 }) }

test "words that wrap as badly as any can still leave room for a drawing, in its own shape" {
  clue = square("a {"💍".repeat(14)} a {"💍".repeat(14)} {"💍".repeat(6)}")
  expect_stacked(clue)
  [from, to] = sheet_for(clue).traces[0].marks else panic("the stroke has two dots")
  expect sheet_for(clue).lines.size == 5
  expect to.across - from.across == from.up - to.up and from.up - to.up >= 130
}

test "words alone take the drawing's room too" {
  words = "Look behind you"
  (alone, under) = (sheet_for(Clue { words }).lines, sheet_for(square(words)).lines)
  expect alone.map(line => (copy line.text, line.size)) == [("Look ", 150), ("behind you", 150)]
  expect under.map(line => (copy line.text, line.size)) == [("Look behind you", 80)]
  expect alone[0].up > 400
}
