import ../samples
import ./secret { Clue, Dot, Drawing, Stroke }
import ./stamps { Stamp }

fn full_garden(seed: u16) -> Garden {
  grow(Secret { seed, clues: Stamp.all[..5].map(stamp => stamp.clue()), message: "Prom? 💃" })
}

test "a picture's scraps are spread through the depth of its wedge" {
  for picture in full_garden(7).pictures {
    expect picture.scraps.size > 150
    near = picture.scraps.count(scrap => scrap.corners[0].depth < 625)
    expect picture.scraps.size / 3 < near < picture.scraps.size * 2 / 3
  }
}

// This looks through each viewpoint as a camera would, and knows nothing of wedges or walls.
test "whatever else is seen inside a picture's frame is behind all of its scraps" {
  garden = full_garden(u16(each(0..12)))
  for index, picture in garden.pictures {
    (spot, heading) = (garden.viewpoint(index).spot, garden.viewpoint(index).heading)
    deepest = picture.scraps.flat_map(scrap => scrap.corners).map(it => it.depth).max() else 0
    for other, stranger in garden.pictures {
      if other == index { continue }
      for corner in stranger.scraps.flat_map(scrap => scrap.corners) {
        point = garden.place_of(other, corner)
        east = F64(point.east) / 65_000.0 - F64(spot.east)
        north = F64(point.north) / 65_000.0 - F64(spot.north)
        ahead = (east * F64(heading.east) + north * F64(heading.north)) / 65.0
        right = (east * F64(heading.north) - north * F64(heading.east)) / 65.0
        expect right.abs() > 0.48 * ahead or ahead > F64(deepest)
      }
    }
  }
}

test "each clue's arrow points at the next viewpoint" {
  garden = full_garden(u16(each(0..12)))
  for index in 0..5 {
    (here, next) = (garden.viewpoint(index), garden.viewpoint(index + 1).spot)
    shaft = garden.pictures[index].sheet.traces.last() else panic("a clue ends with its arrow")
    (tail, tip) = (shaft.marks[0], shaft.marks[1])
    shown = F64(tip.across - tail.across).atan2(F64(tip.up - tail.up))
    facing = F64(here.heading.east).atan2(F64(here.heading.north))
    bearing = F64(next.east - here.spot.east).atan2(F64(next.north - here.spot.north))
    expect (facing + shown - bearing).cos() > 0.999
  }
}

type Drawings = List<Drawing> where it.size <= 5

// This works the scale out from the drawing, and knows nothing of how a sheet is made.
fn expect_likeness(picture: Picture, clue: Drawing) {
  dots = clue.strokes.flat_map(stroke => stroke.dots)
  marks = picture.sheet.traces.flat_map(line => line.marks)
  (xs, ys) = (dots.map(dot => Int(dot.x)), dots.map(dot => Int(dot.y)))
  (left, right) = (xs.min() else 0, xs.max() else 0)
  (top, bottom) = (ys.min() else 0, ys.max() else 0)
  scale = min(5.0, 500.0 / F64(max(right - left, bottom - top)))
  for index, dot in dots {
    expect (F64(marks[index].across) - scale * (F64(dot.x) - F64(left + right) / 2.0)).abs() < 1.0
    expect (F64(400 - marks[index].up) - scale * (F64(dot.y) - F64(top + bottom) / 2.0)).abs() < 1.0
  }
}

test "five clues are hung in the order that they were given" {
  garden = full_garden(7)
  for index in 0..5 {
    expect_likeness(garden.pictures[index], Stamp.all[index].drawing())
  }
}

test "any clue's picture has the shape that was drawn" (seed: u16, drawings: Drawings) {
  garden = grow(Secret { seed, clues: drawings.map(drawing => Clue { drawing }), message: "?" })
  for index, drawing in drawings { expect_likeness(garden.pictures[index], drawing) }
}

// Each stroke is tried along its middle, and out to the edges of its ink.
fn expect_ink_on_scraps(picture: Picture) {
  pieces = picture.scraps.map(scrap => Piece {
    corners: scrap.corners.map(corner => corner.mark),
    paper: scrap.paper,
  })

  for line in picture.sheet.traces {
    for index, end in line.marks {
      start = line.marks[max(index - 1, 0)]
      steps = 1 + max((end.across - start.across).abs(), (end.up - start.up).abs()) / 30
      for step in 1..=steps {
        across = start.across + (end.across - start.across) * step / steps
        up = start.up + (end.up - start.up) * step / steps
        for (right, above) in [(0, 0), (7, 0), (-5, 5), (-2, -7)] {
          expect pieces.count(piece => tearing.covers(piece, across + right, up + above)) == 1
        }
      }
    }
  }
}

test "all the ink of five clues and their arrows is on exactly one hanging scrap" {
  for picture in full_garden(u16(each(0..12))).pictures { expect_ink_on_scraps(picture) }
}

test "any stroke is on hanging scraps, even a lone dot" (seed: u16, from: Dot, to: Dot, lone: Dot) {
  strokes = [Stroke { paper: :iris, dots: [from, to] }, Stroke { paper: :fern, dots: [lone] }]
  expect_ink_on_scraps(
    grow(Secret { seed, clues: [Clue { drawing: Drawing { strokes } }], message: "?" }).pictures[0]
  )
}

test "words are on the paper of the first stroke, or on rose, and all their room has scraps" {
  var secret = samples.story()
  secret.clues[1] = Clue { words: "Look behind you" }
  for index, paper in [Paper.lagoon, Paper.rose, Paper.marigold] {
    picture = grow(secret).pictures[index]
    pieces = picture.scraps.map(it => Piece {
      corners: it.corners.map(corner => corner.mark),
      paper: it.paper,
    })

    expect not picture.sheet.lines.is_empty()
    for line in picture.sheet.lines {
      for (column, row) in [(-1, -1), (-1, 1), (0, 0), (1, -1), (1, 1)] {
        (across, up) = (column * line.width / 2, line.up + row * line.height() / 2)
        expect pieces.filter(it => tearing.covers(it, across, up)).map(it => it.paper) == [paper]
      }
    }

    expect_ink_on_scraps(picture)
  }
}

test "words move only their own clue's scraps, and names move nothing" {
  story = samples.story()
  clues = story.clues.map(clue => Clue { drawing: clue.drawing })
  (before, after) = (grow(Secret { seed: story.seed, clues, message: story.message }), grow(story))
  expect before.grounds == after.grounds
  expect List.filled_by(4, i => before.pictures[i] == after.pictures[i])
    == [false, true, false, true]
}
