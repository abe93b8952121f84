// Tears a sheet into small pieces, and throws away those that have no ink near them.
import random { Rng }
import ./cover {
  convex_splits_cleanly, crossing, crossing_rules, one_if_above, is_convex, is_in_square, layers,
  splits_cleanly, surrounds, winding,
}
import ./secret { Paper }
import ./sheet { Sheet, distance_to_segment }
import ./sight { Mark, sheet_bottom, sheet_half_width, sheet_top }

const cell = 32
const columns = 2 * sheet_half_width / cell
const rows = (sheet_top - sheet_bottom) / cell

// This is under a quarter of a cell, which keeps every piece convex.
const wobble = 7

pub data Piece { corners: List<Mark>, paper: Paper }

pub fn tear(sheet: Sheet, edit dice: Rng) -> List<Piece> {
  claim every piece in result { piece.corners.all(corner => corner.is_on_sheet()) }
  claim is_whole(sheet, result.map(piece => piece.corners))

  whole = outlines(edit dice)
  var pieces = List<Piece>()
  for index, corners in whole {
    invariant every mark: Mark {
      kept = layers(pieces.map(piece => piece.corners), mark)
      kept <= layers(whole[..index], mark)
        and (kept == layers(whole[..index], mark) or not sheet.has_type_at(mark))
    }

    paper = paper_for(sheet, corners) else continue
    pieces.push(Piece { corners, paper })
  }

  pieces
}

// No two outlines overlap, and they leave no gap in the room for a line of type.
pub spec fn is_whole(sheet: Sheet, kept: [[Mark]]) -> Bool {
  every mark: Mark {
    if is_clear_of_edge(mark) {
      if sheet.has_type_at(mark) { layers(kept, mark) == 1 } else { layers(kept, mark) <= 1 }
    }
  }
}

fn paper_for(sheet: Sheet, corners: [Mark]) -> Paper? {
  claim every mark: Mark {
    if surrounds(corners, mark) and sheet.has_type_at(mark) { result is not none }
  }

  center = middle_of(corners)
  radius = corners.map(corner => distance_rounded_up(corner, center)).max() else 0
  prove every corner in corners { is_in_square(corner, center, radius) }
  prove every mark: Mark {
    if surrounds(corners, mark) { is_in_square(mark, center, radius) }
  } by {
    cover.stays_in_square(corners, mark, center, radius)
  }

  sheet.paper_near(center, radius)
}

fn distance_rounded_up(mark: Mark, center: Mark) -> Int {
  claim is_in_square(mark, center, result)

  (across, up) = (mark.across - center.across, mark.up - center.up)
  square = across * across + up * up
  root = square.isqrt()
  if root * root < square { root + 1 } else { root }
}

pub fn middle_of(corners: [Mark]) -> Mark {
  Mark {
    across: corners.sum(corner => corner.across) / corners.size,
    up: corners.sum(corner => corner.up) / corners.size,
  }
}

// The sheet's edge is as crooked as any other tear.
pub spec fn is_clear_of_edge(mark: Mark) -> Bool {
  wobble - sheet_half_width < mark.across < sheet_half_width - wobble
    and sheet_bottom + wobble < mark.up < sheet_top - wobble
}

// Neighbors share the knots of one crooked grid, so they cover the sheet with no gap or overlap.
fn outlines(edit dice: Rng) -> List<List<Mark>> {
  claim every corners in result { corners.all(corner => corner.is_on_sheet()) }
  claim every mark: Mark {
    if is_clear_of_edge(mark) { layers(result, mark) == 1 }
  }

  var found = List<List<Mark>>()
  var below = knots(0, edit dice)
  prove every mark: Mark {
    if is_clear_of_edge(mark) { layers_under(below, columns, mark) == 0 }
  } by {
    row_is_passed_by(below, columns, mark)
  }

  for row in 1..=rows {
    invariant is_row(below, row - 1)
    invariant every mark: Mark {
      if is_clear_of_edge(mark) { layers(found, mark) == layers_under(below, columns, mark) }
    }

    above = knots(row, edit dice)
    found.append(strip(below, above, row, edit dice))
    below = above
  }

  prove every mark: Mark {
    if is_clear_of_edge(mark) { layers_under(below, columns, mark) == 1 }
  } by {
    row_is_passed_by(below, columns, mark)
  }

  found
}

// The winding of the part of the sheet that's under the first `count` edges of a row.
spec fn layers_under(row: [Mark], count: Int, mark: Mark) -> Int {
  require 0 <= count < row.size

  one_if_above(row[count], mark) - crossings(row, count, mark)
}

spec fn crossings(row: [Mark], count: Int, mark: Mark) -> Int {
  require 0 <= count < row.size

  if count == 0 {
    0
  } else {
    crossings(row, count - 1, mark) + crossing(row[count - 1], row[count], mark)
  }
}

proof fn row_is_passed_by(row: [Mark], count: Int, mark: Mark) {
  require 0 <= count < row.size
  claim if every knot in row { one_if_above(knot, mark) == one_if_above(row[0], mark) } {
    crossings(row, count, mark) == 0
  }

  if count == 0 { return }
  row_is_passed_by(row, count - 1, mark)
}

fn strip(below: [Mark], above: [Mark], row: Int, edit dice: Rng) -> List<List<Mark>> {
  proved require is_row(below, row - 1), is_row(above, row)
  claim every corners in result { corners.all(corner => corner.is_on_sheet()) }
  claim every mark: Mark {
    if is_clear_of_edge(mark) {
      layers(result, mark)
        == layers_under(above, columns, mark) - layers_under(below, columns, mark)
    }
  }

  prove every from: Mark {
    every to: Mark {
      every mark: Mark { crossing(from, to, mark) == -crossing(to, from, mark) }
    }
  }

  var found = List<List<Mark>>()
  for column in 0..columns {
    invariant every mark: Mark {
      layers(found, mark)
        == crossings(below, column, mark)
          + crossing(below[column], above[column], mark)
          - crossings(above, column, mark)
          - crossing(below[0], above[0], mark)
    }

    (a, b, c, d) = (below[column], below[column + 1], above[column + 1], above[column])
    proof cell_is_convex(a, b, c, d, column, row)
    found.append(split_cell(a, b, c, d, edit dice))
  }

  prove every mark: Mark {
    if is_clear_of_edge(mark) {
      crossing(below[0], above[0], mark) == 0
        and crossing(below[columns], above[columns], mark)
          == one_if_above(above[columns], mark) - one_if_above(below[columns], mark)
    }
  } by {
    crossing_rules(below[0], above[0], mark)
    crossing_rules(below[columns], above[columns], mark)
  }

  found
}

fn split_cell(a: Mark, b: Mark, c: Mark, d: Mark, edit dice: Rng) -> List<List<Mark>> {
  proved require a.is_on_sheet(), b.is_on_sheet(), c.is_on_sheet(), d.is_on_sheet()
  proved require is_convex(a, b, c, d)
  claim every corners in result { corners.all(corner => corner.is_on_sheet()) }
  claim every mark: Mark { layers(result, mark) == winding([a, b, c, d], mark) }

  prove every mark: Mark { splits_cleanly(a, b, c, d, mark) } by {
    convex_splits_cleanly(a, b, c, d, mark)
  }

  match dice.below(3) {
    0 => [[a, b, c, d]]
    1 => [[a, b, c], [a, c, d]]
    else => [[a, b, d], [b, c, d]]
  }
}

spec fn is_knot(knot: Mark, column: Int, row: Int) -> Bool {
  -wobble <= knot.across - (column * cell - sheet_half_width) <= wobble
    and -wobble <= knot.up - (row * cell + sheet_bottom) <= wobble
}

spec fn is_row(found: [Mark], row: Int) -> Bool {
  found.size == columns + 1
    and every column, knot in found { knot.is_on_sheet() and is_knot(knot, column, row) }
}

proof fn cell_is_convex(a: Mark, b: Mark, c: Mark, d: Mark, column: Int, row: Int) {
  require is_knot(a, column, row - 1), is_knot(b, column + 1, row - 1)
  require is_knot(d, column, row), is_knot(c, column + 1, row)
  claim is_convex(a, b, c, d)

  corner_turns_left(b.across - a.across, c.up - b.up, b.up - a.up, c.across - b.across)
  corner_turns_left(c.across - d.across, c.up - b.up, c.up - d.up, c.across - b.across)
  corner_turns_left(c.across - d.across, d.up - a.up, c.up - d.up, d.across - a.across)
  corner_turns_left(b.across - a.across, d.up - a.up, b.up - a.up, d.across - a.across)
}

proof fn corner_turns_left(width: Int, height: Int, rise: Int, lean: Int) {
  require min(width, height) >= cell - 2 * wobble
  require -2 * wobble <= rise <= 2 * wobble, -2 * wobble <= lean <= 2 * wobble
  claim width * height > rise * lean
}

fn knots(row: Int, edit dice: Rng) -> List<Mark> {
  proved require 0 <= row <= rows
  claim is_row(result, row)

  var found = List<Mark>()
  for column in 0..=columns {
    across = column * cell - sheet_half_width + dice.between(-wobble, wobble)
    up = row * cell + sheet_bottom + dice.between(-wobble, wobble)
    found.push(Mark {
      across: across.clamp(-sheet_half_width, sheet_half_width),
      up: up.clamp(sheet_bottom, sheet_top),
    })
  }

  found
}
