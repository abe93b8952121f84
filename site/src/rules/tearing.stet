// Tears a sheet into small pieces, and throws away those that have no ink near them.
import random { Rng }
import ./secret { Paper }
import ./sheet { Sheet, distance_to_segment }
import ./sight { Mark, sheet_bottom, sheet_half_width, sheet_top }

const cell = 32
const columns = 2 * sheet_half_width / cell
const rows = (sheet_top - sheet_bottom) / cell

// This is under a quarter of a cell, which keeps every piece convex.
const wobble = 7

pub data Piece { corners: List<Mark>, paper: Paper }

pub fn tear(sheet: Sheet, edit dice: Rng) -> List<Piece> {
  claim every piece in result { piece.corners.all(corner => corner.is_on_sheet()) }

  var pieces = List<Piece>()
  for corners in outlines(edit dice) {
    center = middle_of(corners)
    radius = corners.map(corner => distance_to_segment(corner, center, center)).max() else 0.0
    paper = sheet.paper_near(center, radius.ceil().to_int_clamped()) else continue
    pieces.push(Piece { corners, paper })
  }

  pieces
}

pub fn middle_of(corners: [Mark]) -> Mark {
  Mark {
    across: corners.sum(corner => corner.across) / corners.size,
    up: corners.sum(corner => corner.up) / corners.size,
  }
}

// Neighbors share the knots of one crooked grid, so they cover the sheet with no gap or overlap.
fn outlines(edit dice: Rng) -> List<List<Mark>> {
  claim every corners in result { corners.all(corner => corner.is_on_sheet()) }

  var found = List<List<Mark>>()
  var below = knots(0, edit dice)
  for row in 1..=rows {
    above = knots(row, edit dice)
    for column in 0..columns {
      (a, b, c, d) = (below[column], below[column + 1], above[column + 1], above[column])
      found.append(split_cell(a, b, c, d, edit dice))
    }

    below = above
  }

  found
}

fn split_cell(a: Mark, b: Mark, c: Mark, d: Mark, edit dice: Rng) -> List<List<Mark>> {
  proved require a.is_on_sheet(), b.is_on_sheet(), c.is_on_sheet(), d.is_on_sheet()
  claim every corners in result { corners.all(corner => corner.is_on_sheet()) }

  match dice.below(3) {
    0 => [[a, b, c, d]]
    1 => [[a, b, c], [a, c, d]]
    else => [[a, b, d], [b, c, d]]
  }
}

fn knots(row: Int, edit dice: Rng) -> List<Mark> {
  claim result.all(knot => knot.is_on_sheet())

  var found = List<Mark>()
  for column in 0..=columns {
    across = column * cell - sheet_half_width + dice.between(-wobble, wobble)
    up = row * cell + sheet_bottom + dice.between(-wobble, wobble)
    found.push(Mark {
      across: across.clamp(-sheet_half_width, sheet_half_width),
      up: up.clamp(sheet_bottom, sheet_top),
    })
  }

  found
}
