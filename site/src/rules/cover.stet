// What it means for an outline to cover a mark. Only claims use this.
import ./sight { Mark }

// How many times an outline of three or four corners goes round a mark, counterclockwise. A canvas
// fills wherever this isn't 0. A mark on an edge that two outlines share counts for just one.
pub spec fn winding(corners: [Mark], mark: Mark) -> Int {
  match corners {
    [a, b, c] => crossing(a, b, mark) + crossing(b, c, mark) + crossing(c, a, mark)
    [a, b, c, d] =>
      crossing(a, b, mark) + crossing(b, c, mark) + crossing(c, d, mark) + crossing(d, a, mark)
    else => 0
  }
}

pub spec fn surrounds(corners: [Mark], mark: Mark) -> Bool { winding(corners, mark) != 0 }

// How many of the outlines cover a mark.
pub spec fn layers(outlines: [[Mark]], mark: Mark) -> Int {
  outlines.count(corners => surrounds(corners, mark))
}

// An edge that passes to the right of the mark counts 1 going up, and -1 going down.
pub spec fn crossing(from: Mark, to: Mark, mark: Mark) -> Int {
  opaque

  if from.up <= mark.up < to.up and turn(from, to, mark) > 0 { return 1 }
  if to.up <= mark.up < from.up and turn(to, from, mark) > 0 { return -1 }
  0
}

// This is positive if the three marks go counterclockwise.
pub spec fn turn(a: Mark, b: Mark, c: Mark) -> Int {
  (b.across - a.across) * (c.up - a.up) - (b.up - a.up) * (c.across - a.across)
}

pub spec fn one_if_above(corner: Mark, mark: Mark) -> Int {
  if corner.up > mark.up { 1 } else { 0 }
}

// Neighbors go along a shared edge in opposite ways, so in a sum only the outermost edges count.
pub proof fn crossing_rules(from: Mark, to: Mark, mark: Mark) {
  claim crossing(from, to, mark) == -crossing(to, from, mark)
  claim if one_if_above(from, mark) == one_if_above(to, mark) { crossing(from, to, mark) == 0 }
  claim if max(from.across, to.across) < mark.across { crossing(from, to, mark) == 0 }
  claim if min(from.across, to.across) > mark.across {
    crossing(from, to, mark) == one_if_above(to, mark) - one_if_above(from, mark)
  }
}

// A mark on the line itself is taken to be a hair to the right, and less than that above.
spec fn is_left_of(from: Mark, to: Mark, mark: Mark) -> Bool {
  if turn(from, to, mark) != 0 { return turn(from, to, mark) > 0 }
  if from.up != to.up { to.up < from.up } else { to.across > from.across }
}

proof fn triangle_winds_once(a: Mark, b: Mark, c: Mark, mark: Mark) {
  require turn(a, b, c) > 0
  claim 0 <= winding([a, b, c], mark) <= 1
  claim if surrounds([a, b, c], mark) { is_left_of(c, a, mark) }

  prove turn(a, b, mark) * (c.up - mark.up)
      + turn(b, c, mark) * (a.up - mark.up)
      + turn(c, a, mark) * (b.up - mark.up)
    == 0
  prove turn(a, b, mark) + turn(b, c, mark) + turn(c, a, mark) == turn(a, b, c)
}

pub spec fn is_convex(a: Mark, b: Mark, c: Mark, d: Mark) -> Bool {
  opaque

  turn(a, b, c) > 0 and turn(b, c, d) > 0 and turn(c, d, a) > 0 and turn(d, a, b) > 0
}

// Along either diagonal, the halves of a cell cover just what it covers, since none cancels
// another.
pub spec fn splits_cleanly(a: Mark, b: Mark, c: Mark, d: Mark, mark: Mark) -> Bool {
  0 <= winding([a, b, c, d], mark) <= 1
    and winding([a, b, c], mark) >= 0
    and winding([a, c, d], mark) >= 0
    and winding([a, b, d], mark) >= 0
    and winding([b, c, d], mark) >= 0
}

pub proof fn convex_splits_cleanly(a: Mark, b: Mark, c: Mark, d: Mark, mark: Mark) {
  require is_convex(a, b, c, d)
  claim splits_cleanly(a, b, c, d, mark)

  triangle_winds_once(a, b, c, mark)
  triangle_winds_once(b, c, d, mark)
  triangle_winds_once(c, d, a, mark)
  triangle_winds_once(d, a, b, mark)

  // The two halves are on opposite sides of their diagonal, so no mark is in both.
  prove not (is_left_of(a, c, mark) and is_left_of(c, a, mark))
}

pub spec fn is_in_square(mark: Mark, center: Mark, reach: Int) -> Bool {
  -reach <= mark.across - center.across <= reach and -reach <= mark.up - center.up <= reach
}

pub proof fn stays_in_square(corners: [Mark], mark: Mark, center: Mark, reach: Int) {
  require every corner in corners { is_in_square(corner, center, reach) }
  claim if surrounds(corners, mark) { is_in_square(mark, center, reach) }

  match corners {
    [a, b, c] => {
      crossing_rules(a, b, mark)
      crossing_rules(b, c, mark)
      crossing_rules(c, a, mark)
    }
    [a, b, c, d] => {
      crossing_rules(a, b, mark)
      crossing_rules(b, c, mark)
      crossing_rules(c, d, mark)
      crossing_rules(d, a, mark)
    }
    else => {}
  }
}
