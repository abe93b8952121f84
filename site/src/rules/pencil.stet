// Thins out a hand-drawn line, since each of its dots makes the link longer.
import ./secret { Dot }
import ./sheet { distance_to_segment }
import ./sight { Mark }

// A line may stray this many steps from where it was drawn, which is well inside its own width.
const tolerance = 1.0

// This is the Douglas–Peucker method: keep the dot that strays most, and do the same on each side.
pub fn simplified(dots: [Dot]) -> List<Dot> {
  if dots.size <= 2 { return dots }
  (first, last) = (dots[0], dots[dots.size - 1])
  var farthest = 0, most = tolerance
  for index in 1..dots.size - 1 {
    stray = distance_to_segment(mark_of(dots[index]), mark_of(first), mark_of(last))
    if stray > most {
      farthest = index
      most = stray
    }
  }

  if farthest == 0 { return [first, last] }
  simplified(dots[..farthest + 1]) + simplified(dots[farthest..])[1..]
}

fn mark_of(dot: Dot) -> Mark { Mark { across: dot.x, up: dot.y } }
