// A picture while it's still flat and whole.
import ./lettering { Line }
import ./secret { Clue, Drawing, Paper }
import ./sight { Mark, Spot, Viewpoint }

pub const ink_width = 15

const drawing_size = 500
const drawing_middle = 400
const largest_enlargement = 5

const arrow_middle = 10
const arrow_reach = 70.0

pub data Trace { paper: Paper, marks: List<Mark> }

pub data Sheet { traces: List<Trace> = [], lines: List<Line> = [] }

// A clue has an arrow under it, which reads like a road sign: up is ahead, and down is behind.
pub fn for_clue(clue: Clue, viewpoint: Viewpoint, next: Spot) -> Sheet {
  // No stroke or dot is lost, and only the arrow's two strokes are added.
  claim result.traces.size == clue.drawing.strokes.size + 2, result.lines.is_empty()
  claim every i, stroke in clue.drawing.strokes {
    result.traces[i].paper == stroke.paper and result.traces[i].marks.size == stroke.dots.size
  }

  Sheet { traces: enlarged(clue.drawing) + arrow(viewpoint, next) }
}

fn enlarged(drawing: Drawing) -> List<Trace> {
  dots = drawing.strokes.flat_map(stroke => stroke.dots)
  (left, right) = span(dots.map(dot => Int(dot.x)))
  (top, bottom) = span(dots.map(dot => Int(dot.y)))
  size = max(max(right - left, bottom - top), drawing_size / largest_enlargement)
  drawing.strokes.map(stroke => Trace {
    paper: stroke.paper,
    marks: stroke.dots.map(dot => Mark {
      across: (2 * Int(dot.x) - left - right) * drawing_size / (2 * size),
      up: drawing_middle - (2 * Int(dot.y) - top - bottom) * drawing_size / (2 * size),
    }),
  })
}

fn span(values: [Int]) -> (Int, Int) { (values.min() else 0, values.max() else 0) }

fn arrow(viewpoint: Viewpoint, next: Spot) -> List<Trace> {
  (east, north) = (next.east - viewpoint.spot.east, next.north - viewpoint.spot.north)
  right = F64(viewpoint.heading.rightward(east, north))
  ahead = F64(viewpoint.heading.ahead(east, north))
  scale = arrow_reach / (right * right + ahead * ahead).sqrt()
  way = (right * scale, ahead * scale)
  tip = arrow_mark(way, 1.0, 0.0)
  [
    Trace {
      paper: :marigold,
      marks: [arrow_mark(way, 0.3, -0.65), tip, arrow_mark(way, 0.3, 0.65)],
    },
    Trace { paper: :marigold, marks: [arrow_mark(way, -1.0, 0.0), tip] },
  ]
}

fn arrow_mark(way: (F64, F64), along: F64, beside: F64) -> Mark {
  Mark {
    across: (way.0 * along + way.1 * beside).round().to_int_clamped(),
    up: arrow_middle + (way.1 * along - way.0 * beside).round().to_int_clamped(),
  }
}

// Whether a mark is in the room that's kept for a line of the message.
pub spec fn Sheet.has_type_at(self, mark: Mark) -> Bool {
  any line in @lines {
    line.width > 0
      and -line.width <= 2 * mark.across <= line.width
      and -line.height() <= 2 * (mark.up - line.up) <= line.height()
  }
}

// The paper for a piece that extends up to `radius` from `center`, or none if no ink is that near.
pub fn Sheet.paper_near(self, center: Mark, radius: Int) -> Paper? {
  if @lines.any(line => is_near_line(line, center, radius)) { return :rose }
  @traces.last_where(trace => trace.is_near(center, radius + ink_width / 2 + 1))?.paper
}

fn is_near_line(line: Line, mark: Mark, distance: Int) -> Bool {
  line.width > 0
    and mark.across.abs() <= line.width / 2 + distance
    and (mark.up - line.up).abs() <= line.height() / 2 + distance
}

fn Trace.is_near(self, mark: Mark, distance: Int) -> Bool {
  for index, end in @marks {
    if distance_to_segment(mark, @marks[max(index - 1, 0)], end) <= F64(distance) { return true }
  }

  false
}

pub fn distance_to_segment(mark: Mark, start: Mark, end: Mark) -> F64 {
  (run, rise) = (F64(end.across - start.across), F64(end.up - start.up))
  (x, y) = (F64(mark.across - start.across), F64(mark.up - start.up))
  share = ((x * run + y * rise) / max(run * run + rise * rise, 1.0)).clamp(0.0, 1.0)
  (across, up) = (x - share * run, y - share * rise)
  (across * across + up * up).sqrt()
}
