// A picture while it's still flat and whole.
import ./lettering { Line, set_lines, spelled }
import ./secret { Clue, Drawing, Paper }
import ./sight { Mark, Spot, Viewpoint }

pub const ink_width = 15

const drawing_size = 500
const drawing_top = 650
const largest_enlargement = 5

// This much is left between a drawing and the words under it.
const caption_gap = 55

const arrow_middle = 10
const arrow_reach = 70.0

pub data Trace { paper: Paper, marks: List<Mark> }

pub data Sheet { traces: List<Trace> = [], lines: List<Line> = [], type_paper: Paper = :rose }

// A clue has an arrow under it, which reads like a road sign: up is ahead, and down is behind.
pub fn for_clue(clue: Clue, viewpoint: Viewpoint, next: Spot) -> Sheet {
  // No stroke or dot is lost, and only the arrow's two strokes are added.
  claim result.traces.size == clue.drawing.strokes.size + 2
  claim every i, stroke in clue.drawing.strokes {
    result.traces[i].paper == stroke.paper and result.traces[i].marks.size == stroke.dots.size
  }

  // The words keep every character, and are on the first stroke's paper.
  claim spelled(result.lines) == clue.words, result.lines.is_empty() == clue.words.is_empty()
  claim result.type_paper == (clue.drawing.strokes.first()?.paper else :rose)

  // All of the drawing's ink is above the room for its words.
  claim every traced in result.traces[..clue.drawing.strokes.size] {
    every mark in traced.marks {
      every line in result.lines { mark.up - ink_width > line.up + line.height() / 2 }
    }
  }

  lines = lines_of(clue)
  Sheet {
    traces: enlarged(clue.drawing, headroom(clue, lines)) + arrow(viewpoint, next),
    lines,
    type_paper: clue.drawing.strokes.first()?.paper else :rose,
  }
}

fn lines_of(clue: Clue) -> List<Line> {
  if clue.words.is_empty() { return [] }
  set_lines(
    clue.words,
    setting: if clue.drawing.dot_count() == 0 { :words_alone } else { :caption },
  )
}

// How tall a clue's drawing may be.
fn headroom(clue: Clue, lines: [Line]) -> Int {
  if lines.is_empty() or clue.drawing.dot_count() == 0 { return drawing_size }
  drawing_top - caption_gap - (lines[0].up + lines[0].height() / 2)
}

// A drawing shrinks only if it's too tall for its room, and then by as much each way.
fn enlarged(drawing: Drawing, room: Int) -> List<Trace> {
  require room > 0
  claim every traced in result {
    every mark in traced.marks { mark.up >= drawing_top - room }
  }

  dots = drawing.strokes.flat_map(stroke => stroke.dots)
  (left, right) = span(dots.map(dot => Int(dot.x)))
  (top, bottom) = span(dots.map(dot => Int(dot.y)))
  height = ((bottom - top) * drawing_size).ceil_div(room)
  size = max(max(right - left, height), drawing_size / largest_enlargement)
  middle = drawing_top - room / 2
  prove every stroke in drawing.strokes {
    every dot in stroke.dots { dots.has(dot) and Int(dot.y) <= bottom }
  }

  prove every y in 0..=bottom {
    (2 * y - top - bottom) * drawing_size / (2 * size) <= room / 2
  } by {
    shrinks_into(2 * y - top - bottom, bottom - top, size, room)
  }

  drawing.strokes.map(stroke => Trace {
    paper: stroke.paper,
    marks: stroke.dots.map(dot => Mark {
      across: (2 * Int(dot.x) - left - right) * drawing_size / (2 * size),
      up: middle - (2 * Int(dot.y) - top - bottom) * drawing_size / (2 * size),
    }),
  })
}

proof fn shrinks_into(offset: Int, height: Int, size: Int, room: Int) {
  require offset <= height, room > 0, size > 0, height * drawing_size <= size * room
  claim offset * drawing_size / (2 * size) <= room / 2
}

fn span(values: [Int]) -> (Int, Int) { (values.min() else 0, values.max() else 0) }

fn arrow(viewpoint: Viewpoint, next: Spot) -> List<Trace> {
  (east, north) = (next.east - viewpoint.spot.east, next.north - viewpoint.spot.north)
  right = F64(viewpoint.heading.rightward(east, north))
  ahead = F64(viewpoint.heading.ahead(east, north))
  scale = arrow_reach / (right * right + ahead * ahead).sqrt()
  way = (right * scale, ahead * scale)
  tip = arrow_mark(way, 1.0, 0.0)
  [
    Trace {
      paper: :marigold,
      marks: [arrow_mark(way, 0.3, -0.65), tip, arrow_mark(way, 0.3, 0.65)],
    },
    Trace { paper: :marigold, marks: [arrow_mark(way, -1.0, 0.0), tip] },
  ]
}

fn arrow_mark(way: (F64, F64), along: F64, beside: F64) -> Mark {
  Mark {
    across: (way.0 * along + way.1 * beside).round().to_int_clamped(),
    up: arrow_middle + (way.1 * along - way.0 * beside).round().to_int_clamped(),
  }
}

// Whether a mark is in the room that's kept for a line of type.
pub spec fn Sheet.has_type_at(self, mark: Mark) -> Bool {
  any line in @lines {
    line.width > 0
      and -line.width <= 2 * mark.across <= line.width
      and -line.height() <= 2 * (mark.up - line.up) <= line.height()
  }
}

pub fn Sheet.has_type_near(self, mark: Mark, distance: Int) -> Bool {
  @lines.any(line => is_near_line(line, mark, distance))
}

// The paper for a piece that extends up to `radius` from `center`, or none if no ink is that near.
pub fn Sheet.paper_near(self, center: Mark, radius: Int) -> Paper? {
  if @has_type_near(center, radius) { return @type_paper }
  @traces.last_where(trace => trace.is_near(center, radius + ink_width / 2 + 1))?.paper
}

fn is_near_line(line: Line, mark: Mark, distance: Int) -> Bool {
  line.width > 0
    and mark.across.abs() <= line.width / 2 + distance
    and (mark.up - line.up).abs() <= line.height() / 2 + distance
}

fn Trace.is_near(self, mark: Mark, distance: Int) -> Bool {
  for index, end in @marks {
    if distance_to_segment(mark, @marks[max(index - 1, 0)], end) <= F64(distance) { return true }
  }

  false
}

pub fn distance_to_segment(mark: Mark, start: Mark, end: Mark) -> F64 {
  (run, rise) = (F64(end.across - start.across), F64(end.up - start.up))
  (x, y) = (F64(mark.across - start.across), F64(mark.up - start.up))
  share = ((x * run + y * rise) / max(run * run + rise * rise, 1.0)).clamp(0.0, 1.0)
  (across, up) = (x - share * run, y - share * rise)
  (across * across + up * up).sqrt()
}
