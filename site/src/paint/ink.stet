// Prints a whole sheet out of sight. Each scrap then shows its own part of that print.
import browser
import ../rules/direction { Direction, direction_of }
import ../rules/lettering { Line }
import ../rules/sheet { Sheet, Trace, ink_width }
import ../rules/sight { Mark, sheet_bottom, sheet_half_width, sheet_top }

const pixels_per_unit = 1.5
const ink_color = "#fffaea"

// A reset of the graphics wipes a pen's settings. Nothing here is dashed, so this one changes no
// pixel, and is only there to be missed.
const telltale_dash_offset = 1.0

// Where a mark is on the print, in pixels.
pub fn pixel_of(mark: Mark) -> (F64, F64) {
  (
    F64(mark.across + sheet_half_width) * pixels_per_unit,
    F64(sheet_top - mark.up) * pixels_per_unit,
  )
}

// The pattern is lost if the browser resets its graphics, and painting with it then spoils the rest
// of the frame.
pub type Print {
  sheet: Sheet,
  pen: OffscreenCanvasRenderingContext2D,
  pub readonly pattern: CanvasPattern,
}

// Each canvas is lost and given back in its own time, so a print has to ask its own.
pub fn Print.renew_if_lost(edit self) {
  is_away = @pen.is_context_lost() catch _ { false }  // Not every browser can say.
  was_reset = @pen.line_dash_offset != telltale_dash_offset
  if is_away or was_reset { self = print(copy @sheet) }
}

pub fn print(take sheet: Sheet) -> Print {
  // Every line is printed, once and in order.
  claim print_line.calls.size == sheet.lines.size
  claim before print_line(_, printed, _) { sheet.lines.get(print_line.calls.size) == printed }

  (width, height) = pixel_of(Mark { across: sheet_half_width, up: sheet_bottom })
  canvas = OffscreenCanvas(width, height)
  pen = canvas.get_context("2d") else panic("a new canvas has a 2D context")
  pen.line_dash_offset = telltale_dash_offset
  for traced in sheet.traces { print_trace(pen, traced) }
  for index, line in sheet.lines { print_line(pen, line, direction_of(sheet.lines, index)) }
  pattern = pen.create_pattern(canvas, "no-repeat") else panic("a canvas is always ready to use")
  Print { sheet, pen, pattern }
}

fn print_trace(pen: OffscreenCanvasRenderingContext2D, traced: Trace) {
  pen.stroke_style = ink_color
  pen.line_width = F64(ink_width) * pixels_per_unit
  pen.line_cap = :round
  pen.line_join = :round
  pen.begin_path()
  for index, mark in traced.marks {
    (x, y) = pixel_of(mark)

    // A line with no length isn't drawn, so the nudge lets a single dot show.
    if index == 0 { pen.move_to(x + 0.1, y) }
    pen.line_to(x, y)
  }

  pen.stroke()
}

// The browser shapes a whole line at once, so joined and right-to-left scripts come out right.
fn print_line(pen: OffscreenCanvasRenderingContext2D, line: Line, direction: Direction?) {
  // All that's printed is what was typed, less any spaces at its end, between two unseen marks.
  claim print_layers.calls.size == 1
  claim before print_layers(_, printed) {
    any mark in ["\u{2066}", "\u{2067}", "\u{2068}"] {
      printed == "{mark}{line.text.trim_end()}\u{2069}"
    }
  }

  (x, y) = pixel_of(Mark { across: 0, up: line.up })
  pen.font = "italic bold {F64(line.size) * pixels_per_unit}px Georgia, 'Times New Roman', serif"
  pen.text_align = :center
  pen.text_baseline = :middle
  pen.fill_style = ink_color
  text = "{opening_mark(direction)}{line.text.trim_end()}\u{2069}"

  // A shadow, built up in layers, keeps a red heart from vanishing into red paper.
  pen.shadow_color = "#4a0626"
  pen.shadow_blur = F64(line.size) * 0.12

  // Only the line's room is sure to have paper, and a tail or an accent can reach past it.
  ink = pen.measure_text(text)
  (right, narrowing) = fitted(
    max(ink.actual_bounding_box_left, ink.width / 2.0),
    max(ink.actual_bounding_box_right, ink.width / 2.0),
    line.width,
  )
  (down, shortening) =
    fitted(ink.actual_bounding_box_ascent, ink.actual_bounding_box_descent, line.height())
  pen.set_transform(narrowing, 0, 0, shortening, x + right, y + down)
  print_layers(pen, text)
  pen.reset_transform()
}

fn print_layers(pen: OffscreenCanvasRenderingContext2D, text: Str) {
  for _ in 0..3 { pen.fill_text(text, 0, 0) }
}

// Ink reaches `before` and `after` pixels from the middle of its room. This is the least shift and
// squeeze that bring it inside.
fn fitted(before: F64, after: F64, room: Int) -> (F64, F64) {
  half = F64(room) * pixels_per_unit / 2.0
  scale = if before + after > 2.0 * half { 2.0 * half / (before + after) } else { 1.0 }
  (max(0.0, before * scale - half) - max(0.0, after * scale - half), scale)
}

// These tell the browser which way text runs, up to the next U+2069.
table opening_mark(direction: Direction?) -> Str {
  some(:from_left)  => "\u{2066}"
  some(:from_right) => "\u{2067}"
  none              => "\u{2068}"
}
