// Reads a picture back from the canvas, for someone who is standing on its viewpoint.
import test_tabs { BoundingBox, BrowserTab, TestColor, css }
import ./paint/camera { Camera }
import ./rules/lettering { Line }
import ./rules/pose { Pose, blend }
import ./rules/sheet { Sheet, ink_width }

pub data Screen { tab: BrowserTab, camera: Camera }

// `zoom` is 1 once the picture has lit up, and 0 before.
pub fn Screen.new(tab: BrowserTab, zoom: F64 = 1.0) -> Screen {
  box = tab.bounding_box(css("canvas"))
  Screen { tab, camera: Camera(Pose { east: 0.0, north: 0.0 }, box.width, box.height, zoom) }
}

pub fn Screen.color_at(self, across: Int, up: Int) -> TestColor {
  x = @camera.width / 2.0 + F64(across) * @camera.focal / 1000.0
  y = @camera.horizon - F64(up) * @camera.focal / 1000.0
  expect 0.0 <= x < @camera.width and 0.0 <= y < @camera.height
  @tab.color_at(css("canvas"), x, y)
}

fn is_ink(color: TestColor) -> Bool { color.r > 200 and color.g > 190 and color.b > 180 }

pub fn Screen.has_ink_at(self, across: Int, up: Int) -> Bool { is_ink(@color_at(across, up)) }

// How many separate strokes of ink there are across the middle of a line's room.
pub fn Screen.strokes_in(self, line: Line) -> Int {
  var count = 0, had_ink = false
  for across in -line.width / 2..=line.width / 2 by 3 {
    has_ink = @has_ink_at(across, line.up)
    if has_ink and not had_ink { count += 1 }
    had_ink = has_ink
  }

  count
}

// Where a part of the sheet is in the window, given its middle and its size.
fn Screen.box_at(self, across: Int, up: Int, width: Int, height: Int) -> BoundingBox {
  (canvas, scale) = (@tab.bounding_box(css("canvas")), @camera.focal / 1000.0)
  BoundingBox {
    x: canvas.x + canvas.width / 2.0 + F64(across - width / 2) * scale,
    y: canvas.y + @camera.horizon - F64(up + height / 2) * scale,
    width: F64(width) * scale,
    height: F64(height) * scale,
  }
}

// Those of the things laid over the canvas that hide some of a sheet's ink.
pub fn Screen.panels_over(self, sheet: Sheet) -> List<BoundingBox> {
  marks = sheet.traces.flat_map(line => line.marks)
  ink = sheet.lines.map(line => @box_at(0, line.up, line.width, line.height()))
    + marks.map(mark => @box_at(mark.across, mark.up, ink_width, ink_width))
  @tab.bounding_boxes(css("canvas ~ *")).filter(panel => ink.any(it => it.overlaps(panel)))
}

// How many of twenty of the canvas's pixels along a row are ink, wherever the visitor stands.
pub fn ink_along(tab: BrowserTab, y: F64, from: F64, to: F64) -> Int {
  List
    .filled_by(20, step => tab.color_at(css("canvas"), blend(from, to, F64(step) / 19.0), y))
    .count(is_ink)
}
