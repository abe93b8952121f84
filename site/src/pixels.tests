// Reads a picture back from the canvas, for someone who is standing on its viewpoint.
import test_tabs { BrowserTab, TestColor, css }
import ./paint/camera { Camera }
import ./rules/lettering { Line }
import ./rules/pose { Pose }

pub data Screen { tab: BrowserTab, camera: Camera }

// `zoom` is 1 once the picture has lit up, and 0 before.
pub fn Screen.new(tab: BrowserTab, zoom: F64 = 1.0) -> Screen {
  box = tab.bounding_box(css("canvas"))
  Screen { tab, camera: Camera(Pose { east: 0.0, north: 0.0 }, box.width, box.height, zoom) }
}

pub fn Screen.color_at(self, across: Int, up: Int) -> TestColor {
  x = @camera.width / 2.0 + F64(across) * @camera.focal / 1000.0
  y = @camera.horizon - F64(up) * @camera.focal / 1000.0
  expect 0.0 <= x < @camera.width and 0.0 <= y < @camera.height
  @tab.color_at(css("canvas"), x, y)
}

pub fn Screen.has_ink_at(self, across: Int, up: Int) -> Bool {
  color = @color_at(across, up)
  color.r > 200 and color.g > 190 and color.b > 180
}

// How many separate strokes of ink there are across the middle of a line's room.
pub fn Screen.strokes_in(self, line: Line) -> Int {
  var count = 0, was_ink = false
  for across in -line.width / 2..=line.width / 2 by 3 {
    is_ink = @has_ink_at(across, line.up)
    if is_ink and not was_ink { count += 1 }
    was_ink = is_ink
  }

  count
}
