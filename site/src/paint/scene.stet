// Paints a whole garden, from back to front.
import browser
import ../rules/garden { Garden }
import ../rules/pose { Pose }
import ./camera { Camera }
import ./confetti { Hanging, Look }
import ./ink

// A sharper canvas than this costs more time than it's worth.
const highest_pixel_ratio = 2.0

pub type Scene { scraps: List<Hanging>, prints: List<CanvasPattern> }

// All that changes from one frame to the next. There's a look for each picture.
pub data Shot { pose: Pose, zoom: F64, seconds: F64, looks: List<Look> }

pub fn Scene.new(garden: Garden) -> Scene {
  var scraps = List<Hanging>()
  for index, picture in garden.pictures {
    for scrap in picture.scraps { scraps.push(Hanging(garden, index, scrap)) }
  }

  Scene { scraps, prints: garden.pictures.map(picture => ink.print(picture.sheet)) }
}

pub fn Scene.paint(self, canvas: HTMLCanvasElement, shot: Shot) {
  pen = fitted_pen(canvas) else return
  camera = Camera(shot.pose, F64(canvas.client_width), F64(canvas.client_height), shot.zoom)
  pen.fill_style = "#1a1640"
  pen.fill_rect(0, 0, camera.width, camera.height)
  @paint_threads(pen, camera, shot)
  @paint_by_depth(pen, camera, shot)
}

// Matches the canvas to its size on the page, and gives a pen that works in the page's pixels.
fn fitted_pen(canvas: HTMLCanvasElement) -> CanvasRenderingContext2D? {
  ratio = min(window.device_pixel_ratio, highest_pixel_ratio)
  width = (F64(canvas.client_width) * ratio).to_int_clamped()
  height = (F64(canvas.client_height) * ratio).to_int_clamped()
  if width == 0 or height == 0 { return none }
  if canvas.width != width { canvas.width = width }
  if canvas.height != height { canvas.height = height }
  pen = try canvas.get_context("2d", alpha: false)
  pen.reset_transform()
  pen.scale(ratio, ratio)
  pen
}

fn Scene.paint_threads(self, pen: CanvasRenderingContext2D, camera: Camera, shot: Shot) {
  pen.line_width = 0.5
  for picture, look in shot.looks {
    pen.begin_path()
    for scrap in @scraps {
      if scrap.picture == picture { scrap.add_thread(pen, camera, look, shot.seconds) }
    }

    pen.stroke_style = "rgb(255 236 220 / {0.16 * look.opacity * (1.0 - 0.6 * look.glow)})"
    pen.stroke()
  }
}

fn Scene.paint_by_depth(self, pen: CanvasRenderingContext2D, camera: Camera, shot: Shot) {
  var order = List<(F64, Int)>()
  for index, scrap in @scraps {
    if camera.see(scrap.center, 60.0) is some(seen) { order.push((seen.scale, index)) }
  }

  order.sort_with((a, b) => a.0 < b.0)
  for (_, index) in order {
    scrap = @scraps[index]
    scrap.paint(pen, camera, @prints[scrap.picture], shot.looks[scrap.picture], shot.seconds)
  }
}
