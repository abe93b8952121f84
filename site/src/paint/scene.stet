// Paints a whole garden, from back to front.
import browser
import ../rules/garden { Garden }
import ../rules/grounds { Grounds }
import ../rules/pose { Pose }
import ./brush { Pen }
import ./camera { Camera }
import ./confetti { Hanging, Look }
import ./ink { Print }
import ./lawn
import ./lights
import ./props { Prop }
import ./sky
import ./staging { Shot }

// A sharper canvas than this costs more time than it's worth.
const highest_pixel_ratio = 2.0

pub type Scene { grounds: Grounds, props: List<Prop>, scraps: List<Hanging>, prints: List<Print> }

type Thing = prop(Int) | scrap(Int)

pub fn Scene.new(garden: Garden) -> Scene {
  var scraps = List<Hanging>()
  for index, picture in garden.pictures {
    for scrap in picture.scraps { scraps.push(Hanging(garden, index, scrap)) }
  }

  prints = garden.pictures.map(picture => ink.print(picture.sheet))
  Scene { grounds: garden.grounds, props: props.plant(garden.grounds), scraps, prints }
}

pub fn Scene.paint(edit self, canvas: HTMLCanvasElement, shot: Shot) {
  pen = fitted_pen(canvas) else return
  for edit print in @prints { print.renew_if_lost() }
  camera = Camera(
    shot.pose,
    F64(canvas.client_width),
    F64(canvas.client_height),
    shot.spotlight.strength(),
  )
  looks = List.filled_by(@prints.size, i => shot.look(i, @viewpoint(i)))
  sky.paint(pen, camera, shot.night, shot.seconds)
  lawn.paint(pen, camera, @grounds, shot.seconds)
  @paint_far_lights(pen, camera, shot)
  @paint_threads(pen, camera, looks, shot.seconds)
  @paint_by_depth(pen, camera, looks, shot.seconds)
  @paint_way(pen, camera, shot)
}

fn Scene.viewpoint(self, picture: Int) -> Pose { Pose.at(@grounds.viewpoints[picture]) }

fn Scene.paint_far_lights(self, pen: Pen, camera: Camera, shot: Shot) {
  lights.paint_lanterns(pen, camera, F64(@grounds.radius), shot.celebration)
  lights.paint_backlight(pen, camera, @viewpoint(shot.spotlight.picture), shot.spotlight.strength())
  for picture in 0..min(shot.found + 1, @prints.size) {
    lights.paint_footprints(pen, camera, @viewpoint(picture))
  }
}

fn Scene.paint_way(self, pen: Pen, camera: Camera, shot: Shot) {
  (from, to) = shot.way(@grounds) else return
  lights.paint_fireflies(pen, camera, from, to, shot.seconds)
  lights.paint_sparks(pen, camera, to, shot.seconds)
}

// Matches the canvas to its size on the page, and gives a pen that works in the page's pixels.
fn fitted_pen(canvas: HTMLCanvasElement) -> Pen? {
  ratio = min(window.device_pixel_ratio, highest_pixel_ratio)
  width = (F64(canvas.client_width) * ratio).to_int_clamped()
  height = (F64(canvas.client_height) * ratio).to_int_clamped()
  if width == 0 or height == 0 { return none }
  if canvas.width != width { canvas.width = width }
  if canvas.height != height { canvas.height = height }
  pen = try canvas.get_context("2d", alpha: false)
  pen.reset_transform()
  pen.scale(ratio, ratio)
  pen
}

fn Scene.paint_threads(self, pen: Pen, camera: Camera, looks: [Look], seconds: F64) {
  pen.line_width = 0.5
  for picture, look in looks {
    pen.begin_path()
    for scrap in @scraps {
      if scrap.picture == picture { scrap.add_thread(pen, camera, look, seconds) }
    }

    pen.stroke_style = "rgb(255 236 220 / {0.16 * look.opacity * (1.0 - 0.6 * look.glow)})"
    pen.stroke()
  }
}

fn Scene.paint_by_depth(self, pen: Pen, camera: Camera, looks: [Look], seconds: F64) {
  for (_, thing) in @farthest_first(camera) {
    match thing {
      :prop(index) => @props[index].paint(pen, camera, seconds)
      :scrap(index) => {
        scrap = @scraps[index]
        scrap.paint(pen, camera, @prints[scrap.picture].pattern, looks[scrap.picture], seconds)
      }
    }
  }
}

fn Scene.farthest_first(self, camera: Camera) -> List<(F64, Thing)> {
  var things = List<(F64, Thing)>()
  for index, prop in @props {
    if camera.depth_of(prop.place) > prop.shape.range { continue }
    seen = camera.see(prop.place, prop.shape.half_width) else continue
    things.push((seen.scale, :prop(index)))
  }

  for index, scrap in @scraps {
    seen = camera.see(scrap.center, confetti.widest_swing) else continue
    things.push((seen.scale, :scrap(index)))
  }

  things.sort_with((a, b) => a.0 < b.0)
  things
}
