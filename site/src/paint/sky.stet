// All that's too far away to move as you walk. `night` goes from 0, at sunset, to 1.
import browser
import ../rules/pose { blend }
import ./brush { Pen, disc, halo, scatter }
import ./camera { Camera, Place, Seen }

const star_count = 260

// How high each band of the sky is, as a slope, and its color at sunset and at night.
const bands = [
  (0.0, [255, 178, 128], [104, 62, 116]),
  (0.1, [214, 112, 126], [66, 42, 104]),
  (0.27, [104, 60, 126], [34, 26, 78]),
  (0.55, [46, 38, 102], [18, 17, 56]),
  (1.0, [22, 22, 66], [9, 10, 34]),
]

pub fn paint(pen: Pen, camera: Camera, night: F64, seconds: F64) {
  fade = pen.create_linear_gradient(0, camera.horizon, 0, camera.horizon - camera.focal)
  for (slope, early, late) in bands {
    levels = List.filled_by(3, i => "{blend(F64(early[i]), F64(late[i]), night).round()}")
    fade.add_color_stop(slope, "rgb({levels.join(" ")})")
  }

  pen.fill_style = fade
  pen.fill_rect(0, 0, camera.width, camera.horizon + 1.0)
  paint_stars(pen, camera, night, seconds)
  paint_moon(pen, camera)
  paint_hills(pen, camera, 0.06, 5.0, "rgb(58 42 98 / 0.6)")
  paint_hills(pen, camera, 0.03, 8.0, "#27274f")
}

fn see_far(camera: Camera, turns: F64, slope: F64) -> Seen? {
  far = 1_000_000.0
  camera.see(brush.around(Place.above(camera.pose, far * slope), far, turns), far * 0.2)
}

fn paint_stars(pen: Pen, camera: Camera, night: F64, seconds: F64) {
  pen.fill_style = "#fff4e0"
  for star in 0..star_count {
    slope = 0.2 + 1.2 * scatter(star, 1)
    seen = see_far(camera, scatter(star, 2), slope) else continue
    twinkle = 0.75 + 0.25 * (seconds * 1.5 + F64(star)).sin()
    pen.global_alpha = min(1.0, slope * 0.8 + night * 0.5) * twinkle
    size = 0.8 + 1.2 * scatter(star, 3)
    pen.fill_rect(seen.x, seen.y, size, size)
  }

  pen.global_alpha = 1
}

fn paint_moon(pen: Pen, camera: Camera) {
  seen = see_far(camera, 0.095, 0.5) else return
  radius = camera.focal * 0.034
  halo(pen, seen.x, seen.y, radius * 5.0, "255 230 210", 0.35)
  disc(pen, seen.x, seen.y, radius, "#fdeed3")
  disc(pen, seen.x - radius * 0.3, seen.y - radius * 0.25, radius * 0.26, "#f0dcc0")
  disc(pen, seen.x + radius * 0.3, seen.y + radius * 0.35, radius * 0.18, "#f0dcc0")
}

fn paint_hills(pen: Pen, camera: Camera, slope: F64, peaks: F64, color: Str) {
  pen.begin_path()
  pen.move_to(0, camera.horizon + 1.0)
  for step in 0..=64 {
    x = camera.width * F64(step) / 64.0
    aside = (x - camera.width / 2.0).atan2(camera.focal)
    bearing = camera.pose.facing + aside
    rise = 1.0 + 0.4 * (bearing * peaks).sin() + 0.2 * (bearing * (2.0 * peaks + 3.0)).cos()
    pen.line_to(x, camera.horizon - camera.focal * slope * rise / aside.cos())
  }

  pen.line_to(camera.width, camera.horizon + 1.0)
  pen.fill_style = color
  pen.fill()
}
