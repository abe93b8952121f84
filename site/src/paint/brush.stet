// Shapes that all of the scenery is made from.
import browser
import math { tau }
import ./camera { Camera, Place }

pub type Pen = CanvasRenderingContext2D

// This is a color's red, green and blue, to which a painter adds an opacity.
pub const lamplight = "255 205 130"

pub fn disc(pen: Pen, x: F64, y: F64, radius: F64, color: Str) {
  pen.fill_style = color
  pen.begin_path()
  pen.arc(x, y, radius, 0, tau)
  pen.fill()
}

pub fn halo(pen: Pen, x: F64, y: F64, radius: F64, light: Str, strength: F64) {
  fade = pen.create_radial_gradient(x, y, 0, x, y, radius)
  fade.add_color_stop(0, "rgb({light} / {strength.round_to(3)})")
  fade.add_color_stop(0.4, "rgb({light} / {(strength * 0.3).round_to(3)})")
  fade.add_color_stop(1, "rgb({light} / 0)")
  pen.fill_style = fade
  pen.fill_rect(x - radius, y - radius, 2.0 * radius, 2.0 * radius)
}

// Makes the visible part of a polygon in the garden the pen's path.
pub fn outline(pen: Pen, camera: Camera, corners: [Place]) {
  pen.begin_path()
  for seen in camera.outline(corners) { pen.line_to(seen.x, seen.y) }
  pen.close_path()
}

pub fn polygon(pen: Pen, camera: Camera, corners: [Place], color: Str) {
  outline(pen, camera, corners)
  pen.fill_style = color
  pen.fill()
}

// The place that's `distance` from `center`, at a share of a full turn from north.
pub fn around(center: Place, distance: F64, turns: F64) -> Place {
  angle = tau * turns
  Place {
    ..center,
    east: center.east + distance * angle.sin(),
    north: center.north + distance * angle.cos(),
  }
}

pub fn circle(center: Place, radius: F64, sides: Int = 32) -> List<Place> {
  List.filled_by(sides, side => around(center, radius, F64(side) / F64(sides)))
}

// A number from 0 to 1 that looks random, but is the same in every frame.
pub fn scatter(index: Int, salt: Int) -> F64 {
  ((F64(index) * 12.9898 + F64(salt) * 78.233).sin() * 43758.5453).floor_mod(1.0)
}
