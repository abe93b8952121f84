// The lights that show the way, and those that celebrate the end.
import browser
import math { pi, tau }
import ../rules/guide { hot_distance }
import ../rules/pose { Pose, ramp }
import ./brush { Pen, around, circle, disc, halo, lamplight, polygon, scatter }
import ./camera { Camera, Place }
import ./lawn

const firefly_light = "226 255 150"

// Fireflies go only this share of the way to the next spot, which leaves something to look for.
const firefly_range = 0.75

// A ring with two footprints, which point at the picture. It shows only to someone who's near.
pub fn paint_footprints(pen: Pen, camera: Camera, viewpoint: Pose) {
  strength = nearness(camera, viewpoint)
  for (radius, opacity) in [(75.0, 0.07), (60.0, 0.1), (48.0, 0.12)] {
    ring = circle(Place.above(viewpoint, 0.0), radius)
    polygon(pen, camera, ring, "rgb({lamplight} / {opacity * strength})")
  }

  color = "rgb({lamplight} / {strength})"
  pen.stroke_style = color
  pen.line_width = 1.5
  pen.stroke()
  for side in [-13.0, 13.0] {
    foot = viewpoint.moved(viewpoint.facing + pi / 2.0, side)
    for (ahead, radius) in [(-19.0, 6.5), (2.0, 8.0), (9.0, 9.0), (16.0, 8.0)] {
      part = Place.above(foot.moved(viewpoint.facing, ahead), 0.0)
      polygon(pen, camera, circle(part, radius, sides: 12), color)
    }
  }
}

// The ground just underfoot is out of sight, so sparks rise from the ring to mark it.
pub fn paint_sparks(pen: Pen, camera: Camera, viewpoint: Pose, seconds: F64) {
  for spark in 0..22 {
    age = (seconds * 0.22 + scatter(spark, 30)).floor_mod(1.0)
    place = around(Place.above(viewpoint, 170.0 * age), 46.0, scatter(spark, 31) + age * 0.3)
    paint_mote(pen, camera, place, lamplight, nearness(camera, viewpoint) * (pi * age).sin())
  }
}

fn nearness(camera: Camera, viewpoint: Pose) -> F64 {
  ramp(camera.pose.distance_to(viewpoint), 1.6 * hot_distance, hot_distance).round_to(2)
}

pub fn paint_fireflies(pen: Pen, camera: Camera, from: Pose, to: Pose, seconds: F64) {
  for fly in 0..46 {
    age = (seconds * 0.09 + scatter(fly, 32)).floor_mod(1.0)
    height = 85.0 + 28.0 * (seconds + F64(fly)).sin()
    on_line = Place.above(from, height).toward(Place.above(to, height), age * firefly_range)
    place = around(on_line, 32.0 * scatter(fly, 33), seconds * 0.2 + scatter(fly, 34))
    paint_mote(pen, camera, place, firefly_light, min(1.0, 2.0 * (pi * age).sin()))
  }
}

fn paint_mote(pen: Pen, camera: Camera, place: Place, light: Str, strength: F64) {
  seen = camera.see(place, 10.0) else return
  scale = min(seen.scale, 3.0)
  halo(pen, seen.x, seen.y, 9.0 * scale, light, 0.6 * strength)
  disc(pen, seen.x, seen.y, 1.3 * scale, "rgb({light} / {strength.round_to(2)})")
}

// A warm light behind the picture that's being admired.
pub fn paint_backlight(pen: Pen, camera: Camera, viewpoint: Pose, strength: F64) {
  if strength == 0.0 { return }
  behind = Place.above(viewpoint.moved(viewpoint.facing, 1000.0), 480.0)
  seen = camera.see(behind, 0.0) else return
  halo(pen, seen.x, seen.y, 680.0 * seen.scale, "255 170 150", 0.5 * strength)
}

// Paper lanterns rise from beyond the hedge, starting `seconds` ago.
pub fn paint_lanterns(pen: Pen, camera: Camera, hedge_radius: F64, seconds: F64) {
  ceiling = 3400.0
  for lantern in 0..300 {
    climb = (seconds - 7.0 * scatter(lantern, 35)) * (70.0 + 170.0 * scatter(lantern, 36))
    if climb <= 0.0 { continue }
    height = climb.floor_mod(ceiling)
    distance = hedge_radius + 500.0 + 2200.0 * scatter(lantern, 37)
    turns = scatter(lantern, 38) + 0.002 * (seconds * 0.6 + F64(lantern)).sin()
    seen = camera.see(around(Place { ..lawn.middle, height }, distance, turns), 90.0) else continue
    pen.save()
    pen.global_alpha = ramp(height, ceiling, 0.7 * ceiling)
    pen.transform(seen.scale, 0, 0, -seen.scale, seen.x, seen.y)
    paint_lantern(pen)
    pen.restore()
  }
}

fn paint_lantern(pen: Pen) {
  halo(pen, 0.0, 0.0, 95.0, "255 170 80", 0.5)
  pen.fill_style = "#ffb765"
  pen.begin_path()
  pen.move_to(-12, -24)
  pen.bezier_curve_to(-48, 46, 48, 46, 12, -24)
  pen.fill()
  disc(pen, 0.0, -13.0, 10.0, "#fff0c4")
}
