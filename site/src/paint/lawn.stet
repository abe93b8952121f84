// All that lies flat on the ground, and so can be painted before anything that stands on it.
import browser
import ../rules/grounds { Feature, Grounds }
import ../rules/pose { Pose }
import ./brush { Pen, around, circle, lamplight, polygon, scatter }
import ./camera { Camera, Place }

pub const middle = Place { east: 0.0, north: 0.0 }

const stripe_width = 110

pub fn paint(pen: Pen, camera: Camera, grounds: Grounds, seconds: F64) {
  fade = pen.create_linear_gradient(0, camera.horizon, 0, camera.height)
  fade.add_color_stop(0, "#23304d")
  fade.add_color_stop(0.25, "#27524f")
  fade.add_color_stop(1, "#12332f")
  pen.fill_style = fade
  pen.fill_rect(0, camera.horizon, camera.width, camera.height - camera.horizon)
  paint_stripes(pen, camera, grounds.radius)
  for feature in grounds.features { paint_under(pen, camera, feature, seconds) }
}

// The lawn is mown in rings, which show the way to its middle.
fn paint_stripes(pen: Pen, camera: Camera, radius: Int) {
  pen.begin_path()
  for ring in 1..=radius / stripe_width {
    for index, seen in camera.outline(circle(middle, F64(ring * stripe_width), sides: 72)) {
      if index == 0 { pen.move_to(seen.x, seen.y) } else { pen.line_to(seen.x, seen.y) }
    }
  }

  pen.fill_style = "rgb(170 255 200 / 0.04)"
  pen.fill(:evenodd)
}

fn paint_under(pen: Pen, camera: Camera, feature: Feature, seconds: F64) {
  center = Place.above(Pose.on(feature.spot), 0.0)
  radius = F64(feature.kind.spread)
  match feature.kind {
    :pond => paint_pond(pen, camera, center, radius, seconds)
    :flower_bed => {
      polygon(pen, camera, circle(center, radius), "#565470")
      polygon(pen, camera, circle(center, radius - 10.0), "#1a2b2e")
    }
    :tree => polygon(pen, camera, circle(center, radius * 0.8), "rgb(8 16 30 / 0.25)")
    :lamp => {
      for ring in 1..=6 {
        polygon(pen, camera, circle(center, 27.0 * F64(ring)), "rgb({lamplight} / 0.035)")
      }
    }
  }
}

fn paint_pond(pen: Pen, camera: Camera, center: Place, radius: F64, seconds: F64) {
  polygon(pen, camera, circle(center, radius), "#6d6885")
  reflection = pen.create_linear_gradient(0, camera.horizon, 0, camera.horizon + camera.focal * 0.6)
  reflection.add_color_stop(0, "#d98a92")
  reflection.add_color_stop(0.4, "#54468a")
  reflection.add_color_stop(1, "#1f2558")
  brush.outline(pen, camera, circle(center, radius - 18.0))
  pen.fill_style = reflection
  pen.fill()
  for pad in 0..9 {
    turns = F64(pad) / 9.0 + 0.01 * (seconds * 0.3 + F64(pad)).sin()
    place = around(center, 50.0 + 120.0 * scatter(pad, 4), turns)
    polygon(pen, camera, circle(place, 14.0 + 10.0 * scatter(pad, 5), sides: 12), "#2f7261")
    if pad % 3 == 0 and camera.see(Place { ..place, height: 4.0 }, 6.0) is some(seen) {
      brush.disc(pen, seen.x, seen.y, 5.0 * seen.scale, "#f7c6d9")
    }
  }
}
