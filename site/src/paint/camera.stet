// Perspective for a flat canvas. The camera never tilts. It looks up by lowering the horizon, as
// an architect's camera does, so a picture overhead keeps its shape.
import ../rules/pose { Pose, blend }
import ../rules/sight { Point, eye_height, fine_per_centimeter }

// Nothing nearer than this many centimeters is drawn.
pub const nearest = 20.0

const short_walk = 400.0

// A place in the garden, in centimeters.
pub data Place { east: F64, north: F64, height: F64 = 0.0 }

// A place on the canvas, where one centimeter takes up `scale` pixels.
pub data Seen { x: F64, y: F64, scale: F64 }

pub data Camera {
  pose: Pose,
  width: F64,
  height: F64,
  focal: F64,
  horizon: F64,
  sine: F64,
  cosine: F64,
}

pub fn Place.of(point: Point) -> Place {
  fine = F64(fine_per_centimeter)
  Place {
    east: F64(point.east) / fine,
    north: F64(point.north) / fine,
    height: F64(point.height) / fine,
  }
}

pub fn Place.above(pose: Pose, height: F64) -> Place {
  Place { east: pose.east, north: pose.north, height }
}

// `zoom` goes from 0, for walking, to 1, at which a sheet just fills the canvas.
pub fn Camera.new(pose: Pose, width: F64, height: F64, zoom: F64) -> Camera {
  claim if 1.0 <= width <= 1e5 and 1.0 <= height <= 1e5 and 0.0 <= zoom <= 1.0 {
    result.frames_sheet()
  }

  focal = blend(min(0.72 * height, 0.95 * width), min(0.93 * height, 1.04 * width), zoom)
  horizon = 0.33 * height + 0.38 * focal
  Camera { pose, width, height, focal, horizon, sine: pose.facing.sin(), cosine: pose.facing.cos() }
}

// Whether all of a sheet that's straight ahead is on the canvas.
spec fn Camera.frames_sheet(self) -> Bool {
  scale = @focal / F64(sight.sheet_distance)
  scale > 0.0
    and F64(sight.sheet_half_width) * scale <= @width / 2.0
    and F64(sight.sheet_top) * scale <= @horizon
    and @horizon - F64(sight.sheet_bottom) * scale <= @height
}

pub fn Camera.depth_of(self, place: Place) -> F64 {
  (place.east - @pose.east) * @sine + (place.north - @pose.north) * @cosine
}

// The place has to be in front of the camera.
pub fn Camera.project(self, place: Place) -> Seen {
  scale = @focal / @depth_of(place)
  right = (place.east - @pose.east) * @cosine - (place.north - @pose.north) * @sine
  Seen {
    x: @width / 2.0 + right * scale,
    y: @horizon - (place.height - F64(eye_height)) * scale,
    scale,
  }
}

// Returns none if a thing of this radius is behind the camera, or off to one side.
pub fn Camera.see(self, place: Place, radius: F64) -> Seen? {
  if @depth_of(place) < nearest { return none }
  seen = @project(place)
  if (seen.x - @width / 2.0).abs() > @width / 2.0 + radius * seen.scale { return none }
  seen
}

// The place on the lawn under a pixel. The sky gives a place a short walk in that direction.
pub fn Camera.ground_at(self, x: F64, y: F64) -> Pose {
  drop = (y - @horizon) / @focal
  depth = if drop > 0.05 { F64(eye_height) / drop } else { short_walk }
  aside = (x - @width / 2.0).atan2(@focal)
  @pose.moved(@pose.facing + aside, depth / aside.cos())
}

// The part of a polygon that's in front of the camera.
pub fn Camera.outline(self, corners: [Place]) -> List<Seen> {
  var seen = List<Seen>()
  for index, from in corners {
    to = corners[(index + 1) % corners.size]
    (from_depth, to_depth) = (@depth_of(from), @depth_of(to))
    if from_depth >= nearest { seen.push(@project(from)) }
    if (from_depth >= nearest) != (to_depth >= nearest) {
      share = (nearest - from_depth) / (to_depth - from_depth)
      seen.push(@project(from.toward(to, share)))
    }
  }

  seen
}

pub fn Place.toward(self, other: Place, share: F64) -> Place {
  Place {
    east: blend(@east, other.east, share),
    north: blend(@north, other.north, share),
    height: blend(@height, other.height, share),
  }
}
