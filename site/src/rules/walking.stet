// How a person moves about the grounds.
import math { pi }
import ./grounds { Grounds, elbow_room }
import ./pose { Pose }

// These are the angles by which someone will veer to get round a thing, smallest first.
const veers = [0.0, 0.3, 0.6, 0.9, 1.2, 1.5, 1.8, 2.1, 2.4]

// A longer move is made in steps of this many centimeters, so it can't jump over anything.
const longest_step = 8.0

pub fn walk(grounds: Grounds, from: Pose, bearing: F64, distance: F64) -> Pose {
  claim if grounds.is_walkable(from.spot()) { grounds.is_walkable(result.spot()) }

  steps = (distance.abs() / longest_step).ceil()
  way = if distance < 0.0 { bearing + pi } else { bearing }
  var pose = from
  for _ in 0..steps.to_int_clamped() { pose = step(grounds, pose, way, distance.abs() / steps) }
  pose
}

fn step(grounds: Grounds, from: Pose, bearing: F64, distance: F64) -> Pose {
  claim identical(result, from) or grounds.is_walkable(result.spot())

  side = open_side(grounds, from, bearing)
  for veer in veers {
    to = from.moved(bearing + side * veer, distance * max(veer.cos(), 0.5))

    // An edge is a staircase of whole centimeters, on which tiny steps snag unless they look ahead.
    ahead = from.moved(bearing + side * veer, longest_step)
    if grounds.is_walkable(ahead.spot()) and grounds.is_walkable(to.spot()) { return to }
  }

  from
}

// Returns 1 to pass an obstacle on the right, and -1 on the left. Trying both sides at each step
// would leave someone dithering in front of a flower bed.
fn open_side(grounds: Grounds, from: Pose, bearing: F64) -> F64 {
  here = from.spot()
  touched =
    grounds.features.first_where(it => here.is_within(it.kind.radius + 2 * elbow_room, it.spot))
  way_out = match touched {
    some(feature) => Pose.on(feature.spot).bearing_to(from)
    none => from.bearing_to(Pose { east: 0.0, north: 0.0 })
  }

  if (way_out - bearing).sin() >= 0.0 { 1.0 } else { -1.0 }
}

// The walkable place that's nearest to `wish`, on the line back from it to `from`.
pub fn short_of(grounds: Grounds, from: Pose, wish: Pose) -> Pose {
  var distance = from.distance_to(wish)
  while distance > 0.0 {
    place = from.moved(from.bearing_to(wish), distance)
    if grounds.is_walkable(place.spot()) { return place }
    distance -= longest_step
  }

  from
}
