// Where someone is standing, and which way they face. People move smoothly, so this is in floats.
import math { pi, tau }
import ./sight { Coordinate, Spot, Viewpoint }

// `facing` is in radians, clockwise from north.
pub data Pose { east: F64, north: F64, facing: F64 = 0.0 }

pub fn Pose.at(viewpoint: Viewpoint) -> Pose {
  facing = F64(viewpoint.heading.east).atan2(F64(viewpoint.heading.north))
  Pose { ..Pose.on(viewpoint.spot), facing }
}

pub fn Pose.on(spot: Spot) -> Pose {
  claim result.spot() returns _, result.spot() == spot

  proof rounds_back(spot.east)
  proof rounds_back(spot.north)
  Pose { east: F64(spot.east), north: F64(spot.north) }
}

proof fn rounds_back(coordinate: Coordinate) {
  claim F64(coordinate).round().to_int_clamped() == coordinate
}

pub fn Pose.spot(self) -> Spot {
  Spot { east: @east.round().to_int_clamped(), north: @north.round().to_int_clamped() }
}

pub fn Pose.distance_to(self, other: Pose) -> F64 {
  (other.east - @east).hypot(other.north - @north)
}

pub fn Pose.bearing_to(self, other: Pose) -> F64 {
  (other.east - @east).atan2(other.north - @north)
}

// The shortest turn that faces `bearing`. It's positive to the right.
pub fn Pose.turn_to(self, bearing: F64) -> F64 { (bearing - @facing + pi).floor_mod(tau) - pi }

pub fn Pose.moved(self, bearing: F64, distance: F64) -> Pose {
  Pose { ..self, east: @east + distance * bearing.sin(), north: @north + distance * bearing.cos() }
}

pub fn blend(from: F64, to: F64, share: F64) -> F64 { from + (to - from) * share }

// Rises smoothly from 0 to 1 as `value` goes from `from` to `to`, whichever is larger.
pub fn ramp(value: F64, from: F64, to: F64) -> F64 {
  share = ((value - from) / (to - from)).clamp(0.0, 1.0)
  share * share * (3.0 - 2.0 * share)
}
