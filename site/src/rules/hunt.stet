// One person's walk through a garden, finding its pictures in order.
import math { pi }
import ./garden { Garden }
import ./pose { Pose, blend, ramp }
import ./walking

// These are in centimeters a second, and radians a second.
const walking_speed = 320.0
const turning_speed = 1.8

// Someone who stops this close to the spot that they're looking for is drawn onto it.
pub const pull_distance = 110.0

// Someone who's being led to a viewpoint turns to its picture at this distance.
const turning_distance = 220.0

// A stroll is over this close to its goal.
const near_enough = 20.0

// A slow frame is played as several ticks, so a walk goes the same way on any screen.
const longest_tick = 0.02

// Each of these is from -1 to 1. A hand that's held still on the screen isn't resting.
pub data Steering { forward: F64 = 0.0, right: F64 = 0.0, turn: F64 = 0.0, is_held: Bool = false }

pub type Errand = stroll(Pose) | visit(Int)

pub type Hunt { pub readonly pose: Pose, pub readonly found: Size, pub readonly errand: Errand? }

pub fn Hunt.new(garden: Garden) -> Hunt {
  claim result.is_on_lawn(garden), result.found == 0

  Hunt { pose: Pose.on(garden.grounds.gate()), found: 0, errand: none }
}

// Someone who comes back stands on the spot of the last picture that they found, facing it.
pub fn Hunt.resumed(garden: Garden, found: Size) -> Hunt {
  require 1 <= found <= garden.pictures.size
  claim result.is_on_lawn(garden), result.found == found
  claim result.pose.spot() == garden.viewpoint(found - 1).spot

  Hunt { pose: Pose.at(garden.viewpoint(found - 1)), found, errand: none }
}

// The message is the last to be found.
pub fn Hunt.has_found_all(self, garden: Garden) -> Bool {
  claim result == (@goal(garden) is none)

  @found >= garden.pictures.size
}

// Where the next picture is seen from, or none once they've all been found.
pub fn Hunt.goal(self, garden: Garden) -> Pose? {
  garden.grounds.viewpoints.get(@found).map(viewpoint => Pose.at(viewpoint))
}

// The picture, of those that have been found, whose viewpoint this is.
pub fn Hunt.standing_at(self, garden: Garden) -> Int? {
  garden.grounds.viewpoints[..@found].find_where(viewpoint => viewpoint.spot == @pose.spot())
}

fn Hunt.is_on_lawn(self, garden: Garden) -> Bool { garden.grounds.is_walkable(@pose.spot()) }

pub fn Hunt.stroll_to(edit self, garden: Garden, wish: Pose) {
  claim identical(@pose, old @pose), @found == old @found

  @errand = :stroll(walking.short_of(garden.grounds, @pose, wish))
}

// Heads for the next picture's viewpoint, or back to an earlier one's.
pub fn Hunt.visit(edit self, garden: Garden, picture: Size) {
  claim identical(@pose, old @pose), @found == old @found

  if picture <= @found and picture < garden.pictures.size { @errand = :visit(picture) }
}

// Turns and walks at once, as a drag does.
pub fn Hunt.nudge(edit self, garden: Garden, turn: F64, distance: F64) {
  claim if old @is_on_lawn(garden) { @is_on_lawn(garden) }
  claim @found == old @found

  @errand = none
  @pose.facing += turn
  @pose = walking.walk(garden.grounds, @pose, @pose.facing, distance)
}

pub fn Hunt.advance(edit self, garden: Garden, steering: Steering, seconds: F64) {
  claim if old @is_on_lawn(garden) { @is_on_lawn(garden) }

  ticks = (seconds / longest_tick).ceil()
  for _ in 0..ticks.to_int_clamped() { @tick(garden, steering, seconds / ticks) }
}

fn Hunt.tick(edit self, garden: Garden, steering: Steering, seconds: F64) {
  claim if old @is_on_lawn(garden) { @is_on_lawn(garden) }

  // Pictures are found one at a time, in order, and only from their own viewpoints.
  claim @found == old @found
    or (@found == old @found + 1 and @pose.spot() == garden.viewpoint(old @found).spot)

  if steering != Steering {} {
    @errand = none
    @pose = steered(garden, @pose, steering, @pace(garden), seconds)
    return
  }

  match @errand {
    none => if @distance_left(garden) < pull_distance { @visit(garden, @found) }
    some(:stroll(goal)) => {
      @pose = strolled(garden, @pose, goal, seconds)
      if @pose.distance_to(goal) < near_enough { @errand = none }
    }
    some(:visit(picture)) => {
      viewpoint = garden.viewpoint(picture)
      @pose = led(garden, @pose, Pose.at(viewpoint), seconds)
      if @pose.spot() != viewpoint.spot or @pose != Pose.at(viewpoint) { return }
      if picture == @found { @found += 1 }
      @errand = none
    }
  }
}

pub fn Hunt.distance_left(self, garden: Garden) -> F64 {
  @goal(garden).map(goal => @pose.distance_to(goal)) else F64.infinity()
}

// People slow down near the spot, so that they don't stride straight past it.
fn Hunt.pace(self, garden: Garden) -> F64 {
  walking_speed * blend(0.4, 1.0, ramp(@distance_left(garden), pull_distance, 300.0))
}

fn steered(garden: Garden, from: Pose, steering: Steering, pace: F64, seconds: F64) -> Pose {
  turned = Pose { ..from, facing: from.facing + steering.turn * turning_speed * seconds }
  effort = min(1.0, steering.right.hypot(steering.forward))
  bearing = turned.facing + steering.right.atan2(steering.forward)
  walking.walk(garden.grounds, turned, bearing, effort * pace * seconds)
}

fn strolled(garden: Garden, from: Pose, goal: Pose, seconds: F64) -> Pose {
  speed = min(walking_speed, 4.0 * from.distance_to(goal))
  bearing = from.bearing_to(goal)
  walking.walk(garden.grounds, turned_toward(from, bearing, seconds), bearing, speed * seconds)
}

// The last stretch waits for the turn, so that the scraps are in view as they come together.
fn led(garden: Garden, from: Pose, goal: Pose, seconds: F64) -> Pose {
  distance = from.distance_to(goal)
  facing = if distance < turning_distance { goal.facing } else { from.bearing_to(goal) }
  turn_left = from.turn_to(facing).abs()
  is_there = distance < 0.5 and turn_left < 0.003
  if is_there and garden.grounds.is_walkable(goal.spot()) { return goal }

  speed = min(walking_speed, 14.0 + 2.2 * distance) * ramp(turn_left, pi / 2.0, 0.3)
  stride = min(distance, speed * seconds)
  walking.walk(garden.grounds, turned_toward(from, facing, seconds), from.bearing_to(goal), stride)
}

fn turned_toward(from: Pose, bearing: F64, seconds: F64) -> Pose {
  turn = from.turn_to(bearing)
  most = min(turning_speed, 0.05 + 3.0 * turn.abs()) * seconds
  Pose { ..from, facing: from.facing + turn.clamp(-most, most) }
}
