// The plan of a garden: a round lawn inside a hedge, what grows on it, and where people stand.
import ./sight {
  Coordinate, Heading, Mark, Speck, Spot, Viewpoint, are_apart, farthest_depth, fine_per_centimeter,
  heading_length, headings, is_in_view,
}

// Nobody walks closer than this to the hedge or to a feature.
pub const elbow_room = 40

// Features are at least this far from each other and from the hedge, so none can wall anyone in.
const path_width = 180

// A viewpoint has this much open lawn all round it.
const standing_room = 150

// `radius` is the ground that a feature takes up, and `spread` includes a tree's branches. A
// feature that isn't tall stays below the lowest line of sight.
pub table Kind | radius: Int | spread: Int | is_tall: Bool {
  pond         | 220         | 220         | false
  flower_bed   | 100         | 100         | false
  tree         | 25          | 170         | true
  lamp         | 10          | 30          | true
}

pub data Feature { kind: Kind, spot: Spot }

// A smaller lawn would have no room for its gate.
pub type Radius = Coordinate where it >= standing_room

pub type Grounds {
  pub readonly radius: Radius,
  pub readonly viewpoints: List<Viewpoint>,
  pub readonly features: List<Feature>,
}
  // Nothing stands in the gate.
  claim every feature in @features { feature.leaves_room(gate_in(@radius), elbow_room) }
  // Every viewpoint is on walkable ground, with room to spare.
  claim every viewpoint in @viewpoints { is_inside(@radius, viewpoint.spot, standing_room) }
  claim every viewpoint in @viewpoints {
    every feature in @features { feature.leaves_room(viewpoint.spot, standing_room) }
  }
  // Nothing tall stands in a viewpoint's wedge, and no two wedges meet.
  claim every viewpoint in @viewpoints {
    every feature in @features { feature.spares_view(viewpoint) }
  }
  claim every later in 0..@viewpoints.size {
    every earlier in 0..later { are_apart(@viewpoints[earlier], @viewpoints[later]) }
  }

pub fn Grounds.new(radius: Radius) -> Grounds { Grounds { radius, viewpoints: [], features: [] } }

fn is_inside(radius: Int, spot: Spot, room: Int) -> Bool {
  radius > room and spot.is_within(radius - room, Spot { east: 0, north: 0 })
}

fn Feature.leaves_room(self, spot: Spot, room: Int) -> Bool {
  not spot.is_within(@kind.radius + room, @spot)
}

fn Feature.spares_view(self, viewpoint: Viewpoint) -> Bool {
  not @kind.is_tall or viewpoint.looks_past(@spot, @kind.spread)
}

// Where a walk begins, just inside the southern hedge.
pub fn Grounds.gate(self) -> Spot {
  claim @is_walkable(result) returns _, @is_walkable(result)

  gate_in(@radius)
}

fn gate_in(radius: Radius) -> Spot { Spot { east: 0, north: standing_room - radius } }

spec fn squared(length: Int) -> Int { length * length }

pub fn Grounds.is_walkable(self, spot: Spot) -> Bool {
  // Nobody stands in the hedge, the pond, a bed, a tree or a lamp.
  claim if result { squared(spot.east) + squared(spot.north) < squared(@radius) }
  claim every feature in @features {
    (east, north) = (spot.east - feature.spot.east, spot.north - feature.spot.north)
    if result {
      squared(east) + squared(north) > squared(feature.kind.radius)
    }
  }

  is_inside(@radius, spot, elbow_room)
    and @features.all(feature => feature.leaves_room(spot, elbow_room))
}

// Returns false, and adds nothing, if the viewpoint would break a rule.
pub fn Grounds.add_viewpoint(edit self, viewpoint: Viewpoint) -> ignorable Bool {
  is_allowed = is_inside(@radius, viewpoint.spot, standing_room)
    and @features.all(feature => feature.leaves_room(viewpoint.spot, standing_room))
    and @features.all(feature => feature.spares_view(viewpoint))
    and @viewpoints.all(other => are_apart(other, viewpoint))
  if is_allowed { @viewpoints.push(viewpoint) }
  is_allowed
}

// Returns false, and adds nothing, if the feature would be in the way.
pub fn Grounds.add_feature(edit self, feature: Feature) -> ignorable Bool {
  room = feature.kind.radius + path_width
  is_allowed = is_inside(@radius, feature.spot, room)
    and feature.leaves_room(@gate(), 2 * standing_room)
    and @features.all(other => other.leaves_room(feature.spot, room))
    and @viewpoints.all(viewpoint => feature.leaves_room(viewpoint.spot, standing_room))
    and @viewpoints.all(viewpoint => feature.spares_view(viewpoint))
  if is_allowed { @features.push(feature) }
  is_allowed
}

pub proof fn viewpoints_are_walkable(grounds: Grounds, index: Int) {
  require 0 <= index < grounds.viewpoints.size
  claim grounds.is_walkable(grounds.viewpoints[index].spot)
}

// This is the harm that `are_apart` is there to prevent. No point where one picture's scrap could
// hang is on any line of sight to the other picture.
pub proof fn never_blocks(
  first: Viewpoint,
  first_mark: Mark,
  first_depth: Int,
  second: Viewpoint,
  second_mark: Mark,
  second_depth: Int,
) {
  require are_apart(first, second), first_mark.is_on_sheet(), second_mark.is_on_sheet()
  require 0 <= first_depth <= farthest_depth, 0 <= second_depth <= farthest_depth
  claim first.point_at(first_mark, first_depth) != second.point_at(second_mark, second_depth)

  wall = headings.first_where(direction => sight.is_parted(first, second, direction)) else return
  sight.stays_in_wedge(first, first_mark, first_depth, wall)
  sight.stays_in_wedge(second, second_mark, second_depth, wall.opposite())
}

// Nothing at all is in view of two pictures.
pub proof fn views_never_meet(grounds: Grounds, earlier: Int, later: Int, speck: Speck) {
  require 0 <= earlier < later < grounds.viewpoints.size, speck.parts > 0
  claim not (is_in_view(grounds.viewpoints[earlier], speck)
    and is_in_view(grounds.viewpoints[later], speck))

  (first, second) = (grounds.viewpoints[earlier], grounds.viewpoints[later])
  if not is_in_view(first, speck) or not is_in_view(second, speck) { return }
  wall = headings.first_where(direction => sight.is_parted(first, second, direction)) else return
  sight.view_is_within_reach(first, speck, wall)
  sight.view_is_within_reach(second, speck, wall.opposite())
}

// No part of a tree or a lamp, out to its whole spread, is in view of a picture.
pub proof fn nothing_tall_is_in_view(
  grounds: Grounds,
  viewpoint: Viewpoint,
  feature: Feature,
  speck: Speck,
) {
  require grounds.viewpoints.has(viewpoint), grounds.features.has(feature)
  require feature.kind is :tree | :lamp, speck.parts > 0, is_in_view(viewpoint, speck)
  claim is_beyond(speck, feature.kind.spread, feature.spot)

  prove viewpoint.looks_past(feature.spot, feature.kind.spread)

  wall = headings.first_where(it => viewpoint.stops_short(feature.spot, feature.kind.spread, it))
    else return
  sight.view_is_within_reach(viewpoint, speck, wall)
  wall_keeps_out(viewpoint, feature.spot, feature.kind.spread, wall, speck)
}

spec fn is_beyond(speck: Speck, distance: Int, center: Spot) -> Bool {
  centimeter = fine_per_centimeter * speck.parts
  squared(center.east * centimeter - speck.east) + squared(center.north * centimeter - speck.north)
    > squared(distance * centimeter)
}

proof fn wall_keeps_out(
  viewpoint: Viewpoint,
  center: Spot,
  radius: Int,
  wall: Heading,
  speck: Speck,
) {
  require 0 <= radius <= 1_000_000, viewpoint.stops_short(center, radius, wall)
  require speck.parts > 0, sight.is_within_reach(viewpoint, speck, wall)
  claim is_beyond(speck, radius, center)

  centimeter = fine_per_centimeter * speck.parts
  (east, north) = (center.east * centimeter - speck.east, center.north * centimeter - speck.north)
  is_as_long_as_its_shadow(east, north, wall, radius * centimeter)
}

proof fn is_as_long_as_its_shadow(east: Int, north: Int, along: Heading, length: Int) {
  require 0 <= length * heading_length < east * along.east + north * along.north
  claim squared(east) + squared(north) > squared(length)

  (ahead, right) =
    (east * along.east + north * along.north, east * along.north - north * along.east)
  prove squared(ahead) + squared(right)
    == squared(heading_length) * (squared(east) + squared(north))
  squares_keep_order(length * heading_length, ahead)
}

proof fn squares_keep_order(small: Int, large: Int) {
  require 0 <= small < large
  claim squared(small) < squared(large)
}
