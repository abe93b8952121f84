// Lays out a garden by throwing dice. This only proposes places, and Grounds decides.
import random { Rng }
import ./grounds { Feature, Grounds, Kind }
import ./sight { Spot, Viewpoint, fine_per_centimeter, heading_length, headings }

// Viewpoints are at least this far from each other and from the gate, so that each takes a walk.
const shortest_walk = 650

const tries = 600

// The same seed and count always give the same grounds.
pub fn lay_out(seed: Int, viewpoint_count: Size) -> Grounds {
  claim result.viewpoints.size == viewpoint_count

  var dice = random.new(seed)
  var radius = 950 + 90 * viewpoint_count
  loop {
    var grounds = Grounds(radius)
    for _ in 0..viewpoint_count { choose_viewpoint(edit grounds, edit dice) }
    if grounds.viewpoints.size == viewpoint_count {
      plant(edit grounds, edit dice)
      return grounds
    }

    // The early viewpoints left no room for the rest, which is less likely on a larger lawn.
    radius += 15
  }
}

fn choose_viewpoint(edit grounds: Grounds, edit dice: Rng) {
  for _ in 0..tries {
    spot = any_spot(grounds.radius, edit dice)
    viewpoint = Viewpoint { spot, heading: headings[dice.below(headings.size)] }
    if is_pleasing(grounds, viewpoint) and grounds.add_viewpoint(viewpoint) { return }
  }
}

fn is_pleasing(grounds: Grounds, viewpoint: Viewpoint) -> Bool {
  spot = viewpoint.spot
  if spot.is_within(shortest_walk, grounds.gate()) { return false }
  if grounds.viewpoints.any(other => spot.is_within(shortest_walk, other.spot)) { return false }

  // The first picture is ahead of the gate, so a newcomer sees it gather as they walk up to it.
  is_ahead_of_gate = viewpoint.heading.north >= 60 and spot.east.abs() < 300 and spot.north < 0
  if grounds.viewpoints.is_empty() and not is_ahead_of_gate { return false }

  hedge = (grounds.radius - 20) * heading_length * fine_per_centimeter
  headings.all(direction => viewpoint.reach(direction) < hedge)
}

fn plant(edit grounds: Grounds, edit dice: Rng) {
  plant_one(edit grounds, :pond, edit dice)
  for _ in 0..grounds.radius / 200 {
    for kind in [Kind.tree, Kind.flower_bed, Kind.lamp] { plant_one(edit grounds, kind, edit dice) }
  }
}

fn plant_one(edit grounds: Grounds, kind: Kind, edit dice: Rng) {
  for _ in 0..tries {
    spot = any_spot(grounds.radius, edit dice)
    if grounds.add_feature(Feature { kind, spot }) { return }
  }
}

fn any_spot(radius: Int, edit dice: Rng) -> Spot {
  Spot { east: dice.between(-radius, radius), north: dice.between(-radius, radius) }
}
