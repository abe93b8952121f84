import ../rules/planting
import ../rules/sight { eye_height, farthest_depth, sheet_bottom, sheet_distance, sheet_half_width }

const lowest_sight = F64(eye_height + sheet_bottom * farthest_depth / sheet_distance)

// How far a prop is painted to either side, at a height where it could hide a scrap.
fn reach_of(prop: Prop) -> F64? {
  match prop.shape {
    :tree => foliage(prop.whim).map(clump => clump.x.abs() + clump.radius).max()
    :flower if petal_corners.all(((_, up)) => stem_height(prop.whim) + up < lowest_sight) => none
    :flower | :bush | :cypress => prop.shape.half_width
    :lamp | :tuft => none
  }
}

test "no foliage, flower or hedge is painted in front of a picture" (seed: u16, clue_count: u8) {
  grounds = planting.lay_out(seed, 1 + clue_count % 6)
  for prop in plant(grounds) {
    reach = reach_of(prop) else continue
    if prop.shape == :tree { expect reach <= F64(Kind.tree.spread) }
    for viewpoint in grounds.viewpoints {
      camera = Camera(Pose.at(viewpoint), 1000.0, 1000.0, 1.0)
      if not (0.0 < camera.depth_of(prop.place) <= F64(farthest_depth)) { continue }
      seen = camera.project(prop.place)
      edge = camera.focal * F64(sheet_half_width) / F64(sheet_distance)
      expect (seen.x - 500.0).abs() - reach * seen.scale > edge
    }
  }
}
