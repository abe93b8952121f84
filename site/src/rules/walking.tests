import ./grounds { Feature, Kind }
import ./sight { Spot }

test "someone who walks straight at a thing gets round it, whatever their stride" {
  (kind, stride) = (Kind.all[each(0..4)], each(1.3, 5.3, 6.4))
  var lawn = Grounds(1200)
  expect lawn.add_feature(Feature { kind, spot: Spot { east: 0, north: 0 } })
  for angle in 0..63 {
    var pose = Pose { east: 0.0, north: 0.0 }.moved(F64(angle) / 10.0, 400.0)
    goal = Pose { east: -pose.east, north: -pose.north }
    for _ in 0..(1800.0 / stride).to_int_clamped() {
      pose = walk(lawn, pose, pose.bearing_to(goal), stride)
    }

    expect pose.distance_to(goal) < 10.0
  }
}

test "one long move, forward or backward, doesn't jump the hedge" {
  middle = Pose { east: 0.0, north: 0.0 }
  expect 1140.0
    < walk(Grounds(1200), middle, 0.0, each(2000.0, -2000.0)).distance_to(middle)
    < 1161.0
}
