import ../rules/hunt { garden_of, near }

test "a picture is still at its own viewpoint, unless its turn hasn't come" {
  here = Pose { east: 0.0, north: 0.0 }
  shot = Shot { pose: here, found: 1 }
  expect [0, 1, 2].map(picture => shot.look(picture, here).stir) == [0.0, 0.0, 2.6]
  expect shot.look(1, here.moved(0.0, 300.0)).stir == 1.0
}

test "a found picture lights up, and only the last one sends up lanterns" {
  grown = garden_of(1, 1)
  picture = each(0, 1)
  visitor = near(grown, picture, 0.0, found: picture + 1)
  var shot = Shot { pose: visitor.pose }
  shot.follow(grown, visitor, 1.0, false)
  expect shot.look(picture, visitor.pose).glow == 1.0
  expect (shot.celebration > 0.0) == (picture == 1)
}

test "for someone who wants less motion, the breeze's clock is stopped" {
  grown = garden_of(1, 0)
  var shot = Shot { pose: Hunt(grown).pose }
  shot.follow(grown, Hunt(grown), 0.5, true)
  expect shot.seconds == 0.0
}

test "fireflies lead from the gate to the clue, and from there to the message" {
  lawn = garden_of(1, 1).grounds
  ways = [0, 1, 2].map(found => Shot { pose: Pose.on(lawn.gate()), found }.way(lawn))
  (clue, message) = (lawn.viewpoints[0], lawn.viewpoints[1])
  expect ways[0] == (Pose.on(lawn.gate()), Pose.at(clue))
  expect ways[1] == (Pose.on(clue.spot), Pose.at(message)) and ways[2] is none
}
