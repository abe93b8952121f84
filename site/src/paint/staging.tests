import ../rules/hunt { garden_of, near }

test "a picture is still at its own viewpoint, unless its turn hasn't come" {
  here = Pose { east: 0.0, north: 0.0 }
  shot = Shot { pose: here, found: 1 }
  expect [0, 1, 2].map(picture => shot.look(picture, here).stir) == [0.0, 0.0, 2.6]
  expect shot.look(1, here.moved(0.0, 300.0)).stir == 1.0
}

test "a found picture lights up, and only the last one sends up lanterns" {
  grown = garden_of(1, 1)
  picture = each(0, 1)
  visitor = near(grown, picture, 0.0, found: picture + 1)
  var shot = Shot { pose: visitor.pose }
  shot.follow(grown, visitor, 1.0, false)
  expect shot.look(picture, visitor.pose).glow == 1.0
  expect (shot.celebration > 0.0) == (picture == 1)
}

test "for someone who wants less motion, the breeze's clock is stopped" {
  grown = garden_of(1, 0)
  var shot = Shot { pose: Hunt(grown).pose }
  shot.follow(grown, Hunt(grown), 0.5, true)
  expect shot.seconds == 0.0
}

test "fireflies lead from the gate to the clue, and from there to the message" {
  lawn = garden_of(1, 1).grounds
  ways = [0, 1, 2].map(found => Shot { pose: Pose.on(lawn.gate()), found }.way(lawn))
  (clue, message) = (lawn.viewpoints[0], lawn.viewpoints[1])
  expect ways[0] == (Pose.on(lawn.gate()), Pose.at(clue))
  expect ways[1] == (Pose.on(clue.spot), Pose.at(message)) and ways[2] is none
}

test "while a picture is admired the others dim, and they come back when the visitor leaves" {
  grown = garden_of(1, 2)
  admired = each(0..3)
  visitor = near(grown, admired, 0.0, found: 3)
  var shot = Shot { pose: visitor.pose }
  shot.follow(grown, visitor, 1.0, false)
  for picture in 0..3 {
    look = shot.look(picture, Pose.at(grown.viewpoint(picture)))
    expect (look.glow, look.opacity.round_to(2))
      == if picture == admired { (1.0, 1.0) } else { (0.0, 0.2) }
  }

  shot.follow(grown, near(grown, admired, 50.0, found: 3), 1.0, false)
  for picture in 0..3 { expect shot.look(picture, visitor.pose).opacity == 1.0 }
}

test "before its turn, a picture is never calm or lit, however near someone comes" (distance: u8) {
  grown = garden_of(1, 2)
  (found, picture) = each((0, 1), (0, 2), (1, 2))
  var shot = Shot { pose: Hunt(grown).pose }
  shot.follow(grown, near(grown, picture, F64(distance), found: found), 1.0, false)
  look = shot.look(picture, Pose.at(grown.viewpoint(picture)))
  expect look.stir >= 1.0 and look.glow == 0.0
}

test "until a clue is found, its words are never calm, however near someone comes" (distance: u8) {
  grown = garden_of(1, 2)
  (found, picture) = each((0, 0), (0, 1), (1, 1))
  var shot = Shot { pose: Hunt(grown).pose }
  shot.follow(grown, near(grown, picture, F64(distance), found: found), 1.0, false)
  expect shot.look(picture, Pose.at(grown.viewpoint(picture))).word_stir >= 1.0
}

test "a clue's words settle as it lights up, and after that they move with its drawing" {
  grown = garden_of(1, 2)
  (first, visitor) = (Pose.at(grown.viewpoint(0)), near(grown, 0, 0.0, found: 1))
  var shot = Shot { pose: first }
  for stir in [1.3, 0.0, 0.0] {
    shot.follow(grown, visitor, 0.45, false)
    expect shot.look(0, first).word_stir.round_to(2) == stir
  }

  shot.follow(grown, near(grown, 0, 90.0, found: 2), 0.1, false)
  expect shot.look(0, first).word_stir == shot.look(0, first).stir
}
