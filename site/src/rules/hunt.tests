import ./secret { Clue, Dot, Drawing, Secret, Stroke }

pub fn garden_of(seed: u16, clue_count: Size) -> Garden {
  dot = Drawing { strokes: [Stroke { paper: :rose, dots: [Dot { x: 1, y: 1 }] }] }
  garden.grow(Secret { seed, clues: List.filled(clue_count, Clue { drawing: dot }), message: "?" })
}

pub fn near(grown: Garden, picture: Int, distance: F64, found: Size = 0) -> Hunt {
  Hunt { pose: Pose.at(grown.viewpoint(picture)).moved(1.0, distance), found, errand: none }
}

test "every viewpoint can be reached on foot, in order" (seed: u16, count: u8) {
  grown = garden_of(seed, count % 6)
  var hunt = Hunt(grown)
  for picture in 0..grown.pictures.size {
    hunt.visit(grown, picture)
    hunt.advance(grown, Steering {}, 25.0)
    expect hunt.found == picture + 1 and hunt.standing_at(grown) == picture
    expect hunt.pose == Pose.at(grown.viewpoint(picture))
  }

  expect hunt.goal(grown) is none
}

test "a stroll ends wherever it's aimed, and the way back is open" (
  seed: u16,
  east: i8,
  north: i8,
) {
  grown = garden_of(seed, 2)
  var hunt = Hunt(grown)
  anywhere = Pose { east: F64(east) * 15.0, north: F64(north) * 15.0 }
  for wish in [Pose.on(grown.grounds.features[0].spot), anywhere] {
    hunt.stroll_to(grown, wish)
    hunt.advance(grown, Steering {}, 25.0)
    expect hunt.errand is none and hunt.is_on_lawn(grown)
  }

  hunt.visit(grown, 0)
  hunt.advance(grown, Steering {}, 25.0)
  expect hunt.standing_at(grown) == 0
}

test "only someone who rests near the spot is drawn onto it" {
  grown = garden_of(1, 2)
  (distance, is_held, found) = each((105.0, false, 1), (115.0, false, 0), (105.0, true, 0))
  var hunt = near(grown, 0, distance)
  hunt.advance(grown, Steering { is_held }, 5.0)
  expect hunt.found == found
}

test "the message can't be found before the clues" {
  grown = garden_of(1, 2)
  var hunt = near(grown, 2, 0.0)
  hunt.visit(grown, 2)
  hunt.advance(grown, Steering {}, 5.0)
  expect hunt.found == 0 and hunt.standing_at(grown) is none
}

test "steering takes over from an errand" {
  grown = garden_of(1, 2)
  var hunt = Hunt(grown)
  hunt.visit(grown, 0)
  hunt.advance(grown, Steering { right: 1.0 }, 0.5)
  expect hunt.errand is none and hunt.pose.spot().east == 160
}
