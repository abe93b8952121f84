import ../samples
import ./hunt { garden_of, near }

test "directions are given from the way that someone is facing" {
  facing_east = Pose { east: 0.0, north: 0.0, facing: tau * each(0.25, -1.75) }
  expect way_to(facing_east, Pose { east: 700.0, north: 0.0 }) == "10 paces straight ahead"
  expect way_to(facing_east, Pose { east: 0.0, north: 1400.0 }) == "20 paces to your left"
  expect way_to(facing_east, Pose { east: -630.0, north: -840.0 })
    == "15 paces behind you, to the right"
}

test "it gets warmer as the spot gets nearer" {
  grown = garden_of(1, 2)
  titles = [1000.0, 600.0, 300.0, 100.0].map(away => guidance(grown, near(grown, 0, away)).title)
  expect titles == ["Cool", "Warm", "Very warm", "Stand still…"]
}

test "the message is only told once it has been found" {
  grown = garden_of(1, 2)
  expect guidance(grown, near(grown, 2, 0.0, found: 2)).title == "Stand still…"
  expect guidance(grown, near(grown, 2, 0.0, found: 3)).title == "?"
  expect guidance(grown, near(grown, 1, 0.0, found: 3)).title == "Clue 2 of 2"
}

test "a clue's words are told only on its own spot, once it has been found" {
  grown = garden.grow(samples.story())
  for found in 0..=4 {
    for picture, words in ["Where we met", "", "You can guess", ""] {
      expect guidance(grown, near(grown, picture, 0.0, found: found)).words
        == if picture < found { words } else { "" }
      expect guidance(grown, near(grown, picture, 50.0, found: found)).words == ""
    }
  }
}
