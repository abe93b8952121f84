// What to tell someone about where they are.
import math { tau }
import ./garden { Garden }
import ./hunt { Hunt, pull_distance }
import ./pose { Pose }

const pace_length = 70.0

// The footprints on a viewpoint show clearly within this distance.
pub const hot_distance = 480.0
const warm_distance = 950.0

// These go clockwise from straight ahead.
const directions: List<Text> = [
  "straight ahead",
  "ahead and to your right",
  "to your right",
  "behind you, to the right",
  "behind you",
  "behind you, to the left",
  "to your left",
  "ahead and to your left",
]

// `words` are those of the clue whose spot this is.
pub data Guidance { title: Text, words: Text = "", detail: Text }

pub fn guidance(garden: Garden, hunt: Hunt) -> Guidance {
  clue_count = garden.pictures.size - 1
  match (hunt.standing_at(garden), hunt.goal(garden)) {
    (some(picture), _) if picture == clue_count => Guidance {
      title: garden.message(),
      detail: "You’re standing exactly here.",
    }
    (some(picture), _) => Guidance {
      title: "Clue {picture + 1} of {clue_count}",
      words: garden.words(picture),
      detail: "Follow its arrow: {way_to(hunt.pose, Pose.at(garden.viewpoint(picture + 1)))}.",
    }
    (none, some(goal)) => warmth(hunt.pose, goal)
    (none, none) => Guidance {
      title: "You’ve found everything",
      detail: "Stay as long as you like.",
    }
  }
}

// The guide would say the same whatever was on the pictures that haven't been found, and so
// whatever their clues' words and the message were.
pub proof fn gives_nothing_away(garden: Garden, other: Garden, hunt: Hunt) {
  require identical(garden.grounds, other.grounds), hunt.found < garden.pictures.size
  require every picture in 0..hunt.found { garden.words(picture) == other.words(picture) }
  claim if guidance(garden, hunt) returns told {
    if guidance(other, hunt) returns told_otherwise { told == told_otherwise }
  }
}

fn warmth(pose: Pose, goal: Pose) -> Guidance {
  distance = pose.distance_to(goal)
  direction = direction_to(pose, goal)
  if distance < pull_distance {
    Guidance { title: "Stand still…", detail: "Let the scraps settle." }
  } else if distance < hot_distance {
    Guidance { title: "Very warm", detail: "The footprints are {direction}." }
  } else if distance < warm_distance {
    Guidance { title: "Warm", detail: "The spot is somewhere {direction}." }
  } else {
    Guidance { title: "Cool", detail: "The spot is a good way off, {direction}." }
  }
}

fn way_to(pose: Pose, goal: Pose) -> Text {
  paces = (pose.distance_to(goal) / pace_length).round().to_int_clamped()
  "{paces} paces {direction_to(pose, goal)}"
}

fn direction_to(pose: Pose, goal: Pose) -> Text {
  turns = pose.turn_to(pose.bearing_to(goal)) / tau
  directions[(turns * F64(directions.size)).round().to_int_clamped().floor_mod(directions.size)]
}
