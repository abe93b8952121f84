// Decides how the garden looks at one moment of a walk.
import ../rules/garden { Garden }
import ../rules/grounds { Grounds }
import ../rules/hunt { Hunt }
import ../rules/pose { Pose, blend, ramp }
import ./confetti { Look }

// The breeze dies away over this distance from a viewpoint.
const calm_distance = 260.0

// A picture whose turn hasn't come blows about this much, so it can't be read by luck. So do a
// clue's words, until it's found.
const gust = 2.6

const seconds_to_light = 0.9
const seconds_to_fill_sky = 15.0

// The picture that's being admired, and how far it has lit up, from 0 to 1.
pub data Spotlight { picture: Int = 0, progress: F64 = 0.0 }

// All that changes from one frame to the next. `seconds` is the clock for whatever sways or
// twinkles, and `celebration` is the seconds since the message was found. `settling` falls from
// 1 to 0 after each find, as that clue's words come to rest.
pub data Shot {
  pose: Pose,
  found: Int = 0,
  spotlight: Spotlight = Spotlight {},
  night: F64 = 0.0,
  seconds: F64 = 0.0,
  celebration: F64 = 0.0,
  settling: F64 = 0.0,
}

// `is_still` is for someone who has asked their device for less motion.
pub fn Shot.follow(edit self, garden: Garden, hunt: Hunt, elapsed: F64, is_still: Bool) {
  @pose = hunt.pose
  if hunt.found > @found { @settling = 1.0 }
  @settling = max(0.0, @settling - elapsed / seconds_to_light)
  @found = hunt.found
  @spotlight.follow(garden, hunt, elapsed)

  // Night falls as the pictures are found.
  @night = blend(@night, F64(@found) / F64(garden.pictures.size), elapsed / 2.0)
  if not is_still { @seconds += elapsed }
  if hunt.has_found_all(garden) {
    @celebration = if is_still { seconds_to_fill_sky } else { @celebration + elapsed }
  }
}

pub fn Spotlight.strength(self) -> F64 { ramp(@progress, 0.0, 1.0) }

fn Spotlight.follow(edit self, garden: Garden, hunt: Hunt, seconds: F64) {
  var change = -seconds
  if hunt.standing_at(garden) is some(picture) {
    @picture = picture
    if hunt.pose.turn_to(Pose.at(garden.viewpoint(picture)).facing).abs() < 0.4 { change = seconds }
  }

  @progress = (@progress + change / seconds_to_light).clamp(0.0, 1.0)
}

// Where this leg of the walk begins and ends, or none if the walk is over.
pub fn Shot.way(self, grounds: Grounds) -> (Pose, Pose)? {
  to = try grounds.viewpoints.get(@found)
  from = if @found == 0 { grounds.gate() } else { grounds.viewpoints[@found - 1].spot }
  (Pose.on(from), Pose.at(to))
}

pub fn Shot.look(self, picture: Int, viewpoint: Pose) -> Look {
  nearness = ramp(@pose.distance_to(viewpoint), calm_distance, 0.0)
  stir = blend(1.0, if picture > @found { gust } else { 0.0 }, nearness)
  word_stir = blend(1.0, gust * @word_unrest(picture), nearness)
  if picture == @spotlight.picture {
    Look { stir, word_stir, glow: @spotlight.strength(), opacity: 1.0 }
  } else {
    Look { stir, word_stir, glow: 0.0, opacity: 1.0 - 0.8 * @spotlight.strength() }
  }
}

fn Shot.word_unrest(self, picture: Int) -> F64 {
  if picture >= @found { return 1.0 }
  if picture == @found - 1 { ramp(@settling, 0.0, 1.0) } else { 0.0 }
}
