import test_tabs
import ../driving { be_led_to_message, enter, open_slowly, store_draft }
import ../pixels { Screen }
import ../rules/lettering { set_lines }
import ../rules/planting
import ../rules/secret { Secret }
import ../rules/sight { eye_height, farthest_depth, sheet_bottom, sheet_distance, sheet_half_width }

const lowest_sight = F64(eye_height + sheet_bottom * farthest_depth / sheet_distance)

// How far a prop is painted to either side, at a height where it could hide a scrap.
fn reach_of(prop: Prop) -> F64? {
  match prop.shape {
    :tree => foliage(prop.whim).map(clump => clump.x.abs() + clump.radius).max()
    :flower if petal_corners.all(((_, up)) => stem_height(prop.whim) + up < lowest_sight) => none
    :flower | :bush | :cypress => prop.shape.half_width
    :lamp | :tuft => none
  }
}

test "no foliage, flower or hedge is painted in front of a picture" (seed: u16, clue_count: u8) {
  grounds = planting.lay_out(seed, 1 + clue_count % 6)
  for prop in plant(grounds) {
    reach = reach_of(prop) else continue
    if prop.shape == :tree { expect reach <= F64(Kind.tree.spread) }
    for viewpoint in grounds.viewpoints {
      camera = Camera(Pose.at(viewpoint), 1000.0, 1000.0, 1.0)
      if not (0.0 < camera.depth_of(prop.place) <= F64(farthest_depth)) { continue }
      seen = camera.project(prop.place)
      edge = camera.focal * F64(sheet_half_width) / F64(sheet_distance)
      expect (seen.x - 500.0).abs() - reach * seen.scale > edge
    }
  }
}

// The seed of the garden in which a shape stands closest to one side of the picture, of those in
// which it's near enough to be in front of most scraps. `side` is -1 for the left, or 1.
fn most_crowded_by(shape: Shape, side: F64) -> u16 {
  var best_seed = 0, least_aside = F64.infinity()
  for seed in 0..150 {
    grounds = planting.lay_out(seed, 1)
    camera = Camera(Pose.at(grounds.viewpoints[0]), 1000.0, 1000.0, 1.0)
    for prop in plant(grounds) {
      if prop.shape != shape or not (250.0 < camera.depth_of(prop.place) < 400.0) { continue }
      aside = side * (camera.project(prop.place).x - 500.0)
      if 0.0 < aside < least_aside { (best_seed, least_aside) = (seed, aside) }
    }
  }

  expect least_aside < F64.infinity()
  u16(best_seed)
}

// A message's paper is far redder than any scenery, even in a lamp's glow.
fn is_paper(screen: Screen, across: Int, up: Int) -> Bool {
  color = screen.color_at(across, up)
  color.r > 150 and color.r > 2 * color.g
}

// This fills a sheet with paper, which is bare but for a dot near the middle.
fn bare_message() -> Text {
  row = "\u{200B}".repeat(10)
  "{row}\n{"\u{200B}".repeat(9)}·\n{row}\n{row}"
}

// The places on that paper which don't show. Scenery has to cross its edge, so most are there.
fn hidden_places(screen: Screen) -> List<(Int, Int)> {
  lines = set_lines(bare_message())
  expect lines.size == 4 and lines.all(line => line.width == lines[0].width and line.width > 800)
  (side, rise) = (lines[0].width / 2 - 4, lines[0].height() / 2 - 4)
  (bottom, top) = (lines[3].up - rise, lines[0].up + rise)
  var places = List<(Int, Int)>()
  for up in bottom..=top by 3 { places.extend([(-side, up), (side, up)]) }
  for across in -side..=side by 6 { places.extend([(across, bottom), (across, top)]) }
  for across in 50..side by 60 {
    for up in bottom..top by 60 { places.extend([(-across, up), (across, up)]) }
  }

  places.filter(((across, up)) => not is_paper(screen, across, up))
}

test "no prop is painted over a picture, however close it stands" with test_tabs {
  set_time_limit(360s)
  tab = open_slowly("/")

  // A prop that stands well off the canvas isn't painted at all, so the window is wide.
  tab.resize(2000, 560)
  for shape in Shape.all {
    for side in [-1.0, 1.0] {
      secret = Secret { seed: most_crowded_by(shape, side), clues: [], message: bare_message() }
      store_draft(tab, secret)
      test_tabs.wait(500ms)
      expect (shape, side, hidden_places(Screen(tab))) == (shape, side, [])
    }
  }
}

test "nothing is painted over a picture at the end of a walk, as the lanterns rise" with test_tabs {
  set_time_limit(180s)
  tab = enter(Secret { seed: 12, clues: [], message: bare_message() })
  be_led_to_message(tab)
  test_tabs.wait(8s)
  expect hidden_places(Screen(tab)) == []
}
