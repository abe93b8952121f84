import test_tabs { BrowserTab, css, wait }
import ../driving { be_led_to, enter, heading, open_slowly, place_on_map, store_finds }
import ../pixels { Screen }
import ../rules/lettering { Line }
import ../rules/link
import ../rules/pose { ramp }
import ../rules/secret { Clue, Secret }
import ../rules/sheet { Sheet }
import ../rules/sight { Mark }
import ../rules/stamps { Stamp }

with test_tabs

fn step_forward(tab: BrowserTab, centimeters: F64) {
  tab.scroll_by(css("canvas"), 0.0, -2.5 * centimeters)
}

// A wide turn takes several drags.
fn turn(tab: BrowserTab, angle: F64) {
  pull = -angle * Screen(tab, zoom: 0.0).camera.focal
  drags = (pull.abs() / 600.0).ceil()
  for _ in 0..drags.to_int_clamped() {
    tab.finger_down(css("canvas"), 640.0, 400.0)
    tab.finger_move(css("canvas"), 640.0 + pull / drags, 400.0)
    tab.cancel_touch()
  }
}

// Walks straight to a pose, and leaves a finger down, so that nothing is found there yet.
fn march(tab: BrowserTab, from: Pose, to: Pose) {
  on_way = Pose { ..from, facing: from.bearing_to(to) }
  turn(tab, from.turn_to(on_way.facing))
  step_forward(tab, from.distance_to(to))
  turn(tab, on_way.turn_to(to.facing))
  tab.finger_down(css("canvas"), 640.0, 400.0)
  wait(500ms)
  place = place_on_map(tab) else ""
  expect place.starts_with("translate({to.spot().east} {-to.spot().north})")
}

// How many of a hundred places on the message "███" have ink. Shuffled, about half do by chance.
fn solid_percent(tab: BrowserTab) -> Int {
  screen = Screen(tab, zoom: 0.0)
  List
    .filled_by(100, i => screen.has_ink_at(20 * (i % 10) - 90, 245 + 10 * (i / 10)))
    .count(it => it)
}

test "from its own spot, the message is blown apart before its turn, and whole after" {
  set_time_limit(180s)
  secret = Secret { seed: 23, clues: [Stamp.house.clue()], message: "███" }
  grown = garden.grow(secret)
  (clue, message) = (Pose.at(grown.viewpoint(0)), Pose.at(grown.viewpoint(1)))
  tab = enter(secret)
  tab.set_reduced_motion(each(false, true))
  march(tab, Pose.on(grown.grounds.gate()), message)
  tab.cancel_touch()
  for _ in 0..4 {
    wait(1s)
    expect solid_percent(tab) < 75 and not tab.screen().contains("███")
  }

  be_led_to(tab, "Clue 1 of 1")
  step_forward(tab, 10.0)
  wait(1500ms)
  march(tab, clue.moved(clue.facing, 10.0), message)
  expect solid_percent(tab) > 90
}

// How many of a hundred places on a line of blocks have ink.
fn solid_percent_of(screen: Screen, line: Line) -> Int {
  List
    .filled_by(
      100,
      i => screen.has_ink_at(line.size * (i % 10 - 5) / 5, line.up + line.size * (i / 10 - 5) / 20),
    )
    .count(it => it)
}

test "from its own spot, a clue's words are blown apart until it's found, but its arrow isn't" {
  set_time_limit(180s)
  (drawing, is_still) = each((Stamp.house.drawing(), false), (Clue {}.drawing, true))
  secret = Secret { seed: 23, clues: [Clue { drawing, words: "█████" }], message: "?" }
  grown = garden.grow(secret)
  sheet = grown.pictures[0].sheet
  tab = enter(secret)
  tab.set_reduced_motion(is_still)
  march(tab, Pose.on(grown.grounds.gate()), Pose.at(grown.viewpoint(0)))
  screen = Screen(tab, zoom: 0.0)
  for _ in 0..4 {
    wait(1s)
    expect solid_percent_of(screen, sheet.lines[0]) < 75
    expect sheet.traces.last()?.marks.any(mark => screen.has_ink_at(mark.across, mark.up)) == true
  }

  tab.cancel_touch()
  wait(3s)
  expect heading(tab) == "Clue 1 of 1" and solid_percent_of(Screen(tab), sheet.lines[0]) > 90
}

// Counts the bright green and blue paper that shows around a picture. No scenery is that bright.
fn bright_strangers(screen: Screen, sheet: Sheet) -> Int {
  var count = 0
  for across in -400..400 by 20 {
    for up in 100..400 by 20 {
      if sheet.paper_near(Mark { across, up }, 70) is not none { continue }
      color = screen.color_at(across, up)
      if color.g > 130 and color.g > color.r + 10 { count += 1 }
    }
  }

  count
}

// In this garden, the message hangs behind the first clue.
test "scraps behind a picture dim when it's found" {
  set_time_limit(180s)
  secret = Secret {
    seed: 59,
    clues: List.filled(3, Stamp.heart.clue()),
    message: "Will you marry me?",
  }

  grown = garden.grow(secret)
  tab = enter(secret)
  march(tab, Pose.on(grown.grounds.gate()), Pose.at(grown.viewpoint(0)))
  expect bright_strangers(Screen(tab, zoom: 0.0), grown.pictures[0].sheet) > 10
  tab.cancel_touch()
  wait(3s)
  expect heading(tab) == "Clue 1 of 3"
    and bright_strangers(Screen(tab), grown.pictures[0].sheet) == 0
}

test "for someone who carries on, a found clue's words are whole from the first frame" {
  set_time_limit(180s)
  secret = Secret { seed: 23, clues: [Clue { words: "█████" }], message: "?" }
  tab = open_slowly("/")
  store_finds(tab, secret, 1)
  tab.visit("/#{link.encode(secret)}")
  tab.click("Carry on")
  wait(500ms)
  screen = Screen(tab, zoom: ramp(0.5 / 0.9, 0.0, 1.0))
  expect solid_percent_of(screen, garden.grow(secret).pictures[0].sheet.lines[0]) > 90
}
