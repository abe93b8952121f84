import test_tabs { BoundingBox, BrowserTab, css, wait }
import ../driving { draw, open_slowly, shared_secret, store_draft }
import ../rules/secret { Clue, Secret }

with test_tabs

const blank_advice: List<Text> = ["Clue 4 is blank. Draw on it, give it words, or remove it."]

fn stroke_of(paper: Paper, places: [(u8, u8)]) -> Stroke {
  Stroke { paper, dots: places.map(((x, y)) => Dot { x, y }) }
}

test "a new clue is blank until it's drawn on, and the link holds what was drawn" {
  set_time_limit(180s)
  tab = open_slowly("/")
  tab.click("Add a clue")
  expect tab.texts(css(".alert")) == blank_advice
  tab.click("Fern")
  draw(tab, [(20, 30), (60, 30), (100, 30), (100, 300)])
  expect tab.attribute(css(".pad .ink"), "points") == "20,30 100,30 100,239"
  expect tab.is_visible("Clue 4, from its spot")
  expect shared_secret(tab).clues[3].drawing.strokes
    == [stroke_of(:fern, [(20, 30), (100, 30), (100, 239)])]
}

test "a second finger adds nothing, and an interrupted stroke is kept" {
  set_time_limit(180s)
  tab = open_slowly("/")
  tab.click("Clear the pad")
  tab.finger_down(css(".pad"), 20.0, 20.0)
  tab.finger_down(css(".pad"), 200.0, 200.0, finger: 2)
  tab.finger_move(css(".pad"), 150.0, 200.0, finger: 2)
  tab.finger_up(finger: 2)
  tab.finger_move(css(".pad"), 100.0, 20.0)
  tab.cancel_touch()
  draw(tab, [(50, 50)])
  expect shared_secret(tab).clues[0].drawing.strokes
    == [stroke_of(:rose, [(20, 20), (100, 20)]), stroke_of(:rose, [(50, 50)])]
}

test "a stroke is saved if the window loses the focus partway through it" {
  set_time_limit(180s)
  tab = open_slowly("/")
  tab.click("Clear the pad")
  tab.finger_down(css(".pad"), 20.0, 20.0)
  tab.finger_move(css(".pad"), 100.0, 20.0)
  tab.hide()
  tab.show()
  tab.reload()
  expect tab.count(css(".pad .ink")) == 1
}

type Ending = lifted | canceled | unfocused

test "however strokes end, each is in the link once, and the pad takes the next" {
  set_time_limit(180s)
  tab = open_slowly("/")
  tab.click("Clear the pad")
  for index, ending in [each(Ending.all), each(Ending.all)] {
    tab.finger_down(css(".pad"), 20.0, 20.0 + 50.0 * F64(index), finger: index + 1)
    tab.finger_move(css(".pad"), 100.0, 20.0, finger: index + 1)
    match ending {
      :lifted => tab.finger_up(finger: index + 1)
      :canceled => tab.cancel_touch()
      :unfocused => {
        tab.hide()
        tab.show()
      }
    }
  }

  expect tab.count(css(".pad .ink")) == 2
  expect shared_secret(tab).clues[0].drawing.strokes
    == [stroke_of(:rose, [(20, 20), (100, 20)]), stroke_of(:rose, [(20, 70), (100, 20)])]
}

test "a clue that runs out of ink says so, and can still be sent" {
  set_time_limit(180s)
  tab = open_slowly("/")
  nearly_full = Drawing { strokes: [stroke_of(:iris, List.filled(298, (u8(9), u8(9))))] }
  store_draft(tab, Secret { seed: 1, clues: [Clue { drawing: nearly_full }], message: "?" })
  draw(tab, [(20, 20), (100, 20), (100, 100)])
  expect tab.is_visible("This clue is out of ink. Undo a line to get some back.")
  expect shared_secret(tab).clues[0].drawing.strokes[1] == stroke_of(:rose, [(20, 20), (100, 20)])
}

fn open_with_blank_clue(width: Int, height: Int) -> BrowserTab {
  tab = open_slowly("/")
  tab.resize(width, height)
  tab.click("Add a clue")
  tab
}

fn scroll(tab: BrowserTab, pixels: F64) {
  tab.scroll_by(css(".panel > footer"), 0.0, pixels)
  wait(500ms)
}

fn pad_box(tab: BrowserTab) -> BoundingBox { tab.bounding_box(css(".pad")) }

test "at the bottom of the page, two taps on one point of the screen make dots in one place" {
  set_time_limit(180s)
  (width, height) = each((320, 568), (390, 700), (1280, 800))
  tab = open_with_blank_clue(width, height)
  scroll(tab, 5000.0)
  before = pad_box(tab)
  tab.point_at(css(".pad"), 120.0, 120.0)
  for _ in 0..2 {
    tab.pointer_down()
    tab.pointer_up()
    expect pad_box(tab) == before
  }

  first = tab.attribute(css(".pad .ink:nth-last-child(2)"), "points")
  expect tab.attribute(css(".pad .ink:last-child"), "points") == first
  tab.click("Clear the pad")
  expect pad_box(tab) == before and tab.texts(css(".alert")) == blank_advice
  expect not tab.is_visible("Get the link") and not tab.is_visible("Try the walk")
  tab.click("Undo")
  expect pad_box(tab) == before and tab.is_visible("Get the link")
}

// Draws across the middle of as much of the pad as shows. A step that named the pad would first
// scroll to it.
fn draw_in_sight(tab: BrowserTab) {
  (pad, footer) = (pad_box(tab), tab.bounding_box(css(".panel > footer")))
  middle = (max(pad.y, 0.0) + min(pad.y + pad.height, footer.y)) / 2.0
  y = middle - tab.bounding_box(css("main")).y
  tab.finger_down(css("main"), pad.x + 20.0, y)
  tab.finger_move(css("main"), pad.x + 100.0, y)
  expect pad_box(tab) == pad
  tab.finger_up()
}

test "in any window, however far it's scrolled, nothing that's done to a drawing moves the pad" {
  set_time_limit(360s)
  (width, height) =
    each((320, 568), (390, 700), (568, 320), (768, 1024), (820, 400), (1280, 800), (1280, 850))
  tab = open_with_blank_clue(width, height)
  for from_bottom in [0.0, 10.0, 100.0] {
    scroll(tab, 5000.0)
    scroll(tab, -from_bottom)
    before = pad_box(tab)
    for (step, is_blank) in [
      ("draw", false),
      ("ctrl+z", true),
      ("ctrl+shift+z", false),
      ("Clear the pad", true),
      ("Undo", false),
      ("Redo", true),
    ] {
      // A click would scroll to its button first.
      match step {
        "draw" => draw_in_sight(tab)
        "ctrl+z" | "ctrl+shift+z" => tab.press(step)
        else => tab.fire_event(step, "click")
      }

      expect (from_bottom, step, pad_box(tab)) == (from_bottom, step, before)
      expect (tab.texts(css(".alert")) == blank_advice) == is_blank
    }
  }
}

test "in any window, the warning is whole, and the end of the page can be scrolled clear of it" {
  set_time_limit(180s)
  tab = open_with_blank_clue(320, 568)
  for (width, height) in [(320, 568), (568, 320), (820, 400), (1280, 800)] {
    tab.resize(width, height)
    scroll(tab, 5000.0)
    (alert, last) = (tab.bounding_box(css(".alert")), tab.bounding_box(css(".forgetting")))
    expect last.y + last.height <= alert.y and alert.y + alert.height <= F64(height)
  }
}
