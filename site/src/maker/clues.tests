import test_tabs { BrowserTab, css, wait }
import ../rules/link
import ../rules/secret { Clue, Dot, Secret }
import ../samples { open_slowly, shared_secret }

with test_tabs

fn draw(tab: BrowserTab, places: [(Int, Int)]) {
  for index, (x, y) in places {
    tab.point_at(css(".pad"), F64(x), F64(y))
    if index == 0 { tab.pointer_down() }
  }

  tab.pointer_up()
}

fn stroke_of(paper: Paper, places: [(u8, u8)]) -> Stroke {
  Stroke { paper, dots: places.map(((x, y)) => Dot { x, y }) }
}

test "a new clue has to be drawn on, and the link holds what was drawn" {
  set_time_limit(180s)
  tab = open_slowly("/")
  tab.click("Add a clue")
  expect tab.texts(css(".alert")) == ["Clue 4 is blank. Draw on it, or remove it."]
  tab.click("Fern")
  draw(tab, [(20, 30), (60, 30), (100, 30), (100, 300)])
  expect tab.attribute(css(".pad .ink"), "points") == "20,30 100,30 100,239"
  expect tab.is_visible("Clue 4, from its spot")
  expect shared_secret(tab).clues[3].drawing.strokes
    == [stroke_of(:fern, [(20, 30), (100, 30), (100, 239)])]
}

test "a second finger adds nothing, and an interrupted stroke is kept" {
  set_time_limit(180s)
  tab = open_slowly("/")
  tab.click("Clear the pad")
  tab.finger_down(css(".pad"), 20.0, 20.0)
  tab.finger_down(css(".pad"), 200.0, 200.0, finger: 2)
  tab.finger_move(css(".pad"), 150.0, 200.0, finger: 2)
  tab.finger_up(finger: 2)
  tab.finger_move(css(".pad"), 100.0, 20.0)
  tab.cancel_touch()
  draw(tab, [(50, 50)])
  expect shared_secret(tab).clues[0].drawing.strokes
    == [stroke_of(:rose, [(20, 20), (100, 20)]), stroke_of(:rose, [(50, 50)])]
}

test "a stroke is saved if the window loses the focus partway through it" {
  set_time_limit(180s)
  tab = open_slowly("/")
  tab.click("Clear the pad")
  tab.finger_down(css(".pad"), 20.0, 20.0)
  tab.finger_move(css(".pad"), 100.0, 20.0)
  tab.hide()
  tab.show()
  tab.reload()
  expect tab.count(css(".pad .ink")) == 1
}

type Ending = lifted | canceled | unfocused

test "however strokes end, each is in the link once, and the pad takes the next" {
  set_time_limit(180s)
  tab = open_slowly("/")
  tab.click("Clear the pad")
  for index, ending in [each(Ending.all), each(Ending.all)] {
    tab.finger_down(css(".pad"), 20.0, 20.0 + 50.0 * F64(index), finger: index + 1)
    tab.finger_move(css(".pad"), 100.0, 20.0, finger: index + 1)
    match ending {
      :lifted => tab.finger_up(finger: index + 1)
      :canceled => tab.cancel_touch()
      :unfocused => {
        tab.hide()
        tab.show()
      }
    }
  }

  expect tab.count(css(".pad .ink")) == 2
  expect shared_secret(tab).clues[0].drawing.strokes
    == [stroke_of(:rose, [(20, 20), (100, 20)]), stroke_of(:rose, [(20, 70), (100, 20)])]
}

test "stamping and removing can be undone and redone, and what's undone is saved" {
  set_time_limit(180s)
  tab = open_slowly("/")
  for button in ["Clue 2", "Heart", "Heart", "Remove this clue"] { tab.click(button) }
  expect shared_secret(tab).clues == [Stamp.cup.clue(), Stamp.ring.clue()]
  for _ in 0..2 { tab.click("Undo") }
  expect tab.is_disabled("Undo")
  tab.click("Redo")
  tab.reload()
  expect shared_secret(tab).clues == [Stamp.cup, Stamp.heart, Stamp.ring].map(it => it.clue())
}

test "there can be from no clues to five" {
  set_time_limit(180s)
  tab = open_slowly("/")
  for _ in 0..2 { tab.click("Add a clue") }
  expect tab.is_disabled("Add a clue")
  for _ in 0..5 { tab.click("Remove this clue") }
  expect tab.texts(css(".stop")) == ["★"] and shared_secret(tab).clues.is_empty()
}

test "a clue that runs out of ink says so, and can still be sent" {
  set_time_limit(180s)
  tab = open_slowly("/")
  nearly_full = Drawing { strokes: [stroke_of(:iris, List.filled(298, (u8(9), u8(9))))] }
  tab.store(
    :local,
    "draft",
    "\"{link.encode(Secret { seed: 1, clues: [Clue { drawing: nearly_full }], message: "?" })}\"",
  )
  draw(tab, [(20, 20), (100, 20), (100, 100)])
  expect tab.is_visible("This clue is out of ink. Undo a line to get some back.")
  expect shared_secret(tab).clues[0].drawing.strokes[1] == stroke_of(:rose, [(20, 20), (100, 20)])
}

test "a clue that's moved stays chosen, and the link has the new order" {
  set_time_limit(180s)
  tab = open_slowly("/")
  tab.press_in("Move Clue 1", "space")
  for key in ["right", "space"] { tab.press(key) }
  wait(500ms)
  expect tab.attribute("Clue 2", "aria-pressed") == "true"
  expect shared_secret(tab).clues == [Stamp.boat, Stamp.cup, Stamp.ring].map(it => it.clue())
}

test "five clues fit on a phone" {
  set_time_limit(180s)
  tab = open_slowly("/")
  tab.resize(340, 700)
  for _ in 0..2 { tab.click("Add a clue") }
  expect not tab.overflows_horizontally(css("html"))
}
