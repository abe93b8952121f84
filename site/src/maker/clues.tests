import test_tabs { BrowserTab, css, wait }
import ../driving { open_maker, open_slowly, shared_secret, store_draft, words_box }
import ../pixels { Screen }
import ../rules/lettering
import ../rules/secret { Clue, Dot, Secret }
import ../samples

with test_tabs

fn draw(tab: BrowserTab, places: [(Int, Int)]) {
  for index, (x, y) in places {
    tab.point_at(css(".pad"), F64(x), F64(y))
    if index == 0 { tab.pointer_down() }
  }

  tab.pointer_up()
}

fn stroke_of(paper: Paper, places: [(u8, u8)]) -> Stroke {
  Stroke { paper, dots: places.map(((x, y)) => Dot { x, y }) }
}

test "a new clue is blank until it's drawn on, and the link holds what was drawn" {
  set_time_limit(180s)
  tab = open_slowly("/")
  tab.click("Add a clue")
  expect tab.texts(css(".alert")) == ["Clue 4 is blank. Draw on it, give it words, or remove it."]
  tab.click("Fern")
  draw(tab, [(20, 30), (60, 30), (100, 30), (100, 300)])
  expect tab.attribute(css(".pad .ink"), "points") == "20,30 100,30 100,239"
  expect tab.is_visible("Clue 4, from its spot")
  expect shared_secret(tab).clues[3].drawing.strokes
    == [stroke_of(:fern, [(20, 30), (100, 30), (100, 239)])]
}

test "a second finger adds nothing, and an interrupted stroke is kept" {
  set_time_limit(180s)
  tab = open_slowly("/")
  tab.click("Clear the pad")
  tab.finger_down(css(".pad"), 20.0, 20.0)
  tab.finger_down(css(".pad"), 200.0, 200.0, finger: 2)
  tab.finger_move(css(".pad"), 150.0, 200.0, finger: 2)
  tab.finger_up(finger: 2)
  tab.finger_move(css(".pad"), 100.0, 20.0)
  tab.cancel_touch()
  draw(tab, [(50, 50)])
  expect shared_secret(tab).clues[0].drawing.strokes
    == [stroke_of(:rose, [(20, 20), (100, 20)]), stroke_of(:rose, [(50, 50)])]
}

test "a stroke is saved if the window loses the focus partway through it" {
  set_time_limit(180s)
  tab = open_slowly("/")
  tab.click("Clear the pad")
  tab.finger_down(css(".pad"), 20.0, 20.0)
  tab.finger_move(css(".pad"), 100.0, 20.0)
  tab.hide()
  tab.show()
  tab.reload()
  expect tab.count(css(".pad .ink")) == 1
}

type Ending = lifted | canceled | unfocused

test "however strokes end, each is in the link once, and the pad takes the next" {
  set_time_limit(180s)
  tab = open_slowly("/")
  tab.click("Clear the pad")
  for index, ending in [each(Ending.all), each(Ending.all)] {
    tab.finger_down(css(".pad"), 20.0, 20.0 + 50.0 * F64(index), finger: index + 1)
    tab.finger_move(css(".pad"), 100.0, 20.0, finger: index + 1)
    match ending {
      :lifted => tab.finger_up(finger: index + 1)
      :canceled => tab.cancel_touch()
      :unfocused => {
        tab.hide()
        tab.show()
      }
    }
  }

  expect tab.count(css(".pad .ink")) == 2
  expect shared_secret(tab).clues[0].drawing.strokes
    == [stroke_of(:rose, [(20, 20), (100, 20)]), stroke_of(:rose, [(20, 70), (100, 20)])]
}

test "stamping and removing can be undone and redone, and what's undone is saved" {
  set_time_limit(180s)
  tab = open_slowly("/")
  for button in ["Clue 2", "Heart", "Heart", "Remove this clue"] { tab.click(button) }
  expect shared_secret(tab).clues == [Stamp.cup.clue(), Stamp.ring.clue()]
  for _ in 0..2 { tab.click("Undo") }
  expect tab.is_disabled("Undo")
  tab.click("Redo")
  tab.reload()
  expect shared_secret(tab).clues == [Stamp.cup, Stamp.heart, Stamp.ring].map(it => it.clue())
}

test "there can be from no clues to five" {
  set_time_limit(180s)
  tab = open_slowly("/")
  for _ in 0..2 { tab.click("Add a clue") }
  expect tab.is_disabled("Add a clue")
  for _ in 0..5 { tab.click("Remove this clue") }
  expect tab.texts(css(".stop")) == ["★"] and shared_secret(tab).clues.is_empty()
  expect not tab.is_visible(words_box)
}

test "a clue that runs out of ink says so, and can still be sent" {
  set_time_limit(180s)
  tab = open_slowly("/")
  nearly_full = Drawing { strokes: [stroke_of(:iris, List.filled(298, (u8(9), u8(9))))] }
  store_draft(tab, Secret { seed: 1, clues: [Clue { drawing: nearly_full }], message: "?" })
  draw(tab, [(20, 20), (100, 20), (100, 100)])
  expect tab.is_visible("This clue is out of ink. Undo a line to get some back.")
  expect shared_secret(tab).clues[0].drawing.strokes[1] == stroke_of(:rose, [(20, 20), (100, 20)])
}

test "a clue that's moved stays chosen, and the link has the new order" {
  set_time_limit(180s)
  tab = open_slowly("/")
  tab.press_in("Move Clue 1", "space")
  for key in ["right", "space"] { tab.press(key) }
  wait(500ms)
  expect tab.attribute("Clue 2", "aria-pressed") == "true"
  expect shared_secret(tab).clues == [Stamp.boat, Stamp.cup, Stamp.ring].map(it => it.clue())
}

test "five clues fit on a phone" {
  set_time_limit(180s)
  tab = open_slowly("/")
  tab.resize(340, 700)
  for _ in 0..2 { tab.click("Add a clue") }
  expect not tab.overflows_horizontally(css("html"))
}

fn worded(stamp: Stamp, words: Str) -> Clue { Clue { ..stamp.clue(), words } }

test "what's typed in the sample is in its link, with the clue that it was typed for" {
  set_time_limit(180s)
  tab = open_maker()
  expect tab.value(words_box) == ""
  for (label, text) in [("To", "Sam"), ("From", "Jo"), (words_box, "Where we met")] {
    tab.type(label, text)
  }

  tab.click("Clue 3")
  expect tab.value(words_box) == ""
  tab.type(words_box, "You can guess")
  sent = shared_secret(tab)
  expect sent == Secret { ..samples.story(), seed: sent.seed }

  second = open_maker()
  expect second.value(words_box) == "Where we met"
  second.click("Clear the pad")
  expect shared_secret(tab).clues[0] == Clue { words: "Where we met" }
}

test "words that are too long can't be sent, and aren't cut" {
  set_time_limit(180s)
  (tab, words) = (open_maker(), samples.flat_white.replace("é", each("é", "e\u{301}")))
  tab.click("Clue 2")
  tab.paste(words_box, words)
  expect shared_secret(tab).clues[1].words == words and tab.texts(css(".tally")) == ["40 / 40"]
  tab.paste(words_box, "!")
  for _ in 0..2 {
    expect tab.value(words_box) == "{words}!"
    expect tab.texts(css(".alert")) == ["Clue 2’s words are 1 character too long."]
    expect not tab.is_visible("Try the walk") and not tab.is_visible("Get the link")
    tab.reload()
    tab.click("Clue 2")
  }

  tab.paste(words_box, "💍".repeat(5000))
  wait(500ms)
  expect tab.texts(css(".alert")) == ["Clue 2’s words are 5,001 characters too long."]
  expect tab.is_visible("Clue 2, from its spot")
}

test "a clue can have only words, which are in the row and the preview as they're typed" {
  set_time_limit(180s)
  tab = open_slowly("/")
  tab.click("Add a clue")
  tab.type(words_box, "  ")
  expect tab.has_text(css(".alert"), "Clue 4 is blank") and tab.texts(css(".clue text")) == []
  tab.type(words_box, "Look behind you")
  expect tab.texts(css(".clue text")) == ["Look…"]
  expect shared_secret(tab).clues[3] == Clue { words: "Look behind you" }

  for words in ["I I", "I I I"] {
    tab.type(words_box, words)
    wait(500ms)
    line = lettering.set_lines(words, setting: :words_alone)[0]
    expect Screen(tab).strokes_in(line) == words.bytes.count(byte => byte == 'I')
  }
}

test "words go with their clue through each step of Undo and Redo, and names stay" {
  set_time_limit(180s)
  tab = open_maker()
  tab.type(words_box, "One")
  for control in ["Star", "Clue 2"] { tab.click(control) }
  tab.type(words_box, "Two")
  tab.press_in("Move Clue 2", "space")
  for key in ["left", "space"] { tab.press(key) }
  wait(500ms)
  tab.type("To", "Sam")
  tab.click("Remove this clue")

  (star, boat, ring) = (worded(:star, "One"), worded(:boat, "Two"), Stamp.ring.clue())
  steps: List<List<Clue>> = [
    [Stamp.cup.clue(), Stamp.boat.clue(), ring],
    [worded(:cup, "One"), Stamp.boat.clue(), ring],
    [star, Stamp.boat.clue(), ring],
    [star, boat, ring],
    [boat, star, ring],
    [star, ring],
  ]
  for (button, order) in [("Undo", steps.reversed()), ("Redo", copy steps)] {
    for clues in order[1..] {
      tab.click(button)
      sent = shared_secret(tab)
      expect sent.clues == clues and sent.to == "Sam"
    }

    expect tab.is_disabled(button)
  }
}

test "a run of typing ends when its box is left, and is no step if it changes nothing" {
  set_time_limit(180s)
  tab = open_maker()
  for key in ["a", "backspace"] {
    tab.press_in(words_box, key)
    expect tab.is_enabled("Undo") == (key == "a")
  }

  for label in [words_box, "To", words_box] { tab.press_in(label, "a") }
  tab.click("Undo")
  expect tab.value(words_box) == "a" and tab.is_enabled("Redo")
  tab.press_in(words_box, "b")
  expect tab.is_disabled("Redo")
  for _ in 0..2 { tab.click("Undo") }
  expect tab.value(words_box) == "" and tab.is_disabled("Undo")
}

test "the box's own undo never gives a clue another's words" {
  set_time_limit(180s)
  tab = open_maker()
  tab.type(words_box, "One")
  for key in ["ctrl+a", "backspace"] { tab.press_in(words_box, key) }
  tab.click(each("Clue 2", "Remove this clue"))
  for key in ["ctrl+z", "ctrl+z", "ctrl+shift+z"] {
    tab.press_in(words_box, key)
    expect tab.value(words_box) == ""
  }
}
