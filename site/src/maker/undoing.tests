// Undo and Redo, by their buttons and by their keys.
import test_tabs { BrowserTab, css, wait }
import ../driving { caption, draw, open_maker, open_slowly, shared_secret, stored_draft, words_box }
import ../rules/secret { Clue }
import ../rules/stamps { Stamp }

with test_tabs

const question = "Move in with me?"

test "stamping and removing can be undone and redone, and what's undone is saved" {
  set_time_limit(180s)
  tab = open_slowly("/")
  for button in ["Clue 2", "Heart", "Heart", "Remove this clue"] { tab.click(button) }
  expect shared_secret(tab).clues == [Stamp.cup.clue(), Stamp.ring.clue()]
  for _ in 0..2 { tab.click("Undo") }
  expect tab.is_disabled("Undo")
  tab.click("Redo")
  tab.reload()
  expect shared_secret(tab).clues == [Stamp.cup, Stamp.heart, Stamp.ring].map(it => it.clue())
}

fn worded(stamp: Stamp, words: Str) -> Clue { Clue { ..stamp.clue(), words } }

test "words go with their clue through each step of Undo and Redo, and names stay" {
  set_time_limit(180s)
  tab = open_maker()
  tab.type(words_box, "One")
  for control in ["Star", "Clue 2"] { tab.click(control) }
  tab.type(words_box, "Two")
  tab.press_in("Move Clue 2", "space")
  for key in ["left", "space"] { tab.press(key) }
  wait(500ms)
  tab.type("To", "Sam")
  tab.click("Remove this clue")

  (star, boat, ring) = (worded(:star, "One"), worded(:boat, "Two"), Stamp.ring.clue())
  steps: List<List<Clue>> = [
    [Stamp.cup.clue(), Stamp.boat.clue(), ring],
    [worded(:cup, "One"), Stamp.boat.clue(), ring],
    [star, Stamp.boat.clue(), ring],
    [star, boat, ring],
    [boat, star, ring],
    [star, ring],
  ]
  for (button, order) in [("Undo", steps.reversed()), ("Redo", copy steps)] {
    for clues in order[1..] {
      tab.click(button)
      sent = shared_secret(tab)
      expect sent.clues == clues and sent.to == "Sam"
    }

    expect tab.is_disabled(button)
  }
}

test "a run of typing ends when its box is left, and is no step if it changes nothing" {
  set_time_limit(180s)
  tab = open_maker()
  for key in ["a", "backspace"] {
    tab.press_in(words_box, key)
    expect tab.is_enabled("Undo") == (key == "a")
  }

  for label in [words_box, "To", words_box] { tab.press_in(label, "a") }
  tab.click("Undo")
  expect tab.value(words_box) == "a" and tab.is_enabled("Redo")
  tab.press_in(words_box, "b")
  expect tab.is_disabled("Redo")
  for _ in 0..2 { tab.click("Undo") }
  expect tab.value(words_box) == "" and tab.is_disabled("Undo")
}

test "the box's own undo never gives a clue another's words" {
  set_time_limit(180s)
  tab = open_maker()
  tab.type(words_box, "One")
  for key in ["ctrl+a", "backspace"] { tab.press_in(words_box, key) }
  tab.click(each("Clue 2", "Remove this clue"))
  for key in ["ctrl+z", "ctrl+z", "ctrl+shift+z"] {
    tab.press_in(words_box, key)
    expect tab.value(words_box) == ""
  }
}

fn draw_stroke(tab: BrowserTab) { draw(tab, [(20, 20), (100, 20)]) }

test "after drawing, Ctrl+Z takes back the stroke and then the words, and never the message" {
  set_time_limit(180s)
  (tab, held) = (open_maker(), each("ctrl", "meta"))
  cup = tab.count(css(".pad .ink"))
  tab.type("Your message", question)
  tab.type(words_box, "Our first flat")
  draw_stroke(tab)
  for (key, strokes, words) in [
    ("z", 0, "Our first flat"),
    ("z", 0, ""),
    ("z", 0, ""),
    ("shift+z", 0, "Our first flat"),
    ("shift+z", 1, "Our first flat"),
  ] {
    tab.press("{held}+{key}")
    expect (tab.count(css(".pad .ink")) - cup, tab.value(words_box)) == (strokes, words)
    expect tab.value("Your message") == question
  }

  tab.reload()
  expect tab.value("Your message") == question
  draw_stroke(tab)
  tab.click("Get the link")
  address = tab.value("Link to your garden")
  tab.press("{held}+z")
  expect tab.value("Link to your garden") == address
}

fn type_everywhere(tab: BrowserTab) {
  for (box, text) in [(words_box, "Hi"), ("To", "Al"), ("From", "Jo"), ("Your message", "Tea?")] {
    tab.type(box, text)
  }
}

fn message_and_names(tab: BrowserTab) -> List<Text> {
  [tab.value("Your message"), tab.value("To"), tab.value("From")]
}

// The chosen clue, what's in the row, and what the preview and the buttons say.
fn clues_shown(tab: BrowserTab) -> Text {
  chosen = tab.name_of(css(".clue[aria-pressed='true']"))
  "{chosen} of {tab.count(css(".clue"))}: {tab.value(words_box)}, {tab.count(css(".pad .ink"))} of "
    + "{tab.count(css(".clue .ink"))} strokes. {caption(tab)} "
    + "{tab.is_enabled("Undo")} {tab.is_enabled("Redo")}"
}

type Leaving = by_mouse | by_finger | by_pressing(Text)

fn leave_the_boxes(tab: BrowserTab, leaving: Leaving) {
  match leaving {
    :by_mouse => draw_stroke(tab)
    :by_finger => {
      tab.finger_down(css(".pad"), 20.0, 20.0)
      tab.finger_move(css(".pad"), 100.0, 20.0)
      tab.finger_up()
    }
    :by_pressing(target) => tab.click(target)
  }
}

const ways_of_leaving: List<Leaving> = [
  :by_mouse,
  :by_finger,
  :by_pressing("Star"),
  :by_pressing("Add a clue"),
  :by_pressing("Remove this clue"),
  :by_pressing("Undo"),
  :by_pressing("Replant"),
  :by_pressing("Fern"),
]

test "however the boxes were left, the keys do just what Undo and Redo do, to the end and past it" {
  set_time_limit(180s)
  (by_key, by_button) = (open_maker(), open_maker("other"))
  leaving = each(ways_of_leaving)
  for tab in [by_key, by_button] {
    type_everywhere(tab)
    leave_the_boxes(tab, leaving)
  }

  for (key, button) in [("ctrl+z", "Undo"), ("ctrl+shift+z", "Redo")] {
    for _ in 0..3 {
      by_key.press(key)
      if by_button.is_enabled(button) { by_button.click(button) }
      expect clues_shown(by_key) == clues_shown(by_button)
      expect message_and_names(by_key) == ["Tea?", "Al", "Jo"]
    }
  }
}

test "outside the boxes, no other key of the browser's own redo changes the message" {
  set_time_limit(180s)
  tab = open_maker()
  tab.press_in("Your message", "x")
  tab.press("ctrl+z")
  expect tab.value("Your message") == "Will you marry me?"
  tab.click("Fern")
  tab.press("ctrl+y")
  expect tab.value("Your message") == "Will you marry me?"

  tab.press_in("Your message", "ctrl+shift+z")
  expect tab.value("Your message").has('x')
}

test "wherever the focus is in a dialog, the keys change nothing, then or once it has closed" {
  set_time_limit(180s)
  (opener, closer) = each(("Get the link", "Done"), ("Forget this garden", "Cancel"))
  tab = open_maker()
  type_everywhere(tab)
  for control in ["Star", "Heart", "Undo", opener] { tab.click(control) }
  saved = stored_draft(tab)
  for _ in 0..4 {
    for key in ["ctrl+z", "ctrl+shift+z", "meta+z"] {
      tab.press(key)
      expect stored_draft(tab) == saved
    }

    tab.press("tab")
  }

  tab.click(closer)
  expect stored_draft(tab) == saved and message_and_names(tab) == ["Tea?", "Al", "Jo"]
  expect tab.value(words_box) == "Hi" and tab.is_enabled("Undo") and tab.is_enabled("Redo")
}

test "inside a box, the keys undo its typing and leave the drawing" {
  set_time_limit(180s)
  (tab, box) = (open_maker(), each("Your message", "To", "From", words_box))
  draw_stroke(tab)
  (before, strokes) = (tab.value(box), tab.count(css(".pad .ink")))
  tab.press_in(box, "x")
  typed = tab.value(box)
  for (key, text) in [("ctrl+z", before), ("ctrl+z", before), ("ctrl+shift+z", typed)] {
    tab.press(key)
    expect tab.value(box) == text and tab.count(css(".pad .ink")) == strokes
  }
}
